test "a lane that was official in a saved meet counts as confirmed, and keeps all that it had" (
  saved: ResultV1,
) {
  opened = Result.upgrade(saved)
  expect opened.recorded == Recorded { time: saved.recorded }
  expect opened.is_upgraded
  expect opened.corrections == saved.corrections
  expect opened.swim_offs.first() == saved.swim_off and opened.swim_offs.size <= 1
  expect opened.disqualification == saved.disqualification
}
