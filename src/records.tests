test "a lane that was official in a saved meet counts as confirmed, with the time that it had" (
  saved: ResultV1,
) {
  opened = Result.upgrade(saved)
  expect opened.recorded == Recorded { time: saved.recorded }
  expect opened.corrections == saved.corrections
  expect opened.disqualification == saved.disqualification
}
