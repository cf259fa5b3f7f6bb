test "a ruling's details are read back as they were saved" (saved: Details, supersedes: Int?) {
  var details = copy saved, final_lists = List<FinalList>()
  if saved is :declares(_, list) {
    final_lists = [FinalList { entry: 1, lines: [] }, list]
    details = :declares(2, list)
  }

  decision = details.to_decision(:confirm_heat(1), "So ruled", 0, supersedes)
  expect Details.of(decision, final_lists) == details and decision.supersedes == supersedes
}
