test "the touchpad gives the time, and the watches do if it failed" {
  expect Readings { pad: 6000, watch_1: 5000 }.time() == 6000
  expect Readings { watch_1: 6030, watch_2: 6001, watch_3: 6010 }.time() == 6010
  expect Readings { watch_1: 6030, watch_2: 6001, watch_3: 6030 }.time() == 6030
  expect Readings { watch_1: 6013, watch_3: 6010 }.time() == 6011
  expect Readings { watch_2: 6001 }.time() == 6001
  expect Readings {}.time() is none
}

test "a touchpad is doubtful if it's more than 0.30 s from the watches, either way" {
  expect not Readings { pad: each(5970, 6030), watch_1: 6000 }.is_doubtful()
  expect Readings { pad: each(5969, 6031), watch_1: 6000 }.is_doubtful()
  expect not Readings { pad: 6000 }.is_doubtful()
}

test "readings are kept unless one is changed or dropped" (earlier: Readings, later: Readings) {
  is_kept = Device.all.all(it => earlier.of(it) is none or earlier.of(it) == later.of(it))
  expect later.keeps(earlier) == is_kept
  expect earlier.filled_from(later).keeps(earlier)
}
