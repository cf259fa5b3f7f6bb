expect parse("58.42") == 5842 and parse(" 1:02.35 ") == 6235 and parse("62.35") == 6235
expect parse("5842") == 5842 and parse("10235") == 6235 and parse("595999") == 359_999
expect show(5) == "0.05" and show(6_000) == "1:00.00" and show(100_507) == "16:45.07"
expect gap(6235, 6223) == "+0.12" and gap(6000, 6101) == "−1.01"

test "what may be a slip of the finger isn't a time" {
  typed = each(
    "",
    "58",
    "584",
    "58.4",
    "58.421",
    ".42",
    "1:2.35",
    "1:62.35",
    "16235",
    "1:02",
    "-58.42",
    "0.00",
    "60:00.00",
    "1:01:02.35",
    "58,42",
    "9999999999999999999.00",
    "５８.42",
  )
  expect parse(typed) is none
}

test "a time reads back as it's shown" (time: Time) { expect parse(show(time)) == time }

test "1:02.35 with its colon left out isn't taken for 1:42.35" { expect parse("102.35") is none }

type BeforePoint = Int where 0 <= it < 6_000
type Hundredths = Int where 0 <= it < 100

test "a colon or a point never changes which time the digits mean" (
  before_point: BeforePoint,
  hundredths: Hundredths,
  has_colon: Bool,
) {
  whole = if has_colon {
    "{before_point / 100}:{(before_point % 100).zero_pad(2)}"
  } else {
    "{before_point}"
  }

  if parse("{whole}.{hundredths.zero_pad(2)}") is some(time) {
    expect parse((before_point * 100 + hundredths).zero_pad(4)) == time
  }
}
