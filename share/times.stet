// Swim times, as they're saved, typed and shown.

// In hundredths of a second, up to an hour.
pub type Time = Int where 1 <= it < 360_000

// A time in a form's field.
pub type TypedTime = Text where parse(it) is not none, "Enter a time such as 58.42 or 1:02.35."

pub fn of_typed(typed: TypedTime) -> Time {
  parse(typed) else panic("its type says that it's a time")
}

// Reads "58.42" or "1:02.35", or just their digits, as from a keypad. Both decimals are needed,
// since "58.4" may be a slip for 58.04.
pub fn parse(text: Str) -> Time? {
  typed = text.trim()
  (whole, fraction) = typed.cut('.')
  hundredths = fraction else return parse_keypad(typed)
  if hundredths.size != 2 { return none }
  Time.of(try parse_seconds(whole) * 100 + try number(hundredths))
}

fn parse_seconds(text: Str) -> Int? {
  (minutes, rest) = text.cut(':')

  // "102.35" could be 102 seconds, or 1:02.35 from a keypad that has no colon.
  seconds = rest else return if text.size > 2 { none } else { number(text) }
  if seconds.size != 2 or try number(seconds) >= 60 { return none }
  try number(minutes) * 60 + try number(seconds)
}

fn parse_keypad(digits: Str) -> Time? {
  if digits.size < 4 { return none }
  keyed = try number(digits)
  (minutes, hundredths) = (keyed / 10_000, keyed % 10_000)
  if minutes > 0 and hundredths >= 6_000 { none } else { Time.of(minutes * 6_000 + hundredths) }
}

fn number(digits: Str) -> Int? {
  if digits.size > 6 { none } else { digits.bytes.parse_digits(10) }
}

pub fn show(hundredths: Int) -> Text {
  (minutes, seconds, fraction) = (hundredths / 6_000, hundredths / 100 % 60, hundredths % 100)
  if minutes == 0 { return "{seconds}.{fraction.zero_pad(2)}" }
  "{minutes}:{seconds.zero_pad(2)}.{fraction.zero_pad(2)}"
}

pub fn show_or_none(time: Time?) -> Text { show(time else return "no time") }

// How much slower one time is than another, as in "+0.12".
pub fn gap(time: Time, from: Time) -> Text {
  if time < from { "−{show(from - time)}" } else { "+{show(time - from)}" }
}
