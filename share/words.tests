test "blanks, controls and zero-width characters aren't visible, but words among them are" {
  blank = each("", " \n", "\u{a0}", "\u{200b}", "\u{ad}", "\u{3164}", "\u{2800}", "\u{1}\u{7f}")
  expect not is_visible(blank)
  expect is_visible("{blank}{each("4.4", "?", "Zoë", "犯规")}{blank}")
}
