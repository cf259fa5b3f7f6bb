// A browser lets an Arabic or Hebrew name take the numbers, arrows and names beside it into its own
// direction. These keep a name to itself. They're for what's shown, and never for what's saved.

// A name for the middle of a sentence. One with nothing that could turn its neighbors is unchanged.
pub fn isolated(name: Str) -> Text {
  for character in name.chars {
    if can_turn_text(character) {
      return "{first_strong_isolate}{contained(name)}{end_of_isolate}"
    }
  }

  name
}

// The name without anything that would end its isolation early, or keep that from ending.
pub fn contained(name: Str) -> Text {
  var kept = ""
  for character in name.chars {
    if ends_paragraph(character) {
      kept.push(' ')
    } else if not is_isolate_mark(character) {
      kept.push_char(character)
    }
  }

  kept
}

const first_strong_isolate = "\u{2068}"
const end_of_isolate = "\u{2069}"

// Unicode's blocks for right-to-left scripts, and then its marks that set a direction.
fn can_turn_text(character: Char) -> Bool {
  code = Int(character)
  code is 0x590..=0x8ff | 0xfb1d..=0xfdff | 0xfe70..=0xfefe | 0x10800..=0x10fff | 0x1e800..=0x1efff
    or code is 0x200f | 0x202a..=0x202e
    or is_isolate_mark(character)
}

fn is_isolate_mark(character: Char) -> Bool { Int(character) is 0x2066..=0x2069 }

fn ends_paragraph(character: Char) -> Bool {
  Int(character) is 0xa | 0xd | 0x1c..=0x1e | 0x85 | 0x2029
}

expect isolated("Zoë O'Neil") == "Zoë O'Neil"
expect isolated("\u{2069}נועה\u{2029}כהן") == "\u{2068}נועה כהן\u{2069}"
