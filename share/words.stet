// The kinds of text that people write. A form shows the message that follows each `where`.
import unicode

pub type Name = Text where has_words(it, 100), "Enter a name of up to 100 characters."
pub type Reason = Text where has_words(it, 300), "Give a reason, in up to 300 characters."
pub type NoteText = Text where has_words(it, 1_000), "Write a note of up to 1,000 characters."

// What a form or a start list sends also has to be visible. The types above can't ask for that,
// since text that has already been saved has to keep loading.
pub type TypedName = Name where is_visible(it), "Enter a name of up to 100 characters."
pub type TypedReason = Reason where is_visible(it), "Give a reason, in up to 300 characters."
pub type TypedNote = NoteText where is_visible(it), "Write a note of up to 1,000 characters."

// Unicode's blanks count as empty too, so a no-break space can't stand in for words.
fn has_words(text: Str, max_characters: Int) -> Bool {
  not unicode.trim(text).is_empty() and text.char_count() <= max_characters
}

// Whether a reader would see anything.
pub fn is_visible(text: Str) -> Bool { not as_seen(text).is_empty() }

// Whether a reader would see no difference. Unlike a key, this tells capitals apart.
pub fn look_the_same(one: Str, other: Str) -> Bool {
  unicode.nfc(as_seen(one)) == unicode.nfc(as_seen(other))
}

// Two names have the same key if they differ only in case, in the gaps between their words, or in
// characters that can't be seen.
pub fn key_of(name: Str) -> Text { unicode.name_key(as_seen(name)) }

// The text without its invisible characters, and with one plain space for each gap.
fn as_seen(text: Str) -> Text {
  var shown = ""
  for character in text.chars {
    if character.is_space() or character == braille_blank {
      shown.push(' ')
    } else if not is_control(character) and not unicode.is_default_ignorable(character) {
      shown.push_char(character)
    }
  }

  unicode.words(shown).join(" ")
}

const braille_blank: Char = '\u{2800}'

fn is_control(character: Char) -> Bool { Int(character) is 0..=0x1f | 0x7f..=0x9f }
