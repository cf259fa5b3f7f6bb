// The kinds of text that people type. A form shows the message that follows each `where`.
import unicode

pub type Name = Text where has_words(it, 100), "Enter a name of up to 100 characters."
pub type Reason = Text where has_words(it, 300), "Give a reason, in up to 300 characters."
pub type NoteText = Text where has_words(it, 1_000), "Write a note of up to 1,000 characters."

// Unicode's blanks count as empty too, so a no-break space can't stand in for words.
fn has_words(text: Str, max_characters: Int) -> Bool {
  not unicode.trim(text).is_empty() and text.char_count() <= max_characters
}
