// The texts that people type. A form shows the message that follows each `where`.
import unicode

// A Japanese keyboard types a wide space, which `is_blank` would take for a word.
pub fn has_words(text: Str, limit: Int) -> Bool {
  not unicode.trim(text).is_empty() and text.char_count() <= limit
}

pub type UserName = Text where has_words(it, 100), "Enter a name of up to 100 characters."
pub type DeskName = Text where has_words(it, 40), "Enter a name of up to 40 characters."
pub type Explanation = Text where has_words(it, 1_000), "Say why, in up to 1,000 characters."

expect has_words("税務課", 3) and not has_words("税務課", 2)
expect not has_words(each("", " ", "\u{3000}"), 3)
