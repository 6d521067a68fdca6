// What a coordinator says about a form.
import time
import ./words { has_words }

pub type Title = Text where has_words(it, 120), "Enter a title of up to 120 characters."
pub type Note = Text where it.char_count() <= 1_000, "Keep the note to 1,000 characters."

// No town in Japan has ten million residents.
pub type YearlyCount = Int where 0 <= it <= 10_000_000, "Enter a number from 0 to 10,000,000."

pub data Details {
  title: Title,
  note: Note = "",
  yearly_count: YearlyCount? = none,  // How many of these forms residents hand in.
  answer_by: time.Date? = none,
}

pub const why_title_is_fixed =
  "The title is fixed, since a desk has answered. A correction can go in the note."
