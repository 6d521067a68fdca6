// What the three kinds of batch share.
import calls

pub const max_forms = 1_000

// A form that stopped a batch. `id` is the form's, or for an import its row's number.
pub data Stop { key id: Text, title: Text, why: Text }

// `saved` has the number of forms that changed. A refusal is a result and not a failure, since the
// page takes the ticks off the forms that it names.
pub type Outcome = saved(Int) | refused(List<Stop>)

pub fn check_size(forms: Int) {
  if forms > max_forms {
    fail calls.invalid("Nothing was saved. A batch can have up to {max_forms.with_commas()} forms.")
  }
}

// That's room for 1,000 forms with the longest titles and notes.
pub const max_paste_characters = 2_000_000

// The page asks this too, since the server won't even read a far larger paste.
pub fn check_paste_size(paste: Str) {
  if paste.char_count() > max_paste_characters {
    limit = max_paste_characters.with_commas()
    fail calls.invalid("That's too much to paste at once. The limit is {limit} characters.")
  }
}
