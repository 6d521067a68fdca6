// How a text looks to its reader. The types in share/words.stet can't test this, since a stricter
// `where` would refuse what's already saved.
import calls
import unicode

// Whether a reader would see anything at all.
pub fn is_visible(text: Str) -> Bool { text.chars.any(c => not c.is_space() and not is_hidden(c)) }

// U+200A is a space too thin to notice, and U+2800 is a braille cell with no dots. U+FFF9 to U+FFFC
// mark readings and pictures in copied text, and are drawn as nothing.
fn is_hidden(c: Char) -> Bool {
  c is '\u{200a}' | '\u{2800}' | '\u{fff9}'..='\u{fffc}'
    or unicode.is_default_ignorable(c)
    or (unicode.category(c) is :control and not c.is_space())
}

// These can't be seen, and can change the order in which the rest is drawn, so that ebA reads Abe.
pub fn has_direction_control(text: Str) -> Bool {
  text.chars.any(c => {
    c is '\u{61c}' | '\u{200e}' | '\u{200f}' | '\u{202a}'..='\u{202e}' | '\u{2066}'..='\u{2069}'
  })
}

// Two names have the same key if a reader would take them for the same, as with Tax and ｔａｘ. The
// page draws any run of spaces as one.
pub fn name_key(name: Str) -> Text {
  var shown = ""
  for c in name.chars {
    if not is_hidden(c) { shown.push_char(c) }

    // `nfkc` makes 1① into 11, so a tag keeps the two apart, and they still sort side by side.
    // Nobody can type a tag, since U+0000 is hidden.
    if styled_number(c) is some(number) { shown.add("\u{0}{Int(number)}\u{0}") }
  }

  unicode.words(unicode.name_key(unicode.nfkc(shown))).join(" ")
}

// The circled, raised or lowered number that a character shows. Some, such as ❶, are left out
// because `nfkc` leaves them alone.
fn styled_number(c: Char) -> Char? {
  match c {
    '⓪' | '①'..='⑳' | '㉑'..='㉟' | '㊱'..='㊿' | '㊀'..='㊉' => c
    '⁰' | '¹' | '²' | '³' | '⁴'..='⁹' | '㆒'..='㆕' | '₀'..='₉' => c
    '㍸' | '㎟'..='㎢' | '㎨' | '㎯' => '²'
    '㍹' | '㎣'..='㎦' => '³'
    else => none
  }
}

pub fn check_visible(text: Str) {
  if not is_visible(text) {
    fail calls.invalid("That's blank. Type something that can be seen.")
  }
}

// What any new name or title has to pass. `naming.check_new` also compares it with the saved ones.
pub fn check_name(name: Str) {
  check_visible(name)
  if has_direction_control(name) {
    fail calls.invalid("That has an invisible character. Type it afresh.")
  }
}
