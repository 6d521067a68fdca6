import server/scenarios { Reply, checkpoint, wait }
import ../share/details { Details }
import ../share/words { has_words }
import ./main { play }
import ./town { Town, open_town, pasted, reason }
import ./forms
import ./retiring

// Each of these draws nothing, or too little to notice.
pub table Blank  | text: Str {
  zero_width     | "\u{200b}"
  soft_hyphen    | "\u{ad}"
  word_joiner    | "\u{2060}"
  direction_mark | "\u{200f}"
  selector       | "\u{e0100}"
  hangul_filler  | "\u{3164}"
  braille        | "\u{2800}"
  control        | "\u{1}"
  ruby_start     | "\u{fff9}"
  ruby_middle    | "\u{fffa}"
  ruby_end       | "\u{fffb}"
  lost_picture   | "\u{fffc}"
  hair_space     | "\u{200a}"
}

// Sends this text as each thing that someone has to type.
fn type_everywhere(town: Town, text: Str, form: Str, retired: Str, spare: Str) -> List<Reply> {
  kondo = copy town.coordinator
  town.name_everything(form, text, text + text) + [
    kondo.post_call(Server.forms.remove_desk(form, town.id("Water"), text)),
    kondo.post_call(Server.forms.delete(town.seen(spare), text)),
    kondo.post_call(Server.retiring.bring_back(town.seen(retired), text)),
    town.clerk("Tax").post_call(town.answering(form, "Tax", reason(text))),
  ]
}

type Blanks = List<Blank> where it.size <= 4

test "a text is taken just if some of it can be seen" (first: Blank, more: Blanks) with scenarios {
  set_time_limit(2m)
  play(() => {
    town = open_town()
    (form, retired) = (town.add_form("Refund", ["Tax", "Water"]), town.add_form("Old", ["Tax"]))
    spare = town.add_form("Spare", ["Tax"])
    town.answer(retired, "Tax", :no_need)
    town.retire(retired)
    blank = "{first.text} {more.map(it => it.text).join("")}"
    if first is :hair_space and more.all(it => it is :hair_space) {
      expect not has_words(blank, 40)  // So the calls' types refuse it, as they do any mere spaces.
    } else {
      expect type_everywhere(town, blank, form, retired, spare).map(it => it.status())
        == List.filled(9, 400)
    }

    // The first five are names and titles.
    for_names = if blank.contains(Blank.direction_mark.text) { 400 } else { 200 }
    expect type_everywhere(town, "{blank}印", form, retired, spare).map(it => it.status())
      == List.filled(5, for_names) + List.filled(4, 200)
  })
}

// A town hall writes some names with characters of its own, from the private use area.
expect is_visible(each("a", "。", "𠮷", "\u{e000}", "葛\u{e0100}"))

// Unicode's controls and format characters have no shape of their own. The exceptions are Arabic,
// Syriac and Kaithi signs that span a number or a word, and the joiners of Egyptian hieroglyphs.
fn draws_nothing(c: Char) -> Bool {
  if Blank.all.any(it => it.text == "{c}") { return true }
  if c.is_space() or c is '\u{600}'..='\u{605}' | '\u{6dd}' | '\u{70f}' | '\u{890}'..='\u{8e2}' {
    return false
  }

  if c is '\u{110bd}' | '\u{110cd}' | '\u{13430}'..='\u{1343f}' { return false }
  unicode.category(c) is :control | :format or unicode.is_default_ignorable(c)
}

// The code points of all the characters that fit.
fn codes_where(fits: fn(Char) -> Bool) -> List<Text> {
  var codes = List<Text>()
  for code in 0..0x110000 {
    if Char.of(code) is some(c) and fits(c) { codes.push(code.hex(4)) }
  }

  codes
}

test "a character leaves a name as it was just if it draws nothing, and is then no text" {
  set_time_limit(2m)
  expect codes_where(c => (name_key("Ab{c}e") == "abe") != draws_nothing(c)) == []
  expect codes_where(c => is_visible("{c}") == (draws_nothing(c) or c.is_space())) == []
}

// Pieces of a title, and how a reader would copy each one out.
table Glyph      | text: Str | read_as: Str {
  one            | "1"       | "1"
  wide_one       | "１"      | "1"
  circled_one    | "①"       | "①"
  raised_one     | "¹"       | "¹"
  lowered_one    | "₁"       | "₁"
  circled_eleven | "⑪"       | "⑪"
  two            | "2"       | "2"
  raised_two     | "²"       | "²"
  kanji_one      | "一"      | "一"
  circled_kanji  | "㊀"      | "㊀"
  meter          | "M"       | "m"
  square_meter   | "㎡"      | "m²"
}

type Glyphs = List<Glyph> where it.size <= 3

test "two titles have the same key just if they read the same" (start: Glyphs, end: Glyphs) {
  middles: List<List<Glyph>> = Glyph.all.flat_map(a => Glyph.all.map(b => List<Glyph>() + [a, b]))
    + Glyph.all.map(a => List<Glyph>() + [a])
  titles = middles.map(middle => start + middle + end).map(glyphs => {
    (name_key(glyphs.map(it => it.text).join("")), glyphs.map(it => it.read_as).join(""))
  })

  (by_key, by_reading) = (Map.of(titles, it => copy it), Map.of(titles, it => (it.1, it.0)))
  for (key, reading) in titles {
    expect by_key[key] == reading
    expect by_reading[reading] == key
  }
}

test "a character counts as its plain form unless it has a circled, raised or lowered number" {
  for code in 0..0x20000 {
    c = Char.of(code) else continue
    plain = unicode.nfkc("{c}")
    if plain == "{c}" or not is_visible("{c}") { continue }

    // Unicode's other numbers also include those with punctuation, such as ⑴, ⒈ and ½.
    is_bare_number = unicode.category(c) is :other_number and plain.chars.all(unicode.is_word_char)
    has_power = "㍸㍹㎟㎠㎡㎢㎣㎤㎥㎦㎨㎯".contains("{c}")
    expect (name_key("{c}") != name_key(plain)) == (is_bare_number or has_power)
    if has_power {
      expect name_key("{c}") == name_key(plain.replace("2", "²").replace("3", "³"))
    }
  }
}

test "a name or a title that's drawn in another order is refused, but a reason isn't"
    with scenarios {
  play(() => {
    town = open_town()
    (kondo, form) = (copy town.coordinator, town.add_form("Refund", ["Tax"]))
    if each(false, true) { _ = town.add_form("Form 21", ["Tax"]) }
    (before, since) = (town.titles(), checkpoint())
    for text in ["\u{202e}ebA\u{202c}", "Form \u{200f}1\u{200f}2"] {
      replies = town.name_everything(form, text, text)
      expect replies.map(it => it.status()) == List.filled(5, 400)
      expect replies.all(it => it.contains("That has an invisible character. Type it afresh."))

      paste = pasted(["Form|Desk", "{text}|Tax"])
      expect town.previewed(paste) == ["2 Its title has an invisible character. Type it afresh."]
      expect kondo.send(town.importing(paste)) is :refused(_)
    }

    wait(1m)
    expect since.outgoing_calls("MAIL amy@example.com").is_empty() and town.titles() == before

    town.answer(form, "Tax", reason("\u{202a}Article 9\u{202c}"))
    expect town.answer_of(form, "Tax") == reason("\u{202a}Article 9\u{202c}")
  })
}

test "the direction controls are just those that Unicode lists" {
  ranges = unicode.property_ranges("Bidi_Control") else panic("no such property")
  expect codes_where(c => has_direction_control("a{c}b"))
    == codes_where(c => ranges.chunks(2).any(range => range[0] <= Int(c) <= range[1]))
}

test "U+FFFC is a blank, but a reason may have it after its words" with scenarios {
  play(() => {
    town = open_town()
    (form, retired) = (town.add_form("Refund", ["Tax", "Water"]), town.add_form("Old", ["Tax"]))
    town.edit_details(form, Details { title: "Refund", note: "Blue paper" })
    town.answer(retired, "Tax", :no_need)
    town.retire(retired)
    replies = type_everywhere(town, "\u{fffc}", form, retired, town.add_form("Spare", ["Tax"]))
    expect replies.map(it => it.status()) == List.filled(9, 400)
    expect replies.all(it => it.contains("That's blank."))
    expect town.previewed(pasted(["Form|Desk|Note", "Refund||\u{fffc}", "\u{fffc}|Tax|"]))
      == ["2 listed", "3 It needs a title of up to 120 characters."]

    town.answer(form, "Tax", reason("See the picture\u{fffc}"))
    expect town.answer_of(form, "Tax") == reason("See the picture\u{fffc}")
  })
}
