import calls { Edit }
import server/scenarios { Reply }
import ../share/details { Details }
import ./main { play }
import ./town { Town, open_town, reason }
import ./people
import ./desks
import ./forms
import ./retiring

// Each of these draws nothing.
table Blank      | text: Str {
  zero_width     | "\u{200b}"
  soft_hyphen    | "\u{ad}"
  word_joiner    | "\u{2060}"
  direction_mark | "\u{200f}"
  selector       | "\u{e0100}"
  hangul_filler  | "\u{3164}"
  braille        | "\u{2800}"
  control        | "\u{1}"
}

// Sends this text as each thing that someone has to type.
fn type_everywhere(town: Town, text: Str, form: Str, retired: Str) -> List<Reply> {
  (kondo, details) = (copy town.coordinator, Details { title: text })
  [
    kondo.post_call(Server.people.invite(text, "ann@example.com", :clerk)),
    kondo.post_call(Server.desks.add(text)),
    kondo.post_call(Server.desks.rename(town.id("Housing"), Edit.of("Housing", text + text))),
    kondo.post_call(Server.forms.add(Details { title: text + text }, [town.id("Tax")])),
    kondo.post_call(Server.forms.update(form, Edit.of(town.review(form).details, details))),
    kondo.post_call(Server.forms.remove_desk(form, town.id("Water"), text)),
    kondo.post_call(Server.retiring.bring_back(town.seen(retired), text)),
    town.clerk("Tax").post_call(town.answering(form, "Tax", reason(text))),
  ]
}

type Blanks = List<Blank> where it.size <= 4

test "a text is taken just if some of it can be seen" (first: Blank, more: Blanks) with scenarios {
  set_time_limit(2m)
  play(() => {
    town = open_town()
    (form, retired) = (town.add_form("Refund", ["Tax", "Water"]), town.add_form("Old", ["Tax"]))
    town.answer(retired, "Tax", :no_need)
    town.retire(retired)
    blank = "{first.text} {more.map(it => it.text).join("")}"
    expect type_everywhere(town, blank, form, retired).map(it => it.status()) == List.filled(8, 400)
    expect type_everywhere(town, "{blank}印", form, retired).all(it => it.status() == 200)
  })
}

// A town hall writes some names with characters of its own, from the private use area.
expect is_visible(each("a", "。", "𠮷", "\u{e000}", "葛\u{e0100}"))
