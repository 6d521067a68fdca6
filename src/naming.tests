import test_tabs { css }
import unicode
import server/scenarios
import ../share/details { Details }
import ./account { signed_in }
import ./deleted
import ./desks
import ./forms
import ./main { play }
import ./people
import ./town { open_town, pasted, show_preview }
import ./wording { Blank }

with scenarios

test "no two desks have the same name, however it's typed" {
  play(() => {
    admin = signed_in("admin")
    _ = admin.send(Server.desks.add("Tax"))
    for name in ["Tax", " tax ", "Ｔａｘ"] {
      expect admin.send(Server.desks.add(name)) fails e
        and e.message == "There's already a desk called Tax."
    }
  })
}

test "a doubled space or a pasted zero-width one doesn't make a second desk of the same name" {
  play(() => {
    admin = signed_in("admin")
    _ = admin.send(Server.desks.add("Elderly Care"))
    expect admin.send(Server.desks.add(each("Elderly  Care", "Elderly Care\u{200b}"))) fails e
      and e.message == "There's already a desk called Elderly Care."
  })
}

test "U+FFF9 to U+FFFC and the hair space don't make a second Abe, Tax or Refund" {
  play(() => {
    town = open_town()
    (kondo, _) = (copy town.coordinator, town.add_form("Refund", ["Tax"]))
    for unseen in ["\u{fffc}", "\u{fff9}", "\u{fffa}", "\u{fffb}", "\u{200a}"] {
      for (inside, after) in [(unseen, ""), ("", unseen)] {
        expect kondo.send(
          Server.people.invite("Ab{inside}e{after}", "ann@example.com", :clerk)
        ) fails e and e.message.starts_with("There's already someone called Abe.")
        expect kondo.send(Server.desks.add("Ta{inside}x{after}")) fails e
          and e.message == "There's already a desk called Tax."
        expect town.add_form("Re{inside}fund{after}", ["Tax"]) fails e
          and e.message == "There's already a form called Refund."
      }
    }
  })
}

// A way to type a name that leaves it looking the same.
type Disguise = hide(Blank, at: u8) | double_spaces | break_lines | pad | capitals | widen
type Disguises = List<Disguise> where it.size <= 4

fn disguised(name: Str, disguises: [Disguise]) -> Text {
  var text = Text(name)
  for disguise in disguises {
    text = match disguise {
      :hide(blank, at) => {
        start = text.first_bytes(Int(at) % (text.size + 1))
        start + blank.text + text[start.size..]
      }
      :double_spaces => text.replace(" ", "  ")
      :break_lines => text.replace(" ", "\n")
      :pad => " {text}\u{3000}"
      :capitals => unicode.upper(text)
      :widen => text.replace("A", "Ａ").replace(" ", "\u{3000}")
    }
  }

  text
}

test "a person, a desk or a form can't take a name that looks like another's" (
  disguises: Disguises,
) {
  set_time_limit(2m)
  play(() => {
    town = open_town()
    (kondo, form) = (copy town.coordinator, town.add_form("Refund", ["Tax"]))
    _ = (kondo.send(Server.desks.add("Annex 2")), town.add_form("Annex 2", ["Tax"]))
    kondo.send(Server.people.invite("Annex 2", "ann@example.com", :clerk))

    (name, is_free) = each(("Annex 2", false), ("Annex 3", true))
    (text, other_text) = (disguised(name, disguises), disguised(name.replace("3", "4"), disguises))
    replies = town.name_everything(form, text, other_text)
    is_fair = is_free and not text.contains(Blank.direction_mark.text)
    expect replies.map(it => it.status()) == List.filled(5, if is_fair { 200 } else { 400 })
  })
}

test "a form's own title doesn't stand in its way, a retired one's does, and a deleted one's is free" {
  play(() => {
    town = open_town()
    (refund, lease) = (town.add_form("Refund", ["Tax"]), town.add_form("Lease", ["Tax"]))
    town.edit_details(refund, Details { title: "REFUND" })
    town.answer(refund, "Tax", :no_need)
    town.retire(refund)
    expect town.add_form("Refund", ["Tax"]) fails e
      and e.message == "There's already a form called REFUND."

    town.coordinator.send(Server.forms.delete(town.seen(lease), "A mistake"))
    expect town.lines(town.add_form("Lease", ["Tax"])).size == 1
    expect town.coordinator.send(Server.deleted.forms()).map(form => form.id) == [lease]
  })
}

test "a name is refused for being blank or having a direction control, before it's called taken" {
  play(() => {
    town = open_town()
    (kondo, form) = (copy town.coordinator, town.add_form("Refund", ["Tax"]))
    _ = (kondo.send(Server.desks.add("Abe")), town.add_form("Abe", ["Tax"]))
    kondo.send(Server.people.invite("Ann", "ann@example.com", :clerk))

    (blank, retype) = (
      "That's blank. Type something that can be seen.",
      "That has an invisible character. Type it afresh.",
    )
    for (name, message) in [("\u{200f}", blank), ("Abe\u{200f}", retype)] {
      expect town.name_everything(form, name, name).all(reply => reply.contains(message))
    }

    for (name, message) in [
      ("\u{200f}", blank),
      ("Ann\u{200f}", retype),
      (
        "Abe",
        "That address was invited as Ann. To use another name, withdraw the invitation first.",
      ),
    ] {
      expect kondo.send(Server.people.invite(name, "ann@example.com", :clerk)) fails e
        and e.message == message
    }
  })
}

const permit_details = Details { title: "Permit 11", note: "Blue paper", yearly_count: 1_800 }

test "a row with a circled or raised digit is another form than one with a plain digit" {
  play(() => {
    town = open_town()
    permit = town.coordinator.send(Server.forms.add(permit_details, [town.id("Tax")]))
    saved = [permit, town.add_form("Form 12", ["Tax"]), town.add_form("Sheet 1", ["Tax"])]
    before = saved.map(form => town.review(form))
    paste = pasted([
      "Form|Desk|Note|Forms a year",
      "Permit 1①|Water|Green paper|40",
      "Form 1²|Water||",
      "Sheet ①|Water||",
      "Permit ⑪|Water||",
      "様式2①|Tax||",
      "様式21|Tax||",
    ])
    expect town.previewed(paste)
      == ["2 for Water", "3 for Water", "4 for Water", "5 for Water", "6 for Tax", "7 for Tax"]
    expect town.coordinator.send(town.importing(paste)) == :saved(6)
    expect saved.map(form => town.review(form)) == before
    expect town.previewed(paste) == List.filled_by(6, index => "{index + 2} listed")

    _ = town.add_form("Sheet ₁", ["Tax"])
    expect town.add_form("ＰＥＲＭＩＴ １①", ["Tax"]) fails e
      and e.message == "There's already a form called Permit 1①."
  })
}

test "the preview has both spellings of a title, and the saved one stays" with test_tabs {
  play(() => {
    town = open_town()
    permit = town.coordinator.send(Server.forms.add(permit_details, [town.id("Tax")]))
    for title in ["Annex II", "ロッカー申請"] { _ = town.add_form(title, ["Tax"]) }
    tab = town.coordinator.open_tab("/forms/import")
    show_preview(tab, pasted([
      "Form|Desk|Note",
      "ＰＥＲＭＩＴ １１|Tax|Green paper",
      "Annex Ⅱ|Tax|",
      "ﾛｯｶｰ申請|Tax|",
    ]))
    expect tab.texts(css(".preview tbody td:first-child")) == [
      "Permit 11 Pasted as “ＰＥＲＭＩＴ １１” Note: “Blue paper” → “Green paper”",
      "Annex Ⅱ",
      "ﾛｯｶｰ申請",
    ]
    expect tab.texts(css(".preview .badge"))
      == ["To be updated", "Already listed", "Already listed"]
    tab.click("Update 1 form")
    expect town.review(permit).details == Details { ..permit_details, note: "Green paper" }
  })
}

// What an earlier build could have saved.
fn with_odd_desks() -> State {
  var db = State {}
  for (id, name) in [("a", "Tax"), ("b", "ｔａｘ"), ("c", "Water"), ("d", "\u{200b}")] {
    db.desks.insert(id, state.Desk { name })
  }

  db
}

test "a cell finds the only one like it, or else the exact one, and an empty cell finds none" {
  (text, found) = each<(Text, Found)>(
    ("WATER", :one(Named { id: "c", name: "Water" })),
    ("ｔａｘ", :one(Named { id: "b", name: "ｔａｘ" })),
    ("TAX", :several),
    ("Roads", :nothing),
    ("", :nothing),
  )
  expect find(with_odd_desks(), :desk, Cell(text)) == found
}

test "one of two that look alike can't be respelled while the other is there" {
  expect check_new(with_odd_desks(), :desk, "a", "TAX") fails e
    and e.message == "There's already a desk called ｔａｘ."
}

test "an invitee whose name would now be refused is invited again under just that name" {
  backwards = "\u{202e}ebA\u{202c}"
  check_same_invitee(backwards, backwards)
  expect check_same_invitee(backwards, "ebA") fails e and e.kind is :invalid
}
