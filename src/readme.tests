// Follows "Try it" in README.md, step by step.
import test_tabs { css, open_tab }
import server/scenarios { checkpoint }
import ./account { mailed_code, sign_in_by_form }
import ./main { play }
import ./town { show_preview }

const readme: [u8] = embed "../README.md"

// These are in its only fenced block.
fn rows_to_paste() -> Text {
  (_, some(rest)) = readme.cut_bytes("```\n") else panic("README.md has rows to paste")
  rest.cut_bytes("```").0.utf8_lossy()
}

test "the example goes from an empty start to a circle and a retired stamp"
    with scenarios, test_tabs {
  set_time_limit(2m)
  play(() => {
    (admin, since) = (open_tab("/"), checkpoint())
    sign_in_by_form(admin, "admin", "a-password")
    admin.click("Desks")
    for desk in ["Tax", "Water"] {
      admin.type("New desk", desk)
      admin.click("Add desk")
    }

    for label in ["People", "Invite someone"] { admin.click(label) }
    admin.type("Their name", "Abe")
    admin.type("Their email", "abe@example.com")
    admin.click("Invite")
    for desk in ["Tax", "Water"] {
      for label in ["Desks", desk] { admin.click(label) }
      admin.type("Someone to seat", "Abe (abe@example.com)")
      admin.click("Seat")
    }

    for label in ["Forms", "Import forms"] { admin.click(label) }
    show_preview(admin, rows_to_paste())
    admin.click("Add 2 forms")

    abe = open_tab("/reset#{mailed_code("abe", since)}", browser: "private")
    abe.type("Password", "abes-own-password")
    for label in ["Set password", "Sign in with it"] { abe.click(label) }
    sign_in_by_form(abe, "abe", "abes-own-password")
    for label in ["Forms", "Refund"] { abe.click(label) }
    for (desk, named) in [("Tax", "Water"), ("Water", "Tax")] {
      card = "form[aria-label='Answer for {desk}']"
      abe.click(css("{card} label", text: "Only because another desk does"))
      abe.type(css("{card} select"), named)
      abe.click(css("{card} button", text: "Save answer"))
    }

    expect abe.count(css("figure.ends-in-circle")) == 1 and abe.is_visible("Ready to retire")

    for label in ["Forms", "Refund", "Retire the stamp", "Retire it", "Overview"] {
      admin.click(label)
    }

    outcome = "1 of 2 stamps retired, which spares residents 1,800 stampings a year."
    expect admin.is_visible(outcome) and readme.contains(outcome)
  })
}
