// What the preview of an import says about each pasted row.
import ./corrections { Correction }
import ./details { Details }

// What a row will do. The page is sent this in the preview, and sends it back to confirm.
pub data Effect {
  number: Int,             // the row's
  title: Text,             // as it's saved, if the form is already listed
  desk_ids: List<Text>,    // Those to be asked, which aren't on the form yet.
  update: Update? = none,  // This is none if the form is new.
}

pub data Update { form_id: Text, correction: Correction }

// A row that's to be saved. Only its effect is sent back, since the desks' names may change
// harmlessly, and a new form's details depend on the paste alone.
pub data Planned { effect: Effect, desk_names: List<Text>, new_details: Details? = none }

pub type Verdict =
  | save(Planned)
  | already_listed
  | retired  // The row differs from its form, which can't change while its stamp is retired.
  | problems(List<Text>)

// `number` is the one that the row has in the spreadsheet, and `title` is as it was pasted.
pub data Row { key number: Int, title: Text, verdict: Verdict }

pub fn effects_of(rows: [Row]) -> List<Effect> {
  rows.filter_map(row => if row.verdict is :save(it) { some(copy it.effect) } else { none })
}
