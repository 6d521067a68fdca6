// Where a coordinator adds a form, or edits its details.
import editing { Draft }
import router
import text_search
import widgets/combobox { MultiSelect, Option }
import ../../share/details { Details, why_title_is_fixed }
import ../../src/desks { Desk }
import ../../src/forms
import ./layout { Field, Shell }
import ./parts { DialogButtons, TitledDialog }

view NewFormScreen() at "/forms/new" in Shell {
  live all_desks = await Server.forms.desks_to_ask()
  var draft = Draft<Details>.blank()

  <title>"Add a form"</title>
  <h1>"Add a form"</h1>
  if @all_desks.is_empty() {
    <p class="alert">
      "A form needs desks to handle it. " <a href="/desks">"Add the desks first."</a>
    </p>
  }
  <form
    class="card short-form"
    edits={edit @draft}
    key={1}
    on.submit={
      id = await Server.forms.add(form)
      router.push("/forms/{id}")
    }
  >
    <DetailsFields details={edit @draft}/>
    <DeskPicker all_desks={@all_desks}/>
    <DialogButtons accept="Add form" on.cancel={router.push("/forms")}/>
  </form>
}

pub view DetailsDialog(id: Text, details: Details, has_an_answer: Bool, on.close) {
  var draft = Draft.of(details)

  // If an answer comes in after a new title was typed, the field stays open so that it can be put
  // back.
  live is_title_locked = has_an_answer and @draft.title.text() == details.title

  <TitledDialog title="Edit this form" on.close={on.close()}>
    <form
      edits={edit @draft}
      key={id}
      on.submit={
        await Server.forms.update(id, form)
        on.close()
      }
    >
      if has_an_answer { <p class="muted">{why_title_is_fixed}</p> }
      <DetailsFields details={edit @draft} is_title_locked={@is_title_locked}/>
      <DialogButtons accept="Save" on.cancel={on.close()}/>
    </form>
  </TitledDialog>
}

view DetailsFields(edit details: Draft<Details>, is_title_locked: Bool = false) {
  <Field label="Title" value={edit @details.title} readonly={is_title_locked} required/>
  <div>
    <label>"Note for the desks (optional)" <textarea value={edit @details.note}></textarea></label>
  </div>
  <div class="pair">
    <Field label="Forms a year (optional)" inputmode="numeric" value={edit @details.yearly_count}/>
    <Field label="Answer by (optional)" type="date" value={edit @details.answer_by}/>
  </div>
}

view DeskPicker(all_desks: List<Desk>) {
  var search = ""
  var chosen: List<Option> = []
  live options = all_desks
    .filter(desk => text_search.contains(desk.name, @search))
    .map(desk => Option { value: desk.id, label: desk.name })

  <div class="stack" style.--gap=".4rem">
    <label for="desk-ids">"Desks that handle it"</label>
    <MultiSelect
      id="desk-ids"
      name="desk_ids"
      chosen={@chosen}
      options={@options}
      on.search={@search = value}
      on.change={@chosen = value}
    />
  </div>
}
