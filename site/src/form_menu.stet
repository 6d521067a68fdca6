// What a coordinator can correct about a form.
import calls
import icons { Icon }
import router
import widgets/menus { Menu, MenuItem, Submenu }
import ../../src/desks { Desk }
import ../../src/forms
import ../../src/review { Review }
import ./form_editors { DetailsDialog }
import ./parts { ExplanationDialog }

pub view FormMenu(review: Review, all_desks: List<Desk>) {
  live id = review.version.id
  live unasked = all_desks.filter(desk => not review.positions.any(it => it.desk_id == desk.id))
  var is_editing = false
  var is_deleting = false

  <Menu class="icon" aria-label="Change this form" data-tip="Change this form">
    view label() { <Icon name={icons.pencil}/> }
    <MenuItem on.click={@is_editing = true}>"Edit details"</MenuItem>
    if not @unasked.is_empty() {
      <Submenu>
        view label() { "Ask another desk" }
        for desk in @unasked {
          <MenuItem on.click={await Server.forms.add_desk(@id, desk.id)}>{desk.name}</MenuItem>
        }
      </Submenu>
    }
    if review.may_delete {
      <MenuItem on.click={@is_deleting = true}>"Delete form"</MenuItem>
    }
  </Menu>
  if @is_editing {
    <DetailsDialog
      id={@id}
      details={review.details}
      has_an_answer={review.positions.any(it => it.answer is not :unanswered)}
      on.close={@is_editing = false}
    />
  }
  if @is_deleting {
    <DeleteDialog review={review} on.close={@is_deleting = false}/>
  }
}

// The decision starts with the dialog, so only a change while that's open stops the deletion.
view DeleteDialog(review: Review, on.close) {
  live decision = calls.deciding_on(review.version)

  <ExplanationDialog
    title="Delete “{review.details.title}”"
    hint="Everyone will see your explanation under “Deleted forms”."
    accept="Delete"
    is_destructive={true}
    on.explain={
      await Server.forms.delete(@decision.seen, value)
      router.push("/forms")
    }
    on.close={on.close()}
  />
}
