// What a coordinator can correct about a form.
import calls
import icons { Icon }
import router
import widgets/dialog
import widgets/menus { Menu, MenuItem, Submenu }
import ../../src/desks { Desk }
import ../../src/forms
import ../../src/review { Review }
import ./form_editors { DetailsDialog }

pub view FormMenu(review: Review, all_desks: List<Desk>) {
  live id = review.version.id
  live decision = calls.deciding_on(review.version)
  live unasked = all_desks.filter(desk => not review.positions.any(it => it.desk_id == desk.id))
  var is_editing = false

  action delete() {
    skip if running

    if await dialog.confirm(
      "Delete “{review.details.title}”?",
      accept: "Delete",
      is_destructive: true,
    ) {
      await Server.forms.delete(@decision.seen)
      router.push("/forms")
    }
  }

  <Menu class="icon" aria-label="Change this form" data-tip="Change this form">
    view label() { <Icon name={icons.pencil}/> }
    <MenuItem on.click={@is_editing = true}>"Edit details"</MenuItem>
    if not @unasked.is_empty() {
      <Submenu>
        view label() { "Ask another desk" }
        for desk in @unasked {
          <MenuItem on.click={await Server.forms.add_desk(@id, desk.id)}>{desk.name}</MenuItem>
        }
      </Submenu>
    }
    if review.may_delete { <MenuItem on.click={delete()}>"Delete form"</MenuItem> }
  </Menu>
  if @is_editing {
    <DetailsDialog id={@id} details={review.details} has_an_answer={review.positions.any(it => it.answer is not :unanswered)} on.close={@is_editing = false}/>
  }
}
