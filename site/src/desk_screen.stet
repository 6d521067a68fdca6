// One desk.
import calls
import editing { Draft }
import icons { Icon }
import router
import extra/data_table { Query }
import widgets/dialog
import widgets/menus { Menu, MenuItem }
import ../../src/account
import ../../src/batch_answering
import ../../src/desk_history
import ../../src/desks { Desk }
import ../../src/seats
import ../../src/workload { Answered }
import ./batch_answer_form { BatchAnswerForm }
import ./clerks { Clerks }
import ./duties { Duties }
import ./layout { Field, Shell }
import ./parts { DialogButtons, History, TitledDialog }
import ./ticking

view DeskScreen(
  id: Text,
  edit search: Text = "",
  edit filter: Text = "",
  edit sort: Text = "",
  edit page: Int = 1,
  edit page_size: Int = 25,
) at "/desks/{id}" in Shell {
  live desk = await Server.desks.one(id)
  live rows = await Server.workload.with_answers(id)
  live clerks = await Server.seats.at_desk(id)
  live history = await Server.desk_history.of_desk(id)
  live is_coordinator = await Server.account.is_coordinator()
  live may_answer = await Server.batch_answering.is_offered(id)
  live all_desks = await Server.desks.list()
  live ticks = ticking.ticks<Answered>(row => row.duty.form_id)

  <title>{@desk.name}</title>
  <header>
    <h1>{@desk.name}</h1>
    if @is_coordinator { <DeskMenu desk={@desk}/> }
  </header>
  <div class="with-aside">
    <Duties
      rows={@rows}
      ticks={@ticks}
      may_tick={@may_answer}
      query={Query {
        search: @search,
        filter: @filter,
        sort: @sort,
        page: @page,
        page_size: @page_size,
      }}
      on.query={(@search, @filter, @sort, @page, @page_size) = value.parts()}
    />
    <div class="sections">
      if @may_answer {
        <BatchAnswerForm desk={@desk} all_desks={@all_desks} ticks={@ticks}/>
      }
      <Clerks desk_id={id} clerks={@clerks} may_change={@is_coordinator}/>
      <History title="Seat changes" lines={@history} empty="None have been recorded."/>
    </div>
  </div>
}

view DeskMenu(desk: Desk) {
  live decision = calls.deciding_on(desk)
  var is_renaming = false

  action delete() {
    skip if running

    if await dialog.confirm("Delete {desk.name}?", accept: "Delete", is_destructive: true) {
      await Server.desks.delete(@decision.seen)
      router.push("/desks")
    }
  }

  <Menu class="icon" aria-label="Change this desk" data-tip="Change this desk">
    view label() { <Icon name={icons.pencil}/> }
    <MenuItem on.click={@is_renaming = true}>"Rename"</MenuItem>
    <MenuItem on.click={delete()}>"Delete desk"</MenuItem>
  </Menu>
  if @is_renaming {
    <RenameDialog desk={desk} on.close={@is_renaming = false}/>
  }
}

view RenameDialog(desk: Desk, on.close) {
  var draft = Draft.of(desk.name)

  <TitledDialog title="Rename this desk" on.close={on.close()}>
    <form
      edits={edit @draft}
      key={desk.id}
      on.submit={
        await Server.desks.rename(desk.id, form)
        on.close()
      }
    >
      <Field label="Name" value={edit @draft} required/>
      <DialogButtons accept="Save" on.cancel={on.close()}/>
    </form>
  </TitledDialog>
}
