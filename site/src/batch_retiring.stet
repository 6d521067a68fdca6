// Where a coordinator retires the stamps that they've ticked in the list of forms.
import locale
import ../../share/batches
import ../../src/history { Version }
import ../../src/register { Row }
import ../../src/retiring { Tick }
import ./parts { DialogButtons, TitledDialog }
import ./ticking { Refusal, TickBar, form_count, ticks }

pub view BatchRetiring(ticks: ticks<Row>, on.tick_all) {
  var is_confirming = false

  <TickBar ticks={ticks} label="Tick all the ready ones that match" on.tick_all={on.tick_all()}>
    <button
      class="end"
      disabled={ticks.rows.is_empty()}
      on.click={
        batches.check_size(ticks.rows.size)
        @is_confirming = true
      }
    >
      "Retire the ticked stamps"
    </button>
  </TickBar>
  <Refusal stops={ticks.stops}/>
  if @is_confirming {
    <TitledDialog title="Retire these stamps?" on.close={@is_confirming = false}>
      <form
        on.submit={
          sent = ticks.rows.map(row => Tick {
            version: Version { id: row.id, revision: row.revision },
            title: row.title,
          })
          ticks.settle(await Server.retiring.retire_all(sent), "retired")
          @is_confirming = false
        }
      >
        <Confirmation rows={ticks.rows}/>
        <DialogButtons accept="Retire them" on.cancel={@is_confirming = false}/>
      </form>
    </TitledDialog>
  }
}

view Confirmation(rows: List<Row>) {
  total = rows.filter_map(row => row.yearly_count).sum()
  uncounted = rows.count(row => row.yearly_count is none)

  <p>
    "Residents will no longer have to stamp {form_count(rows.size)}, with {locale.number(total)} handed in a year."
    if uncounted > 0 { " That leaves out {form_count(uncounted)} with no number." }
  </p>
  <ul class="batch" tabindex="0" aria-label="Forms in the batch">
    for row in rows {
      <li>
        <strong>{row.title}</strong>
        if row.yearly_count is some(count) {
          <span class="muted">" {locale.number(count)} a year"</span>
        }
      </li>
    }
  </ul>
}
