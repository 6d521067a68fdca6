// The forms that a desk is on.
import locale
import extra/data_table { DataTable, FilterOption, Query, column }
import ../../share/answers { Kind }
import ../../src/workload { Answered, Duty }
import ./parts { DueDay }
import ./positions { ReasonQuote }
import ./ticking { TickBar, TickBox, form_count, ticks }

pub view Duties(
  rows: List<Answered>,
  ticks: ticks<Answered>,
  may_tick: Bool,
  query: Query,
  on.query: Query,
) {
  live unanswered = rows.count(row => row.answer is :unanswered)
  live kinds = Kind.all.map(it => FilterOption { value: it.name, label: it.label })
  live columns = [
    column("duty.title", "Form", cell_class: "wrap", also_shows: ["words"]),
    column("duty.kind", "Answer", options: @kinds, cell_class: "wrap", searchable: false),
    column("duty.answer_by", "Answer by", searchable: false),
  ]
  live table =
    data_table.table(rows, row => row.duty.form_id, @columns, query, on.query: on.query(value))

  <section class="stack duties">
    <h2>"Forms under review"</h2>
    <p class="muted">
      if @unanswered == 0 {
        "Nothing is waiting for this desk."
      } else {
        "This desk has {form_count(@unanswered)} to answer."
      }
    </p>
    if may_tick {
      <TickBar
        ticks={ticks}
        label="Tick all that match"
        on.tick_all={ticks.add(@table.matching_rows())}
      />
    }
    <DataTable table={@table} label="Forms under review" empty="There are none.">
      view cell(row, field) {
        match field {
          "duty.title" => <div class="ticked">
            if may_tick {
              <TickBox ticks={ticks} row={row} title={row.duty.title}/>
            }
            <DutyTitle duty={row.duty}/>
          </div>
          "duty.kind" => <DeskAnswer row={row}/>
          else => if row.duty.answer_by is some(day) {
            <DueDay day={day} is_overdue={row.duty.is_overdue and row.answer is :unanswered}/>
          }
        }
      }
    </DataTable>
  </section>
}

view DutyTitle(duty: Duty) {
  <div class="duty">
    <a href="/forms/{duty.form_id}">{duty.title}</a>
    if not duty.waiting.is_empty() {
      <small class="muted second-line">"Waiting on this desk: {locale.list(duty.waiting)}"</small>
    }
  </div>
}

view DeskAnswer(row: Answered) {
  <div class="desk-answer">
    <span class="mark {row.duty.kind.name}"></span>
    <div>
      <p>
        if row.named is some(desk) { "Only because {desk} does" } else { {row.duty.kind.label} }
      </p>
      if row.answer is :own_reason(reason) { <ReasonQuote reason={reason}/> }
    </div>
  </div>
}

// Lets a clerk work through their forms without going back to the list.
pub view NextDuty(desk_id: Text) {
  live duties = Server.workload.of_desk(desk_id)

  unanswered = (@duties else return).filter(duty => duty.kind is :unanswered)

  if unanswered.first() is some(next) {
    <p>
      <a href="/forms/{next.form_id}">"Next: {next.title}"</a>
      <span class="muted">" ({unanswered.size} left)"</span>
    </p>
  } else {
    <p class="success">"Your desk has answered every form."</p>
  }
}
