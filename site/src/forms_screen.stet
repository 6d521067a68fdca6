// Every form under review.
import icons { Icon }
import locale
import extra/data_table { DataTable, FilterOption, Query, column }
import ../../share/answers { Standing }
import ../../src/account
import ../../src/register { Row }
import ./batch_retiring { BatchRetiring }
import ./layout { Shell }
import ./parts { DueDay, StandingBadge }
import ./ticking { TickBox }

view FormsScreen(
  edit search: Text = "",
  edit filter: Text = "",
  edit sort: Text = "",
  edit page: Int = 1,
  edit page_size: Int = 25,
) at "/forms" in Shell {
  live rows = await Server.register.rows()
  live is_coordinator = await Server.account.is_coordinator()
  live query = Query {
    search: @search,
    filter: @filter,
    sort: @sort,
    page: @page,
    page_size: @page_size,
  }

  live standings = Standing.all.map(it => FilterOption { value: it.name, label: it.label })
  live columns = [
    column("title", "Form", cell_class: "wrap", also_shows: ["desk_names"]),
    column("standing", "Stamp", options: @standings),
    column("answers", "Answers", has_data: false),
    column("answer_by", "Answer by"),
    column("yearly_count", "Forms a year"),
  ]
  live table = data_table.table(
    @rows,
    row => row.id,
    @columns,
    @query,
    default_sort: "title",
    on.query: (@search, @filter, @sort, @page, @page_size) = value.parts(),
  )
  live ticks = ticking.ticks<Row>(row => row.id)

  <title>"Forms"</title>
  <header>
    <hgroup><h1>"Forms"</h1><p>"Everything that residents have been asked to stamp."</p></hgroup>
    <div class="row">
      <a class="button ghost" href="/answers.csv" download>
        <Icon name={icons.download}/>"Download answers"
      </a>
      if @is_coordinator {
        <a class="button ghost" href="/forms/import">
          <Icon name={icons.clipboard_paste}/>"Import forms"
        </a>
        <a class="button primary" href="/forms/new">"Add a form"</a>
      }
    </div>
  </header>
  if @is_coordinator {
    <BatchRetiring
      ticks={@ticks}
      on.tick_all={@ticks.add(@table.matching_rows().filter(row => row.standing is :ready))}
    />
  }
  <DataTable table={@table} label="Forms" empty="No forms are under review yet.">
    view cell(row, field) {
      if @is_coordinator and field == "title" {
        <div class="ticked">
          <TickBox ticks={@ticks} row={row} title={row.title} may_tick={row.standing is :ready}/>
          <div><FormCell row={row} field={field}/></div>
        </div>
      } else {
        <FormCell row={row} field={field}/>
      }
    }
  </DataTable>
  <p><a href="/forms/deleted">"Deleted forms"</a></p>
}

view FormCell(row: Row, field: Str) {
  match field {
    "title" => {
      <a class="row-link" href="/forms/{row.id}">{row.title}</a>
      <small class="muted second-line">{row.desk_names}</small>
    }
    "standing" => <StandingBadge standing={row.standing}/>
    "answers" => <Marks row={row}/>
    "answer_by" => if row.answer_by is some(day) { <DueDay day={day} is_overdue={row.is_overdue}/> }
    else => if row.yearly_count is some(count) { {locale.number(count)} }
  }
}

// A small seal for each desk, like the row of boxes on a paper that goes round for approval.
view Marks(row: Row) {
  <span class="marks">
    <span class="muted">
      "{row.marks.count(mark => mark.kind is not :unanswered)} of {row.marks.size}"
    </span>
    for mark in row.marks {
      words = "{mark.desk}: {mark.kind.label}"
      <span class="mark {mark.kind.name}" role="img" aria-label={words} data-tip={words}></span>
    }
  </span>
}
