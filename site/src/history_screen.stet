// All of a form's history, a page at a time.
import ../../src/history
import ./layout { Shell }
import ./parts { HistoryLine }

view HistoryScreen(id: Text, cursor: Text = "") at "/forms/{id}/history" in Shell {
  live form = await Server.history.of_form(id, cursor)

  <title>"History of {@form.title else "a deleted form"}"</title>
  <header>
    <hgroup>
      <h1>"History"</h1>
      <p>
        if @form.title is some(title) {
          <a href="/forms/{id}">{title}</a>
        } else {
          "This form has been deleted."
        }
      </p>
    </hgroup>
  </header>
  <ul class="list history">
    for index, line in @form.page.lines key index { <li><HistoryLine line={line}/></li> }
  </ul>
  if @form.page.earlier is some(earlier) {
    <p><a href="/forms/{id}/history?cursor={earlier}">"Earlier lines"</a></p>
  }
}
