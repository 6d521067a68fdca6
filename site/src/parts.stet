// Small views that several screens use.
import locale
import time
import widgets/dialog
import widgets/relative_time { RelativeTime }
import ../../share/answers { Standing }
import ../../share/words { Explanation }
import ../../src/history { Line }

pub view TitledDialog(title: Str, children: view(), on.close) {
  <dialog.Dialog aria-label={title} on.close={on.close()}>
    <h2>{title}</h2>
    children()
  </dialog.Dialog>
}

pub view DialogButtons(accept: Str, is_destructive: Bool = false, on.cancel) {
  <footer>
    <button type="button" on.click={on.cancel()}>"Cancel"</button>
    <button class="primary" class.danger={is_destructive}>{accept}</button>
  </footer>
}

// Asks a coordinator why. `on.explain` saves their answer, and what it fails with is shown here.
pub view ExplanationDialog(
  title: Str,
  hint: Str,
  accept: Str,
  is_destructive: Bool = false,
  on.explain: Explanation,
  on.close,
) {
  fn explain(why: Explanation) { await on.explain(why) }

  <TitledDialog title={title} on.close={on.close()}>
    <form on.submit={await explain(form)}>
      <p class="muted">{hint}</p>
      <div><label>"Why?" <textarea name="why" required></textarea></label></div>
      <DialogButtons accept={accept} is_destructive={is_destructive} on.cancel={on.close()}/>
    </form>
  </TitledDialog>
}

pub view StandingBadge(standing: Standing) {
  <span class="badge {tone(standing)}">{standing.label}</span>
}

table tone(standing: Standing) -> Literal {
  :ready    => "success"
  :waiting  => "warning"
  :objected => "danger"
  :retired  => "primary"
}

pub view DueDay(day: time.Date, is_overdue: Bool) {
  <span class.danger={is_overdue}>
    {locale.date(day)}
    if is_overdue { " (overdue)" }
  </span>
}

pub view When(at: Moment) { <RelativeTime at={at} is_past={true}/> }

pub view History(title: Str, lines: List<Line>, empty: Str = "") {
  <section class="stack history">
    <h2>{title}</h2>
    <Shortlist items={lines} empty={empty}>
      view row(line) { <HistoryLine line={line}/> }
    </Shortlist>
  </section>
}

pub view HistoryLine(line: Line) {
  <div>
    <p><strong>{line.author}</strong>" {line.words}"</p>
    <small><When at={line.at}/></small>
  </div>
}

const shortlist_size = 5

// A list that shows its first few rows, and the rest when it's asked to.
pub view Shortlist<T: Copy + Equal + Owned>(items: List<T>, empty: Str = "", row: view(T)) {
  var shows_all = false

  if items.is_empty() {
    <p class="muted">{empty}</p>
  } else {
    <ul class="list">
      for index, item in items if @shows_all or index < shortlist_size key index {
        <li>row(item)</li>
      }
    </ul>
  }
  if items.size > shortlist_size {
    <button class="link more" aria-expanded={@shows_all} on.click={@shows_all = not @shows_all}>
      if @shows_all { "Show fewer" } else { "Show all {items.size}" }
    </button>
  }
}
