// Small views that several screens use.
import locale
import time
import widgets/dialog
import ../../share/answers { Standing }

pub view TitledDialog(title: Str, children: view(), on.close) {
  <dialog.Dialog aria-label={title} on.close={on.close()}>
    <h2>{title}</h2>
    children()
  </dialog.Dialog>
}

pub view DialogButtons(accept: Str, on.cancel) {
  <footer>
    <button type="button" on.click={on.cancel()}>"Cancel"</button>
    <button class="primary">{accept}</button>
  </footer>
}

pub view StandingBadge(standing: Standing) {
  <span class="badge {tone(standing)}">{standing.label}</span>
}

table tone(standing: Standing) -> Literal {
  :ready    => "success"
  :waiting  => "warning"
  :objected => "danger"
  :retired  => "primary"
}

pub view DueDay(day: time.Date, is_overdue: Bool) {
  <span class.danger={is_overdue}>
    {locale.date(day)}
    if is_overdue { " (overdue)" }
  </span>
}
