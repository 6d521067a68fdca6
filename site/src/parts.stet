// Small views that several screens use.
import widgets/dialog

pub view TitledDialog(title: Str, children: view(), on.close) {
  <dialog.Dialog aria-label={title} on.close={on.close()}>
    <h2>{title}</h2>
    children()
  </dialog.Dialog>
}

pub view DialogButtons(accept: Str, on.cancel) {
  <footer>
    <button type="button" on.click={on.cancel()}>"Cancel"</button>
    <button class="primary">{accept}</button>
  </footer>
}
