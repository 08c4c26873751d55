// The frame of every dialog, with its buttons. Once another wedding has taken the place of the
// dialog's own, this says so, and only Cancel works.
import widgets/dialog { AlertDialog }
import ../state/editing

// There's a button to remove something only if it has a `remove_label`.
pub view DialogForm(
  label: Str,
  children: view(),
  on.save,
  on.remove,
  save_label: Str = "Save",
  can_save: Bool = true,
  remove_label: Str? = none,
  can_remove: Bool = true,
) {
  <AlertDialog aria-label={label} on.close={editing.close()}>
    <form on.submit={on.save()}>
      children()
      if editing.is_replaced {
        <p class="alert danger" role="alert">
          "Another wedding is open now, so nothing here can be saved. Cancel to see it."
        </p>
      }
      <footer>
        if remove_label is some(words) {
          <button
            type="button"
            class="ghost danger apart"
            disabled={not can_remove or editing.is_replaced}
            on.click={on.remove()}
          >
            {words}
          </button>
        }
        <button type="button" on.click={editing.close()}>"Cancel"</button>
        <button class="primary" disabled={not can_save or editing.is_replaced}>{save_label}</button>
      </footer>
    </form>
  </AlertDialog>
}
