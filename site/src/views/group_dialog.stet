// Makes a group, or changes its name and its members.
import widgets/dialog { AlertDialog }
import ../rules/group_edits { GroupDraft }
import ../rules/naming { lacks_couple_for }
import ../state/store
import ./people_picker { PeoplePicker, UnmarkedCouple }
import ./replaced_notice { ReplacedNotice }

pub view GroupDialog(initial: GroupDraft, on.close) {
  var draft = initial
  var refused: Text? = none

  live heading = if initial.id is none { "Add a group" } else { "Change the group" }
  live lacks_couple = lacks_couple_for(@draft.names, store.edited)

  fn save() {
    if @lacks_couple { return }
    (finished, opened) = (copy @draft, copy initial)
    is_saved = store.change(
      wedding => group_edits.save(edit wedding, finished, opened: opened)
    ) catch refusal {
      @refused = refusal.reason()
      return
    }

    if is_saved { on.close() }
  }

  <AlertDialog aria-label={@heading} on.close={on.close()}>
    <form on.submit={save()}>
      <h2>{@heading}</h2>
      <label>"Name" <input autofocus value={edit @draft.name}/></label>
      <PeoplePicker label="Members" names={edit @draft.names}/>
      if @lacks_couple { <UnmarkedCouple/> }
      if @refused is some(reason) { <p class="alert danger" role="alert">{reason}</p> }
      <ReplacedNotice/>
      <footer>
        <button type="button" on.click={on.close()}>"Cancel"</button>
        <button class="primary" disabled={store.is_replaced}>"Save"</button>
      </footer>
    </form>
  </AlertDialog>
}
