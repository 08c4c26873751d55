// Makes a group, or changes its name and its members.
import ../rules/group_edits { GroupDraft }
import ../rules/naming { lacks_couple_for }
import ../rules/wedding { Wedding }
import ../state/editing
import ./dialog_form { DialogForm }
import ./people_picker { PeoplePicker, UnmarkedCouple }

pub view GroupDialog(initial: GroupDraft, wedding: Wedding) {
  var draft = initial
  var refused: Text? = none

  live heading = if initial.id is none { "Add a group" } else { "Change the group" }
  live lacks_couple = lacks_couple_for(@draft.names, wedding)

  fn save() {
    if @lacks_couple { return }
    (finished, opened) = (copy @draft, copy initial)
    editing.save(saved => group_edits.save(edit saved, finished, opened: opened)) catch refusal {
      @refused = refusal.reason()
    }
  }

  <DialogForm label={@heading} on.save={save()}>
    <h2>{@heading}</h2>
    <label>"Name" <input autofocus value={edit @draft.name}/></label>
    <PeoplePicker label="Members" names={edit @draft.names} wedding={wedding}/>
    if @lacks_couple { <UnmarkedCouple/> }
    if @refused is some(reason) { <p class="alert danger" role="alert">{reason}</p> }
  </DialogForm>
}
