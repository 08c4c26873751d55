// Adds a portrait, or changes one.
import ../rules/blocks { BlockId, PoseMinutes }
import ../rules/naming { lacks_couple_for }
import ../rules/portrait_edits { PortraitDraft }
import ../rules/wedding { Wedding }
import ../state/editing
import ./dialog_form { DialogForm }
import ./people_picker { PeoplePicker, UnmarkedCouple }

pub view PortraitDialog(initial: PortraitDraft, wedding: Wedding) {
  var draft = initial
  var minutes: PoseMinutes? = initial.minutes
  var has_tried = false

  live heading = if initial.id is none { "Add a portrait" } else { "Change the portrait" }
  live blocks = wedding.blocks.filter(block => block.is_portraits())
  live has_lost_block = not @blocks.any(block => block.id == @draft.block)
  live unknown = portrait_edits.strangers_in([@draft], wedding).unknown
  live lacks_couple = lacks_couple_for(@draft.names + @draft.left_out, wedding)
  live is_outdated = initial.id is not none and not portrait_edits.is_unchanged(initial, wedding)

  fn save() {
    @has_tried = true
    if @draft.names.is_empty() or not @unknown.is_empty() or @has_lost_block or @lacks_couple {
      return
    }

    finished = PortraitDraft { ..@draft, minutes: @minutes else return }
    opened: PortraitDraft? = copy initial
    editing.save(saved => portrait_edits.save(edit saved, finished, opened: opened))
  }

  fn remove() {
    id = initial.id else return
    editing.save(saved => portrait_edits.remove(edit saved, id))
  }

  <DialogForm
    label={@heading}
    remove_label={if initial.id is none { none } else { "Remove portrait" }}
    can_remove={not @is_outdated}
    on.save={save()}
    on.remove={remove()}
  >
    <h2>{@heading}</h2>
    <PeoplePicker label="Who’s in it" names={edit @draft.names} wedding={wedding} takes_focus/>
    if @has_tried and @draft.names.is_empty() {
      <p class="alert danger" role="alert">"A portrait needs at least one person."</p>
    }
    <PeoplePicker
      id="left-out-picker"
      label="Leave out"
      names={edit @draft.left_out}
      wedding={wedding}
      adds_guests={false}
    />
    if @lacks_couple { <UnmarkedCouple/> }
    if @has_tried and not @unknown.is_empty() {
      <p class="alert danger" role="alert">
        "Only a guest or a group can be left out. Unknown: {@unknown.join(", ")}."
      </p>
    }
    <label>
      "Title" <input value={edit @draft.title} placeholder="Leave blank to go by their names"/>
    </label>
    <div class="pair">
      <label>
        "Minutes at the camera"
        <input type="number" required min="1" max="60" value={edit @minutes}/>
      </label>
      <label>
        "Block"
        <select value={Int(@draft.block)} on.change={@draft.block = BlockId(value)}>
          for block in @blocks { <option value={Int(block.id)}>{block.title}</option> }
        </select>
      </label>
    </div>
    <label><input type="checkbox" checked={edit @draft.is_required}/>"Required"</label>
    if @has_lost_block {
      <p class="alert danger">"That block has been removed. Choose another."</p>
    }
    if @is_outdated {
      <p class="alert warning" role="alert">
        "Another tab has changed or removed this portrait, so saving adds it as a new one."
      </p>
    }
  </DialogForm>
}
