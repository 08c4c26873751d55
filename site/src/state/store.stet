// The wedding, which is saved in the browser, and the history that Undo goes back through.
import storage
import extra/undo as versions
import ../rules/sample
import ../rules/wedding { Wedding, from_json }

var history = versions.History<Wedding>.new(max_steps: 200)

// Undoing past another tab's change would erase it.
live slot = storage.slot(
  "wedding",
  sample.wedding(),
  from_text: from_json,
  on.outside_change: @history.clear(),
)

pub live wedding = @slot.value
pub live is_unreadable = @slot.is_unreadable
pub live can_undo = @history.can_undo()
pub live can_redo = @history.can_redo()

pub fn change<E>(make_change: pure fn(edit Wedding) fails E) -> ignorable Bool fails E {
  change_only(copy @wedding.id, make_change)
}

// Changes nothing, and returns false, if another wedding has taken the place of the one with this
// id. That's asked of the newest that's saved, since this tab may not have heard of it yet.
pub fn change_only<E>(take id: Text, make_change: pure fn(edit Wedding) fails E) -> Bool fails E {
  before = copy @wedding
  is_made = @slot.change(saved => {
    if saved.id != id { return false }
    make_change(edit saved)
    true
  })

  if is_made and @wedding != before { @history.record(before) }
  is_made
}

pub fn undo() {
  var earlier = copy @wedding
  if @history.undo(edit earlier) { @slot.set(earlier) }
}

pub fn redo() {
  var later = copy @wedding
  if @history.redo(edit later) { @slot.set(later) }
}
