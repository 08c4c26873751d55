// Opens and closes the dialogs, and switches from one wedding to another.
import page
import widgets/dialog
import widgets/toasts
import ../rules/block_edits { Kind, OpenedBlock }
import ../rules/blocks { BlockId, PersonId, PortraitId }
import ../rules/group_edits { GroupDraft }
import ../rules/groups { Group }
import ../rules/portrait_edits { PortraitDraft }
import ../rules/sample
import ../rules/wedding { Wedding }
import ./planning
import ./store

pub type Editor =
  | portrait(PortraitDraft)
  | block(OpenedBlock)
  | group(GroupDraft)
  | paste(BlockId)
  | wedding
  | new_wedding

// A dialog belongs to the wedding that it was opened on, which another tab may replace meanwhile.
data OpenDialog { editor: Editor, opened_on: Wedding }

var open_dialog: OpenDialog? = none

pub live editor: Editor? = @open_dialog?.editor

pub live is_replaced = @open_dialog is some(shown) and shown.opened_on.id != store.wedding.id

// The wedding that a dialog shows and saves to. It follows every change until it's replaced, and
// is then as the dialog first saw it, so that what was typed still makes sense.
pub live own_wedding: Wedding = if @is_replaced and @open_dialog is some(shown) {
  shown.opened_on
} else {
  store.wedding
}

fn open(take chosen: Editor) {
  @open_dialog = OpenDialog { editor: chosen, opened_on: store.wedding }
}

pub fn close() { @open_dialog = none }

// Makes a dialog's change and closes it. If its wedding has been replaced, this does neither, and
// returns false.
pub fn save<E>(make_change: pure fn(edit Wedding) fails E) -> ignorable Bool fails E {
  is_saved = store.change_only(@own_wedding.id, make_change)
  if is_saved { close() }
  is_saved
}

// Nearly every portrait has the couple in it, so a new one starts with them.
pub fn add_portrait(block: BlockId) {
  names = store.wedding.couple().map(person => person.name)
  open(:portrait(PortraitDraft { block, names }))
}

// A dialog shows what was named, so it starts from the wedding and not from the planned day.
pub fn change_portrait(id: PortraitId, block: BlockId) {
  portrait = store.wedding.portrait(id) else return
  open(:portrait(portrait_edits.draft_of(portrait, block, store.wedding)))
}

pub fn paste_into(block: BlockId) { open(:paste(block)) }

pub fn add_block(kind: Kind) {
  open(:block(OpenedBlock { draft: block_edits.new_draft(kind, store.wedding) }))
}

pub fn change_block(id: BlockId) {
  block = store.wedding.block(id) else return
  open(:block(block_edits.as_opened(block, store.wedding)))
}

pub fn add_group() { open(:group(GroupDraft {})) }

pub fn change_group(id: PersonId, group: Group) {
  open(:group(group_edits.draft_of(id, group, store.wedding)))
}

pub fn change_wedding() { open(:wedding) }

pub fn start_wedding() { open(:new_wedding) }

// The browser keeps one wedding at a time, and Undo doesn't outlast a reload. So this has to be
// shown before any `switch_to` that could lose someone's work.
pub live switch_warning =
  "This takes the place of {store.wedding.title}. To keep that too, save it to a file first."

pub action ask_to_switch(other: Wedding) {
  queue if running

  // The sample can go without a question. It asks again if another tab changes the wedding
  // meanwhile.
  var given_up = sample.wedding()
  while not store.wedding.is_copy_of(given_up) and not store.wedding.is_copy_of(other) {
    given_up = store.wedding
    is_sure = await dialog.confirm(
      "Open {other.title}?",
      detail: @switch_warning,
      accept: "Replace",
      is_destructive: true,
    )

    if not is_sure { return }
  }

  if store.wedding.is_copy_of(other) { planning.end_delay() } else { _ = switch_to(other) }
}

// A file's own id isn't kept, since one wedding's file may have been copied to make another's.
pub fn switch_to(other: Wedding) -> Bool {
  (id, former) = (page.uuid(), copy store.wedding.title)
  if not store.change_only(@own_wedding.id, saved => saved = other.with_id(id)) { return false }
  toasts.show("{other.title} has replaced {former}. Undo brings it back.")
  planning.end_delay()
  true
}
