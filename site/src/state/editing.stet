// Opens and closes the dialogs, and switches from one wedding to another.
import widgets/dialog
import widgets/toasts
import ../rules/block_edits { BlockDraft, Kind }
import ../rules/blocks { BlockId, PersonId, PortraitId }
import ../rules/group_edits { GroupDraft }
import ../rules/groups { Group }
import ../rules/portrait_edits { PortraitDraft }
import ../rules/sample
import ../rules/wedding { Wedding }
import ./planning
import ./store

pub type Editor =
  | portrait(PortraitDraft)
  | block(BlockDraft)
  | group(GroupDraft)
  | paste(BlockId)
  | wedding
  | new_wedding

pub var editor: Editor? = none

pub fn close() { @editor = none }

// Nearly every portrait has the couple in it, so a new one starts with them.
pub fn add_portrait(block: BlockId) {
  names = store.wedding.couple().map(person => person.name)
  @editor = :portrait(PortraitDraft { block, names })
}

// A dialog shows what was named, so it starts from the wedding and not from the planned day.
pub fn change_portrait(id: PortraitId, block: BlockId) {
  portrait = store.wedding.portrait(id) else return
  @editor = :portrait(portrait_edits.draft_of(portrait, block, store.wedding))
}

pub fn paste_into(block: BlockId) { @editor = :paste(block) }

pub fn add_block(kind: Kind) { @editor = :block(block_edits.new_draft(kind, store.wedding)) }

pub fn change_block(id: BlockId) {
  block = store.wedding.block(id) else return
  @editor = :block(block_edits.draft_of(block, store.wedding))
}

pub fn add_group() { @editor = :group(GroupDraft {}) }

pub fn change_group(id: PersonId, group: Group) {
  @editor = :group(group_edits.draft_of(id, group, store.wedding))
}

pub fn change_wedding() { @editor = :wedding }

pub fn start_wedding() { @editor = :new_wedding }

// The browser keeps one wedding at a time, and Undo doesn't outlast a reload. So this has to be
// shown before any `switch_to` that could lose someone's work.
pub live switch_warning =
  "This takes the place of {store.wedding.title}. To keep that too, save it to a file first."

pub action ask_to_switch(other: Wedding) {
  queue if running

  // The sample can go without a question. It asks again if another tab changes the wedding
  // meanwhile.
  var given_up = sample.wedding()
  while store.wedding != given_up and store.wedding != other {
    given_up = store.wedding
    is_sure = await dialog.confirm(
      "Open {other.title}?",
      detail: @switch_warning,
      accept: "Replace",
      is_destructive: true,
    )

    if not is_sure { return }
  }

  switch_to(other)
}

pub fn switch_to(other: Wedding) {
  if other != store.wedding {
    toasts.show("{other.title} has replaced {store.wedding.title}. Undo brings it back.")
  }

  planning.end_delay()
  store.change(saved => saved = other)
}
