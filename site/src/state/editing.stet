// Opens and closes the dialogs, and switches from one wedding to another.
import widgets/toasts
import ../rules/block_edits { BlockDraft, Kind }
import ../rules/blocks { Block, BlockId, Portrait }
import ../rules/portrait_edits { PortraitDraft }
import ../rules/wedding { Wedding }
import ./planning
import ./store

pub type Editor =
  | portrait(PortraitDraft)
  | block(BlockDraft)
  | paste(BlockId)
  | wedding
  | new_wedding

pub var editor: Editor? = none

pub fn close() { @editor = none }

// Nearly every portrait has the couple in it, so a new one starts with them.
pub fn add_portrait(block: BlockId) {
  names = store.wedding.people.filter(person => person.role == :couple).map(person => person.name)
  @editor = :portrait(PortraitDraft { block, names })
}

pub fn change_portrait(portrait: Portrait, block: BlockId) {
  @editor = :portrait(portrait_edits.draft_of(portrait, block, store.wedding))
}

pub fn paste_into(block: BlockId) { @editor = :paste(block) }

pub fn add_block(kind: Kind) { @editor = :block(block_edits.new_draft(kind, store.wedding)) }

pub fn change_block(block: Block) { @editor = :block(block_edits.draft_of(block, store.wedding)) }

pub fn change_wedding() { @editor = :wedding }

pub fn start_wedding() { @editor = :new_wedding }

// The browser keeps one wedding at a time.
pub fn switch_to(other: Wedding) {
  if other != store.wedding {
    toasts.show("{other.title} has replaced {store.wedding.title}. Undo brings it back.")
  }

  planning.end_delay()
  store.change(saved => saved = other)
}
