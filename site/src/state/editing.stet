// The dialog that's open, if any.
import ../rules/blocks { BlockId, Portrait }
import ../rules/edits { PortraitDraft }
import ./store

pub type Editor = portrait(PortraitDraft)

pub var editor: Editor? = none

pub fn close() { @editor = none }

// Nearly every portrait has the couple in it, so a new one starts with them.
pub fn add_portrait(block: BlockId) {
  names = store.wedding.people.filter(person => person.role == :couple).map(person => person.name)
  @editor = :portrait(PortraitDraft { block, names })
}

pub fn change_portrait(portrait: Portrait, block: BlockId) {
  @editor = :portrait(edits.draft_of_portrait(portrait, block, store.wedding))
}
