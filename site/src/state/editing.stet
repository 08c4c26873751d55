// The dialog that's open, if any.
import ../rules/block_edits { BlockDraft, Kind }
import ../rules/blocks { Block, BlockId, Portrait }
import ../rules/portrait_edits { PortraitDraft }
import ./store

pub type Editor = portrait(PortraitDraft) | block(BlockDraft) | wedding

pub var editor: Editor? = none

pub fn close() { @editor = none }

// Nearly every portrait has the couple in it, so a new one starts with them.
pub fn add_portrait(block: BlockId) {
  names = store.wedding.people.filter(person => person.role == :couple).map(person => person.name)
  @editor = :portrait(PortraitDraft { block, names })
}

pub fn change_portrait(portrait: Portrait, block: BlockId) {
  @editor = :portrait(portrait_edits.draft_of(portrait, block, store.wedding))
}

pub fn add_block(kind: Kind) { @editor = :block(block_edits.new_draft(kind, store.wedding)) }

pub fn change_block(block: Block) { @editor = :block(block_edits.draft_of(block, store.wedding)) }

pub fn change_wedding() { @editor = :wedding }
