// Adds, changes and removes portraits. An edit keeps the wedding sound even if what it was meant
// for has been removed meanwhile, as it may be in another tab.
import unicode
import ./blocks { Block, BlockId, Portrait, PortraitId, PoseMinutes }
import ./people_edits
import ./wedding { Wedding }
import ./wording { names_of }

// A portrait as it's being typed. It has names and not ids, since they may be of new guests.
pub data PortraitDraft {
  id: PortraitId? = none,
  block: BlockId,
  title: Text = "",
  names: List<Text> = [],
  is_required: Bool = true,
  minutes: PoseMinutes = 2,
}

pub fn draft_of(portrait: Portrait, block: BlockId, wedding: Wedding) -> PortraitDraft {
  names = names_of(portrait.people, wedding)
  (title, is_required) = (portrait.title, portrait.is_required)
  PortraitDraft { id: portrait.id, block, title, names, is_required, minutes: portrait.minutes }
}

// A portrait keeps its place in its block, and goes at the end of one that it's new to.
pub fn save(edit wedding: Wedding, draft: PortraitDraft) {
  if wedding.block(draft.block)?.is_portraits() != true { return }

  // If the portrait has gone, its id may mean something else by now.
  id = if draft.id is some(known) and wedding.portrait(known) is not none {
    known
  } else {
    PortraitId(wedding.new_id())
  }

  people = people_edits.find_or_add(edit wedding, draft.names)
  title = unicode.trim(draft.title)
  portrait = Portrait { id, title, people, is_required: draft.is_required, minutes: draft.minutes }

  position = wedding.block(draft.block)?.portraits().find_where(other => other.id == id)
  remove(edit wedding, id)
  var block: Block = wedding.block(draft.block) else return
  if edit block.content is :portraits(list, _) { list.insert(position else list.size, portrait) }
  wedding.put_block(block)
}

pub fn remove(edit wedding: Wedding, id: PortraitId) {
  claim every block in wedding.blocks {
    every portrait in block.portraits() { portrait.id != id }
  }

  claim wedding.next_id == old wedding.next_id

  var block: Block =
    wedding.blocks.first_where(block => block.portraits().any(it => it.id == id)) else return
  if edit block.content is :portraits(list, _) { list.retain(portrait => portrait.id != id) }
  wedding.put_block(block)
}

pub fn set_required(edit wedding: Wedding, block: BlockId, id: PortraitId, is_required: Bool) {
  var changed: Block = wedding.block(block) else return
  if edit changed.content is :portraits(list, _) {
    if edit list.first_where(portrait => portrait.id == id) is some(found) {
      found.is_required = is_required
    }
  }

  wedding.put_block(changed)
}

pub fn set_keeps_order(edit wedding: Wedding, id: BlockId, keeps: Bool) {
  var block: Block = wedding.block(id) else return
  if edit block.content is :portraits(_, keeps_order) { keeps_order = keeps }
  wedding.put_block(block)
}

// Makes `order` the block's own. A portrait that it doesn't mention goes at the end.
pub fn reorder(edit wedding: Wedding, id: BlockId, order: [PortraitId]) {
  var block: Block = wedding.block(id) else return
  if edit block.content is :portraits(list, keeps_order) {
    keeps_order = true
    list.sort_by(portrait => order.find(portrait.id) else order.size)
  }

  wedding.put_block(block)
}
