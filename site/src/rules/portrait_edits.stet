// Adds, changes and removes portraits. An edit keeps the wedding sound even if what it was meant
// for has been removed meanwhile, as it may be in another tab.
import unicode
import ./blocks { BlockId, Portrait, PortraitId, PoseMinutes }
import ./people_edits
import ./wedding { Wedding }
import ./wording { names_of }

// A portrait as it's being typed. It has names and not ids, since they may be of new guests.
pub data PortraitDraft {
  id: PortraitId? = none,
  block: BlockId,
  title: Text = "",
  names: List<Text> = [],
  is_required: Bool = true,
  minutes: PoseMinutes = 2,
}

pub fn draft_of(portrait: Portrait, block: BlockId, wedding: Wedding) -> PortraitDraft {
  names = names_of(portrait.people, wedding)
  (title, is_required) = (portrait.title, portrait.is_required)
  PortraitDraft { id: portrait.id, block, title, names, is_required, minutes: portrait.minutes }
}

fn portraits_in(wedding: Wedding, block: BlockId) -> edit List<Portrait>? {
  edit found = try wedding.block(block)
  if edit found.content is :portraits(list, _) { list } else { none }
}

// A portrait keeps its place in its block, and goes at the end of one that it's new to.
pub fn save(edit wedding: Wedding, draft: PortraitDraft) {
  if portraits_in(wedding, draft.block) is none { return }

  // If the portrait has gone, its id may mean something else by now.
  id = if draft.id is some(known) and wedding.portrait(known) is not none {
    known
  } else {
    PortraitId(wedding.new_id())
  }

  people = people_edits.find_or_add(edit wedding, draft.names)
  title = unicode.trim(draft.title)
  portrait = Portrait { id, title, people, is_required: draft.is_required, minutes: draft.minutes }

  position = portraits_in(wedding, draft.block)?.find_where(other => other.id == id)
  remove(edit wedding, id)
  edit list = portraits_in(edit wedding, draft.block) else return
  list.insert(position else list.size, portrait)
}

pub fn remove(edit wedding: Wedding, id: PortraitId) {
  for edit block in wedding.blocks {
    if edit block.content is :portraits(list, _) { list.retain(portrait => portrait.id != id) }
  }
}

pub fn set_required(edit wedding: Wedding, block: BlockId, id: PortraitId, is_required: Bool) {
  edit list = portraits_in(edit wedding, block) else return
  if edit list.first_where(portrait => portrait.id == id) is some(found) {
    found.is_required = is_required
  }
}

pub fn set_keeps_order(edit wedding: Wedding, id: BlockId, keeps: Bool) {
  edit block = wedding.block(id) else return
  if edit block.content is :portraits(_, keeps_order) { keeps_order = keeps }
}

// Makes `order` the block's own. A portrait that it doesn't mention goes at the end.
pub fn reorder(edit wedding: Wedding, block: BlockId, order: [PortraitId]) {
  set_keeps_order(edit wedding, block, true)
  edit list = portraits_in(edit wedding, block) else return
  list.sort_by(portrait => order.find(portrait.id) else order.size)
}
