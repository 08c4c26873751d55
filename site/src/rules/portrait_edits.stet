// Adds, changes and removes portraits. An edit keeps the wedding sound even if what it was meant
// for has been removed meanwhile, as it may be in another tab.
import unicode
import ./blocks { Block, BlockId, Portrait, PortraitId, PoseMinutes }
import ./people_edits
import ./wedding { Wedding }
import ./wording { names_of }

// A portrait as it's being typed. It has names and not ids, since they may be of new guests.
pub data PortraitDraft {
  id: PortraitId? = none,
  block: BlockId,
  title: Text = "",
  names: List<Text> = [],
  left_out: List<Text> = [],
  is_required: Bool = true,
  minutes: PoseMinutes = 2,
}

pub fn draft_of(portrait: Portrait, block: BlockId, wedding: Wedding) -> PortraitDraft {
  (names, left_out) = (names_of(portrait.people, wedding), names_of(portrait.left_out, wedding))
  (title, is_required, minutes) = (portrait.title, portrait.is_required, portrait.minutes)
  PortraitDraft { id: portrait.id, block, title, names, left_out, is_required, minutes }
}

// Whether the portrait that `opened` was drafted from is still as it was. Its id isn't enough,
// since another tab may have changed it.
pub fn is_unchanged(opened: PortraitDraft, wedding: Wedding) -> Bool {
  block = wedding.block(opened.block) else return false
  block.portraits().any(portrait => draft_of(portrait, block.id, wedding) == opened)
}

// The names that the wedding doesn't have yet. One that's only left out adds no guest.
pub data Strangers { new_guests: List<Text>, unknown: List<Text> }

pub fn strangers_in(drafts: [PortraitDraft], wedding: Wedding) -> Strangers {
  var trial = copy wedding
  _ = people_edits.find_or_add(edit trial, drafts.flat_map(draft => draft.names))
  known = trial.people.size
  _ = people_edits.find_or_add(edit trial, drafts.flat_map(draft => draft.left_out))
  names = trial.people.map(person => person.name)
  Strangers { new_guests: names[wedding.people.size..known], unknown: names[known..] }
}

// Replaces the portrait that was `opened` if that's unchanged, and otherwise adds one. It keeps its
// place in its block, and goes at the end of one that it's new to.
pub fn save(edit wedding: Wedding, draft: PortraitDraft, opened: PortraitDraft? = none) {
  // No portrait is changed or lost but one that's just as its dialog showed it.
  claim every position, block in old wedding.blocks {
    every portrait in block.portraits() {
      wedding.blocks.get(position)?.portraits().has(portrait) == true
        or opened == draft_of(portrait, block.id, old wedding)
    }
  }

  if wedding.block(draft.block)?.is_portraits() != true { return }

  id = if opened is some(before) and before.id is some(known) and is_unchanged(before, wedding) {
    known
  } else {
    PortraitId(wedding.new_id())
  }

  prove every block in wedding.blocks {
    every portrait in block.portraits() {
      portrait.id != id or opened == draft_of(portrait, block.id, old wedding)
    }
  }

  people = people_edits.find_or_add(edit wedding, draft.names)
  left_out = people_edits.find(draft.left_out, wedding)
  (title, is_required, minutes) = (unicode.trim(draft.title), draft.is_required, draft.minutes)
  portrait = Portrait { id, title, people, left_out, is_required, minutes }

  position = wedding.block(draft.block)?.portraits().find_where(other => other.id == id)
  remove(edit wedding, id)
  var block: Block = wedding.block(draft.block) else return
  if edit block.content is :portraits(list, _) { list.insert(position else list.size, portrait) }
  wedding.put_block(block)
}

// The new guests come first, so that a line can leave out one whom a later line brings.
pub fn add_all(edit wedding: Wedding, drafts: [PortraitDraft]) {
  _ = people_edits.find_or_add(edit wedding, drafts.flat_map(draft => draft.names))
  for draft in drafts { save(edit wedding, draft) }
}

pub fn remove(edit wedding: Wedding, id: PortraitId) {
  claim every block in wedding.blocks {
    every portrait in block.portraits() { portrait.id != id }
  }

  claim wedding.next_id == old wedding.next_id
  claim wedding.blocks.size == old wedding.blocks.size
  claim every position, block in old wedding.blocks {
    wedding.blocks[position].id == block.id and every portrait in block.portraits() {
      portrait.id == id or wedding.blocks[position].portraits().has(portrait)
    }
  }

  var block: Block =
    wedding.blocks.first_where(block => block.portraits().any(it => it.id == id)) else return
  if edit block.content is :portraits(list, _) { list.retain(portrait => portrait.id != id) }
  wedding.put_block(block)
}

pub fn set_required(edit wedding: Wedding, block: BlockId, id: PortraitId, is_required: Bool) {
  var changed: Block = wedding.block(block) else return
  if edit changed.content is :portraits(list, _) {
    if edit list.first_where(portrait => portrait.id == id) is some(found) {
      found.is_required = is_required
    }
  }

  wedding.put_block(changed)
}

pub fn set_keeps_order(edit wedding: Wedding, id: BlockId, keeps: Bool) {
  var block: Block = wedding.block(id) else return
  if edit block.content is :portraits(_, keeps_order) { keeps_order = keeps }
  wedding.put_block(block)
}

// Makes `order` the block's own. A portrait that it doesn't mention goes at the end.
pub fn reorder(edit wedding: Wedding, id: BlockId, order: [PortraitId]) {
  var block: Block = wedding.block(id) else return
  if edit block.content is :portraits(list, keeps_order) {
    keeps_order = true
    list.sort_by(portrait => order.find(portrait.id) else order.size)
  }

  wedding.put_block(block)
}
