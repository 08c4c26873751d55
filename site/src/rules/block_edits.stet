// Adds, changes and removes blocks.
import unicode
import ./blocks { Block, BlockId, Content, Crew, Length, Portrait }
import ./clock { Minute }
import ./people_edits
import ./travel { PlaceId }
import ./wedding { Wedding }
import ./wording { names_of }

pub table Kind | label: Str    | hint: Str {
  portraits    | "Portraits"   | "Posed groups, ordered and sized for you"
  coverage     | "Coverage"    | "Getting ready, drinks, dancing"
  event        | "Fixed event" | "Everyone is there, and it can’t move"
}

// A block as it's being typed. `minutes` and `names` only count for the kinds that have them.
pub data BlockDraft {
  id: BlockId? = none,
  kind: Kind,
  title: Text = "",
  start: Minute,
  minutes: Length = 30,
  place: PlaceId,
  crew: Crew = :lead,
  needs_daylight: Bool = false,
  names: List<Text> = [],
}

// A new block begins where the first event ends, which is where most of the day's pictures go.
pub fn new_draft(kind: Kind, wedding: Wedding) -> BlockDraft {
  first = wedding.main_block()
    else return BlockDraft { kind, start: wedding.lead.from, place: wedding.places[0].id }
  start = min(first.start + (first.length() else 0), clock.last_minute)
  BlockDraft { kind, start, place: first.place, needs_daylight: kind == :portraits }
}

pub fn draft_of(block: Block, wedding: Wedding) -> BlockDraft {
  Block { id, title, start, place, crew, needs_daylight, content } = block
  draft = BlockDraft { id, kind: :portraits, title, start, place, crew, needs_daylight }
  match content {
    :event(minutes) => BlockDraft { ..draft, kind: :event, minutes }
    :coverage(minutes, people) => BlockDraft {
      ..draft,
      kind: :coverage,
      minutes,
      names: names_of(people, wedding),
    }
    :portraits(_, _) => draft
  }
}

// Whether the block that `opened` was drafted from is still as it was. Its id isn't enough, since
// another tab may have changed it.
pub fn is_unchanged(opened: BlockDraft, wedding: Wedding) -> Bool {
  block = wedding.block(opened.id else return false) else return false
  draft_of(block, wedding) == opened
}

// Replaces the block that was `opened` if that's unchanged, and otherwise adds one. A block of
// portraits keeps those that it has. Nothing changes if the place has gone.
pub fn save(edit wedding: Wedding, draft: BlockDraft, opened: BlockDraft) {
  // Saving a block never loses a portrait.
  claim every position, block in old wedding.blocks {
    position < wedding.blocks.size and wedding.blocks[position].portraits() == block.portraits()
  }

  // Nor does it change any block but one that's just as its dialog showed it.
  claim every position, block in old wedding.blocks {
    wedding.blocks[position] == block or draft_of(block, old wedding) == opened
  }

  if not wedding.places.any(place => place.id == draft.place) { return }

  id = if opened.id is some(known) and opened.kind == draft.kind and is_unchanged(opened, wedding) {
    known
  } else {
    BlockId(wedding.new_id())
  }

  content: Content = match draft.kind {
    :event => :event(draft.minutes)
    :coverage => :coverage(draft.minutes, people_edits.find_or_add(edit wedding, draft.names))
    :portraits => wedding.block(id)?.content else :portraits([], false)
  }

  typed = unicode.trim(draft.title)
  title = if typed.is_empty() { draft.kind.label } else { typed }
  (start, place, crew) = (draft.start, draft.place, draft.crew)
  needs_daylight = draft.needs_daylight
  wedding.put_block(Block { id, title, start, place, crew, needs_daylight, content })
}

// A block as it was when its dialog opened. The dialog doesn't show the `portraits`, but removing
// the block would take them along.
pub data OpenedBlock { draft: BlockDraft, portraits: List<Portrait> = [] }

pub fn as_opened(block: Block, wedding: Wedding) -> OpenedBlock {
  OpenedBlock { draft: draft_of(block, wedding), portraits: block.portraits() }
}

// Whether the block is still as it was `opened`, portraits and all.
pub fn can_remove(opened: OpenedBlock, wedding: Wedding) -> Bool {
  block = wedding.block(opened.draft.id else return false) else return false
  as_opened(block, wedding) == opened
}

pub data Outdated {}

pub fn remove(edit wedding: Wedding, opened: OpenedBlock) {
  // No block is lost but one that's just as it was when its dialog opened, portraits and all.
  claim every block in old wedding.blocks {
    wedding.blocks.has(block)
      or (draft_of(block, old wedding) == opened.draft and block.portraits() == opened.portraits)
  }

  id = opened.draft.id else fail Outdated {}
  if not can_remove(opened, wedding) { fail Outdated {} }
  wedding.remove_block(id)
}
