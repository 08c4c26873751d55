// Adds, changes and removes blocks.
import unicode
import ./blocks { Block, BlockId, Content, Crew, Length }
import ./clock { Minute }
import ./people_edits
import ./travel { PlaceId }
import ./wedding { Wedding }
import ./wording { names_of }

pub table Kind | label: Str    | hint: Str {
  portraits    | "Portraits"   | "Posed groups, ordered and sized for you"
  coverage     | "Coverage"    | "Getting ready, drinks, dancing"
  event        | "Fixed event" | "Everyone is there, and it can’t move"
}

fn kind_of(block: Block) -> Kind {
  match block.content {
    :event(_) => :event
    :coverage(_, _) => :coverage
    :portraits(_, _) => :portraits
  }
}

// A block as it's being typed. `minutes` and `names` only count for the kinds that have them.
pub data BlockDraft {
  id: BlockId? = none,
  kind: Kind,
  title: Text = "",
  start: Minute,
  minutes: Length = 30,
  place: PlaceId,
  crew: Crew = :lead,
  needs_daylight: Bool = false,
  names: List<Text> = [],
}

// A new block begins where the first event ends, which is where most of the day's pictures go.
pub fn new_draft(kind: Kind, wedding: Wedding) -> BlockDraft {
  first = wedding.main_block()
    else return BlockDraft { kind, start: wedding.lead.from, place: wedding.places[0].id }
  start = min(first.start + (first.length() else 0), clock.last_minute)
  BlockDraft { kind, start, place: first.place, needs_daylight: kind == :portraits }
}

pub fn draft_of(block: Block, wedding: Wedding) -> BlockDraft {
  Block { id, title, start, place, crew, needs_daylight, content } = block
  draft = BlockDraft { id, kind: :portraits, title, start, place, crew, needs_daylight }
  match content {
    :event(minutes) => BlockDraft { ..draft, kind: :event, minutes }
    :coverage(minutes, people) => BlockDraft {
      ..draft,
      kind: :coverage,
      minutes,
      names: names_of(people, wedding),
    }
    :portraits(_, _) => draft
  }
}

// A block of portraits keeps those that it has. Nothing changes if the place has gone.
pub fn save(edit wedding: Wedding, draft: BlockDraft) {
  // Saving a block never loses a portrait.
  claim every position, block in old wedding.blocks {
    position < wedding.blocks.size and wedding.blocks[position].portraits() == block.portraits()
  }

  if not wedding.places.any(place => place.id == draft.place) { return }

  // If the block has gone, its id may mean something else by now.
  id = if draft.id is some(known) and wedding.block(known).map(kind_of) == draft.kind {
    known
  } else {
    BlockId(wedding.new_id())
  }

  content: Content = match draft.kind {
    :event => :event(draft.minutes)
    :coverage => :coverage(draft.minutes, people_edits.find_or_add(edit wedding, draft.names))
    :portraits => wedding.block(id)?.content else :portraits([], false)
  }

  typed = unicode.trim(draft.title)
  title = if typed.is_empty() { draft.kind.label } else { typed }
  (start, place, crew) = (draft.start, draft.place, draft.crew)
  needs_daylight = draft.needs_daylight
  wedding.put_block(Block { id, title, start, place, crew, needs_daylight, content })
}

pub fn remove(edit wedding: Wedding, id: BlockId) { wedding.remove_block(id) }
