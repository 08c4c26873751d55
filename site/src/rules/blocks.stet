// The blocks that a photographer lays along the day, and the portraits that go in them.
import ./clock { Minute }
import ./travel { PlaceId }

// A group has one of these too, since it can be named wherever a guest can.
pub type PersonId = distinct Int
pub type PortraitId = distinct Int
pub type BlockId = distinct Int

pub table Role | label: Str   | should_leave_early: Bool {
  couple       | "The couple" | false
  adult        | "Adult"      | false
  child        | "Child"      | true
  elder        | "Elderly"    | true
}

pub const longest_head_start = 30
pub const head_start_step = 5

// How many minutes sooner a guest who's always late is called.
pub type HeadStart = Int
  where 0 <= it <= longest_head_start and it % head_start_step == 0,
    "A head start is from 0 to 30 minutes, in steps of five."

pub data Person { key id: PersonId, name: Text, role: Role = :adult, head_start: HeadStart = 0 }

pub type Shooter = lead | second
pub type Crew = lead | second | both

pub table Crew.includes(self, shooter: Shooter) -> Bool {
  :both   | _       => true
  :lead   | :lead   => true
  :second | :second => true
  _       | _       => false
}

claim every crew: Crew {
  crew.includes(:lead) == (crew != :second) and crew.includes(:second) == (crew != :lead)
}

pub type PoseMinutes = Int where 1 <= it <= 60, "A portrait takes from 1 to 60 minutes."

// `minutes` is the time at the camera. Getting people in and out of the frame comes on top of that.
// As it's entered, `people` and `left_out` are what the photographer named. In a day that's being
// planned, `people` has just the guests that those come to.
pub data Portrait {
  key id: PortraitId,
  title: Text = "",
  people: List<PersonId>,
  left_out: List<PersonId> = [],
  is_required: Bool = true,
  minutes: PoseMinutes = 2,
}

pub const shortest_block = 10
pub const longest_block = 12 * 60

pub type Length = Int
  where shortest_block <= it <= longest_block, "A block lasts from 10 to 720 minutes."

pub type Content =
  // The ceremony or the dinner, which everyone attends and nothing can move.
  | event(minutes: Length)
  // Time spent following the day, which is cut short if something else can't wait.
  | coverage(minutes: Length, people: List<PersonId>)
  // Posed pictures, which take as long as they take. The page orders them unless `keeps_order`.
  | portraits(list: List<Portrait>, keeps_order: Bool)

// `start` is when the photographer wants it to begin. Only an event is sure to begin then.
pub data Block {
  key id: BlockId,
  title: Text,
  start: Minute,
  place: PlaceId,
  crew: Crew = :lead,
  needs_daylight: Bool = false,
  content: Content,
}

pub fn Block.is_event(self) -> Bool { @content is :event(_) }

pub fn Block.is_portraits(self) -> Bool { @content is :portraits(_, _) }

pub fn Block.portraits(self) -> [Portrait] {
  if @content is :portraits(list, _) { list } else { [] }
}

// Most of the rules' claims call these too, so they'd go on holding if one of these were wrong.
pub proof fn kinds_are_told_apart(block: Block) {
  claim match block.content {
    :event(_) => block.is_event() and not block.is_portraits() and block.portraits().is_empty()
    :coverage(_, _) =>
      not block.is_event() and not block.is_portraits() and block.portraits().is_empty()
    :portraits(list, _) =>
      not block.is_event() and block.is_portraits() and block.portraits() == list
  }
}

pub fn Block.without_optional(self) -> Block {
  :portraits(list, keeps_order) = @content else return self
  Block { ..self, content: :portraits(list.filter(portrait => portrait.is_required), keeps_order) }
}

// The length that it was given, or none if it's sized by its portraits.
pub fn Block.length(self) -> Length? {
  match @content {
    :event(minutes) | :coverage(minutes, _) => minutes
    :portraits(_, _) => none
  }
}

// The people who are asked for by name, some of them more than once.
pub fn Block.named_people(self) -> List<PersonId> {
  claim every person in result { @needs(person) }

  match @content {
    :event(_) => []
    :coverage(_, people) => people
    :portraits(list, _) => list.flat_map(portrait => portrait.people)
  }
}

// Everyone is at an event. Any other block has just the people who are named in it.
pub fn Block.needs(self, person: PersonId) -> Bool {
  claim result
    == (@content is :event(_)
      or (@content is :coverage(_, named) and named.has(person))
      or (@content is :portraits(list, _) and any portrait in list { portrait.people.has(person) }))

  match @content {
    :event(_) => true
    :coverage(_, people) => people.has(person)
    :portraits(list, _) => list.any(portrait => portrait.people.has(person))
  }
}

pub spec fn have_someone_in_common(a: Block, b: Block) -> Bool {
  (any shooter: Shooter { a.crew.includes(shooter) and b.crew.includes(shooter) })
    or any person: PersonId { a.needs(person) and b.needs(person) }
}

// Whether some guest or photographer is in both blocks. Two events always share their guests.
pub fn Block.shares_anyone(self, other: Block) -> Bool {
  claim result == have_someone_in_common(self, other)

  if @crew == :both or other.crew == :both or @crew == other.crew { return true }
  if @is_event() {
    return other.is_event() or not other.named_people().is_empty()
  }

  @named_people().any(person => other.needs(person))
}

// Whether no two of the blocks share an id, and nor do any two of their portraits.
pub spec fn has_distinct_ids(blocks: [Block]) -> Bool {
  every i, a in blocks {
    are_distinct(a.portraits()) and every j, b in blocks { i == j or have_no_id_in_common(a, b) }
  }
}

pub spec fn are_distinct(portraits: [Portrait]) -> Bool {
  every later in 0..portraits.size {
    every earlier in 0..later { portraits[earlier].id != portraits[later].id }
  }
}

pub spec fn have_no_id_in_common(a: Block, b: Block) -> Bool {
  a.id != b.id and every first in a.portraits() {
    every second in b.portraits() { first.id != second.id }
  }
}

pub spec fn lists_before(portraits: [Portrait], first: PortraitId?, second: PortraitId?) -> Bool {
  any later in 0..portraits.size {
    any earlier in 0..later {
      portraits[earlier].id == first and portraits[later].id == second
    }
  }
}

// Blocks take their turns by the times that they were put at, and in a tie, as they were added.
pub spec fn has_turn_before(blocks: [Block], first: BlockId, second: BlockId) -> Bool {
  any i, a in blocks {
    any j, b in blocks {
      a.id == first and b.id == second and (a.start < b.start or (a.start == b.start and i < j))
    }
  }
}
