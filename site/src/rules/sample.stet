// The wedding that a first visit shows.
import time
import ./blocks {
  Block, BlockId, Content, Crew, Person, PersonId, Portrait, PortraitId, PoseMinutes, Role,
}
import ./clock { Minute }
import ./people_edits
import ./travel { Place, PlaceId, Trip }
import ./wedding { Photographer, Wedding }

table Guest | label: Str    | role: Role {
  maya      | "Maya"        | :couple
  tom       | "Tom"         | :couple
  anjali    | "Anjali"      | :adult
  raj       | "Raj"         | :adult
  priya     | "Priya"       | :adult
  dev       | "Dev"         | :adult
  mina      | "Mina"        | :child
  nani      | "Nani"        | :elder
  helen     | "Helen"       | :adult
  george    | "George"      | :adult
  jack      | "Jack"        | :adult
  ollie     | "Ollie"       | :child
  joe       | "Grandpa Joe" | :elder
  zoe       | "Zoe"         | :adult
  marcus    | "Marcus"      | :adult
}

const hotel = PlaceId(21)
const church = PlaceId(22)
const barn = PlaceId(23)

fn Guest.id(self) -> PersonId { PersonId(Int(self) + 1) }

fn ids(guests: [Guest]) -> List<PersonId> { guests.map(guest => guest.id()) }

fn pm(hour: Int, minute: Int) -> Minute { (hour % 12 + 12) * 60 + minute }

fn portrait(id: Int, title: Str, guests: [Guest], minutes: PoseMinutes = 2) -> Portrait {
  Portrait { id: PortraitId(id), title, people: ids(guests), minutes }
}

fn optional(id: Int, title: Str, guests: [Guest], minutes: PoseMinutes = 2) -> Portrait {
  Portrait { ..portrait(id, title, guests, minutes), is_required: false }
}

// These are listed as a couple would send them, and not in a good order.
fn family_portraits() -> List<Portrait> {
  [
    portrait(41, "Maya’s parents", [:maya, :tom, :anjali, :raj]),
    portrait(42, "Tom’s parents", [:maya, :tom, :helen, :george]),
    portrait(43, "Both sets of parents", [:maya, :tom, :anjali, :raj, :helen, :george]),
    portrait(44, "Wedding party", [:maya, :tom, :priya, :zoe, :jack, :marcus]),
    portrait(45, "Maya’s family", [:maya, :tom, :anjali, :raj, :priya, :dev, :mina, :nani]),
    portrait(46, "Tom’s family", [:maya, :tom, :helen, :george, :jack, :ollie, :joe]),
    optional(47, "Bridesmaids", [:maya, :priya, :zoe]),
    optional(48, "Groomsmen", [:tom, :jack, :marcus]),
    portrait(49, "With Nani", [:maya, :tom, :nani]),
    portrait(50, "With Grandpa Joe", [:maya, :tom, :joe]),
    optional(51, "Brother and sister", [:maya, :tom, :priya, :jack]),
    optional(52, "Four generations", [:maya, :nani, :anjali, :priya, :mina]),
    optional(53, "Flower girl and page boy", [:maya, :tom, :mina, :ollie]),
    optional(54, "Tom with his parents", [:tom, :helen, :george]),
  ]
}

fn couple_portraits() -> List<Portrait> {
  [
    portrait(61, "Under the apple trees", [:maya, :tom], minutes: 8),
    optional(62, "On the footbridge", [:maya, :tom], minutes: 6),
    portrait(63, "Veil in the low sun", [:maya, :tom], minutes: 8),
    portrait(64, "Walking the meadow", [:maya, :tom], minutes: 6),
    optional(65, "Silhouette on the hill", [:maya, :tom], minutes: 5),
  ]
}

fn block(
  id: Int,
  title: Str,
  start: Minute,
  place: PlaceId,
  crew: Crew,
  content: Content,
) -> Block {
  Block { id: BlockId(id), title, start, place, crew, content }
}

fn outdoors(take block: Block) -> Block { Block { ..block, needs_daylight: true } }

fn blocks_of_the_day() -> List<Block> {
  [
    block(31, "Maya gets ready", pm(12, 30), hotel, :lead, :coverage(80, ids([
      :maya, :anjali, :priya, :zoe,
    ]))),
    block(32, "Tom gets ready", pm(1, 0), hotel, :second, :coverage(50, ids([
      :tom, :jack, :marcus,
    ]))),
    outdoors(block(33, "First look", pm(2, 10), hotel, :both, :coverage(30, ids([:maya, :tom])))),
    block(34, "Ceremony", pm(3, 30), church, :both, :event(45)),
    outdoors(
      block(35, "Family portraits", pm(4, 25), church, :lead, :portraits(family_portraits(), false))
    ),
    block(36, "Drinks reception", pm(4, 45), barn, :second, :coverage(60, [])),
    outdoors(
      block(37, "Golden hour", pm(5, 45), barn, :lead, :portraits(couple_portraits(), true))
    ),
    block(38, "Dinner", pm(7, 0), barn, :both, :event(75)),
    block(39, "First dance", pm(8, 25), barn, :lead, :coverage(35, ids([:maya, :tom]))),
  ]
}

pub fn wedding() -> Wedding {
  var sample = Wedding(
    "Maya & Tom",
    time.Date { year: 2027, month: 10, day: 9 },
    :bath,
    lead: Photographer { name: "Ines", from: pm(12, 30), until: pm(9, 15) },
    second: Photographer { name: "Sam", from: pm(1, 0), until: pm(8, 15) },
    places: [
      Place { id: hotel, name: "Priory Hotel" },
      Place { id: church, name: "St Mary’s" },
      Place { id: barn, name: "Orchard Barn" },
    ],
    blocks: blocks_of_the_day(),
    next_id: 100,
  )

  sample.travel.trips = [
    Trip { from: hotel, to: church, minutes: 15 },
    Trip { from: church, to: barn, minutes: 20 },
    Trip { from: hotel, to: barn, minutes: 25 },
  ]

  for guest in Guest.all {
    person = Person { id: guest.id(), name: guest.label, role: guest.role }
    people_edits.put(edit sample, person) catch _ { panic("they all have names of their own") }
  }

  sample
}
