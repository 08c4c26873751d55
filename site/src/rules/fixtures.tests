// Short ways to write blocks in tests. People, portraits and places are plain numbers here.
import ./blocks { Block, BlockId, Content, Crew, Length, PersonId, Portrait, PortraitId }
import ./clock { Minute }
import ./layout { Day, Delay }
import ./timetable { Hours }
import ./travel { PlaceId, Travel }

pub fn at(hour: Int, minute: Int = 0) -> Minute { hour * 60 + minute }

pub fn people(numbers: [Int]) -> List<PersonId> { numbers.map(number => PersonId(number)) }

pub fn required(id: Int, numbers: [Int]) -> Portrait {
  Portrait { id: PortraitId(id), people: people(numbers) }
}

pub fn optional(id: Int, numbers: [Int]) -> Portrait {
  Portrait { ..required(id, numbers), is_required: false }
}

pub fn event(minutes: Length) -> Content { :event(minutes) }

pub fn coverage(minutes: Length, numbers: [Int] = []) -> Content {
  :coverage(minutes, people(numbers))
}

pub fn portraits(list: [Portrait]) -> Content { :portraits(list.list(), true) }

pub fn block(
  id: Int,
  start: Minute,
  content: Content,
  crew: Crew = :lead,
  place: Int = 1,
) -> Block {
  Block { id: BlockId(id), title: "Block {id}", start, place: PlaceId(place), crew, content }
}

// Both photographers are booked from noon to ten, and the sun sets at seven. Places 1 and 2 are 20
// minutes apart.
pub fn day_of(blocks: [Block]) -> Day {
  var travel = Travel {}
  travel.set(PlaceId(1), PlaceId(2), 20)
  hours = Hours { from: at(12), until: at(22) }
  Day { blocks: blocks.list(), travel, lead: hours, second: hours, sunset: at(19) }
}

pub fn delayed(day: Day, id: Int, minutes: Size) -> Day {
  Day { ..day, delay: Delay { block: BlockId(id), minutes } }
}
