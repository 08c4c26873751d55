// Short ways to write blocks in tests. People, portraits and places are plain numbers here.
import ./blocks { Block, BlockId, Content, Crew, Length, PersonId, Portrait, PortraitId }
import ./clock { Minute }
import ./travel { PlaceId }

pub fn at(hour: Int, minute: Int = 0) -> Minute { hour * 60 + minute }

pub fn people(numbers: [Int]) -> List<PersonId> { numbers.map(number => PersonId(number)) }

pub fn required(id: Int, numbers: [Int]) -> Portrait {
  Portrait { id: PortraitId(id), people: people(numbers) }
}

pub fn optional(id: Int, numbers: [Int]) -> Portrait {
  Portrait { ..required(id, numbers), is_required: false }
}

pub fn event(minutes: Length) -> Content { :event(minutes) }

pub fn coverage(minutes: Length, numbers: [Int] = []) -> Content {
  :coverage(minutes, people(numbers))
}

pub fn portraits(list: [Portrait]) -> Content { :portraits(list.list(), true) }

pub fn block(
  id: Int,
  start: Minute,
  content: Content,
  crew: Crew = :lead,
  place: Int = 1,
) -> Block {
  Block { id: BlockId(id), title: "Block {id}", start, place: PlaceId(place), crew, content }
}
