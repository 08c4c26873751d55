// A wedding with nothing in it but the outline of a day.
import ./blocks { Block, BlockId }
import ./travel { Place, PlaceId }
import ./wedding { Photographer, Wedding }

const venue = PlaceId(1)

// The photographers and the town are likely to be those of the wedding before.
pub fn wedding_after(previous: Wedding) -> Wedding {
  ceremony = Block {
    id: BlockId(2),
    title: "Ceremony",
    start: 14 * 60,
    place: venue,
    crew: :both,
    content: :event(45),
  }

  portraits = Block {
    id: BlockId(3),
    title: "Family portraits",
    start: 15 * 60,
    place: venue,
    needs_daylight: true,
    content: :portraits([], false),
  }

  Wedding(
    "",
    previous.date,
    previous.town,
    lead: Photographer { name: previous.lead.name, from: 12 * 60, until: 20 * 60 },
    second: Photographer { name: previous.second.name, from: 12 * 60, until: 20 * 60 },
    places: [Place { id: venue, name: "The venue" }],
    blocks: [
      ceremony,
      portraits,
      Block { ..ceremony, id: BlockId(4), title: "Dinner", start: 18 * 60, content: :event(90) },
    ],
    next_id: 5,
  )
}
