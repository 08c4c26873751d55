// Decides which optional portraits there's time for. The day is first laid out without any, and
// each is then let in if that costs nothing that's required.
import ./blocks { Block, PortraitId }
import ./booking { Booking, Shot }
import ./layout { Day, is_true_to, keeps_turns, lay_out }
import ./timetable { Timetable }

// The day as it would go with no optional portraits at all.
pub fn bare_day(day: Day) -> Timetable { lay_out(day, []) }

pub spec fn takes_by(timetable: Timetable, id: PortraitId, minute: Int) -> Bool {
  any booking in timetable.bookings {
    any shot in booking.shots { shot.portrait == id and shot.end <= minute }
  }
}

pub fn plan(day: Day) -> Timetable {
  claim is_true_to(result, day) and keeps_turns(result.bookings, day.blocks)

  // Once the order is settled, optional portraits never cost a required one its place, or its
  // daylight. promises.stet carries this over to the wedding as it was entered.
  spec without = bare_day(day)
  claim bare_day(day) returns _
  claim every id: PortraitId {
    if without.takes(id) { result.takes(id) }
  }

  claim every booking in without.bookings {
    every shot in booking.shots {
      if shot.portrait is some(id) and booking.block.needs_daylight and shot.end <= day.sunset {
        takes_by(result, id, day.sunset)
      }
    }
  }

  // A day that has no optional portraits is just its bare day.
  claim if day.blocks.all(block => block.portraits().all(portrait => portrait.is_required)) {
    identical(result, without)
  }

  bare = bare_day(day)
  var best = bare, admitted = List<PortraitId>()
  for id in optional_portraits(day) {
    admitted.push(id)
    trial = lay_out(day, admitted)
    if admitted.all(other => trial.takes(other)) and costs_nothing(trial, bare, day) {
      best = trial
    } else {
      admitted.pop()
    }
  }

  best
}

// The earlier ones are offered a place first, so it's the last of the day that go.
fn optional_portraits(day: Day) -> List<PortraitId> {
  portraits = day.blocks.sorted_by(block => block.start).flat_map(block => block.portraits().list())
  portraits.filter(portrait => not portrait.is_required).map(portrait => portrait.id)
}

fn costs_nothing(trial: Timetable, bare: Timetable, day: Day) -> Bool {
  bare.bookings.all(before => trial.bookings.any(after => is_no_worse(after, before, day.sunset)))
    and not day.blocks.any(
      block => is_short_of_time(block, bare) and is_held_up(block, trial, bare)
    )
}

// The block is no shorter, and has every shot that it had. If it needs daylight, no shot is any
// further past sunset.
fn is_no_worse(after: Booking, before: Booking, sunset: Int) -> Bool {
  after.block.id == before.block.id
    and after.end - after.start >= before.end - before.start
    and before.shots.all(
      shot => after.shots.any(kept => is_as_good(kept, shot, before.block, sunset))
    )
}

fn is_as_good(after: Shot, before: Shot, block: Block, sunset: Int) -> Bool {
  after.portrait == before.portrait
    and (not block.needs_daylight or after.end <= max(sunset, before.end))
}

// Once a block has lost something, the last few minutes before it aren't given to an optional
// portrait, even if they're too few to help. On the day, they may be just enough.
fn is_short_of_time(block: Block, timetable: Timetable) -> Bool {
  if not block.is_portraits() { return timetable.booking_for(block.id) is none }
  block.portraits().any(portrait => portrait.is_required and not timetable.takes(portrait.id))
}

fn is_held_up(block: Block, trial: Timetable, bare: Timetable) -> Bool {
  trial.openings.get(block.id)?.from != bare.openings.get(block.id)?.from
}
