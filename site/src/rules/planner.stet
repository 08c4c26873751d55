// Decides which optional portraits there's time for. The day is first laid out without any, and
// each is then let in if that costs nothing that's required.
import ./blocks { Block, PortraitId, has_distinct_ids }
import ./booking { Booking, Shot }
import ./layout { Day, is_true_to, keeps_turns, lay_out, tries_for }
import ./timetable { Timetable }

// The day as it would go with no optional portraits at all.
pub fn bare_day(day: Day) -> Timetable { lay_out(day, []) }

pub spec fn takes_by(timetable: Timetable, id: PortraitId, minute: Int) -> Bool {
  any booking in timetable.bookings {
    any shot in booking.shots { shot.portrait == id and shot.end <= minute }
  }
}

// Each block that's booked `there` is booked `here` too, and for no less time.
pub spec fn shortens_nothing(here: Timetable, there: Timetable) -> Bool {
  every before in there.bookings {
    any after in here.bookings {
      after.block.id == before.block.id and after.end - after.start >= before.end - before.start
    }
  }
}

// Each block is given its time, and fills it with its required portraits and the optional ones that
// are taken.
pub spec fn wastes_no_time(timetable: Timetable, day: Day) -> Bool {
  any admitted: List<PortraitId> {
    tries_for(timetable, day, admitted) and every id in admitted { timetable.takes(id) }
  }
}

// The optional portrait was tried beside none but those that are taken. Either they didn't all fit,
// or they cost the bare day something.
pub spec fn has_no_time_for(id: PortraitId, timetable: Timetable, day: Day) -> Bool {
  any admitted: List<PortraitId> {
    admitted.has(id)
      and (every other in admitted { other == id or timetable.takes(other) })
      and is_too_many(admitted, day)
  }
}

spec fn is_too_many(admitted: [PortraitId], day: Day) -> Bool {
  if lay_out(day, admitted) returns trial and bare_day(day) returns bare {
    admitted.any(id => not trial.takes(id)) or does_harm(trial, bare, day)
  }
}

// What an optional portrait may be refused for. It's written apart from `costs_nothing`, so that a
// slip there can't refuse them all unnoticed.
spec fn does_harm(trial: Timetable, bare: Timetable, day: Day) -> Bool {
  spoils_a_block = any before in bare.bookings {
    every after in trial.bookings {
      after.block.id != before.block.id or is_spoiled(after, before, day.sunset)
    }
  }

  moves_a_block_in_trouble = any block in day.blocks {
    has_lost_something(block, bare)
      and not has_no_time_at_all(block, bare)
      and trial.openings.get(block.id)?.from != bare.openings.get(block.id)?.from
  }

  spoils_a_block or moves_a_block_in_trouble
}

// The block is shorter, or one of its shots has gone or is further into the dark.
spec fn is_spoiled(after: Booking, before: Booking, sunset: Int) -> Bool {
  after.end - after.start < before.end - before.start or any was in before.shots {
    every shot in after.shots {
      shot.portrait != was.portrait
        or (before.block.needs_daylight and shot.end > sunset and shot.end > was.end)
    }
  }
}

spec fn has_lost_something(block: Block, timetable: Timetable) -> Bool {
  if block.content is :portraits(list, _) {
    any portrait in list { portrait.is_required and not timetable.takes(portrait.id) }
  } else {
    every booking in timetable.bookings { booking.block.id != block.id }
  }
}

// The block can't start until the minute that it has to end, or later.
spec fn has_no_time_at_all(block: Block, timetable: Timetable) -> Bool {
  timetable.openings.get(block.id) is some(opening) and opening.from >= opening.until
}

pub fn plan(day: Day) -> Timetable {
  claim is_true_to(result, day) and keeps_turns(result.bookings, day.blocks)

  // What there's time for is taken.
  claim if has_distinct_ids(day.blocks) { wastes_no_time(result, day) }
  claim every block in day.blocks {
    every portrait in block.portraits() {
      portrait.is_required or result.takes(portrait.id) or has_no_time_for(portrait.id, result, day)
    }
  }

  // Once the order is settled, optional portraits never cost a required one its place, or its
  // daylight. promises.stet carries this over to the wedding as it was entered.
  spec without = bare_day(day)
  claim bare_day(day) returns _
  claim every id: PortraitId {
    if without.takes(id) { result.takes(id) }
  }

  claim every booking in without.bookings {
    every shot in booking.shots {
      if shot.portrait is some(id) and booking.block.needs_daylight and shot.end <= day.sunset {
        takes_by(result, id, day.sunset)
      }
    }
  }

  claim shortens_nothing(result, without)

  // A day that has no optional portraits is just its bare day.
  claim if day.blocks.all(block => block.portraits().all(portrait => portrait.is_required)) {
    identical(result, without)
  }

  bare = bare_day(day)
  var best = bare, admitted = List<PortraitId>()
  offered = optional_portraits(day)
  for done, id in offered {
    invariant every other in admitted { best.takes(other) }
    invariant every earlier in offered[..done] {
      admitted.has(earlier) or any tried: List<PortraitId> {
        tried.has(earlier)
          and (every other in tried { other == earlier or admitted.has(other) })
          and is_too_many(tried, day)
      }
    }

    admitted.push(id)
    trial = lay_out(day, admitted)
    if admitted.all(other => trial.takes(other)) and costs_nothing(trial, bare, day) {
      best = trial
    } else {
      prove is_too_many(admitted, day)
      admitted.pop()
    }
  }

  best
}

// The earlier ones are offered a place first, so it's the last of the day that go.
fn optional_portraits(day: Day) -> List<PortraitId> {
  claim every block in day.blocks {
    every portrait in block.portraits() { portrait.is_required or result.has(portrait.id) }
  }

  claim if day.blocks.all(block => block.portraits().all(portrait => portrait.is_required)) {
    result.is_empty()
  }

  portraits = day.blocks.sorted_by(block => block.start).flat_map(block => block.portraits().list())
  portraits.filter(portrait => not portrait.is_required).map(portrait => portrait.id)
}

fn costs_nothing(trial: Timetable, bare: Timetable, day: Day) -> Bool {
  claim result == not does_harm(trial, bare, day)

  bare.bookings.all(before => trial.bookings.any(after => is_no_worse(after, before, day.sunset)))
    and not day.blocks.any(
      block => is_short_of_time(block, bare) and is_held_up(block, trial, bare)
    )
}

// The block is no shorter, and has every shot that it had. If it needs daylight, no shot is any
// further past sunset.
fn is_no_worse(after: Booking, before: Booking, sunset: Int) -> Bool {
  after.block.id == before.block.id
    and after.end - after.start >= before.end - before.start
    and before.shots.all(
      shot => after.shots.any(kept => is_as_good(kept, shot, before.block, sunset))
    )
}

fn is_as_good(after: Shot, before: Shot, block: Block, sunset: Int) -> Bool {
  after.portrait == before.portrait
    and (not block.needs_daylight or after.end <= max(sunset, before.end))
}

// Once a block has lost something, the last few minutes before it aren't given to an optional
// portrait, even if they're too few to help. On the day, they may be just enough. A block that has
// no time at all has no such minutes to keep.
fn is_short_of_time(block: Block, timetable: Timetable) -> Bool {
  if timetable.openings.get(block.id) is some(open) and open.until <= open.from { return false }
  if not block.is_portraits() { return timetable.booking_for(block.id) is none }
  block.portraits().any(portrait => portrait.is_required and not timetable.takes(portrait.id))
}

fn is_held_up(block: Block, trial: Timetable, bare: Timetable) -> Bool {
  trial.openings.get(block.id)?.from != bare.openings.get(block.id)?.from
}
