// Fits one block into the time that there is for it.
import ./blocks { Block, PersonId, Portrait, PortraitId, lists_before, shortest_block }

// A block opens with this many minutes for rounding people up, before any picture is taken.
pub const gathering = 5

// This many people can step in or out of the frame in a minute.
const moves_a_minute = 4

// How many people step in or out between two portraits.
pub fn moves_between(before: [PersonId], after: [PersonId]) -> Int {
  before.count(person => not after.has(person)) + after.count(person => not before.has(person))
}

// A stretch of time in which named people are photographed. A coverage block is one long shot,
// which has no `portrait`.
pub data Shot {
  portrait: PortraitId?,
  people: List<PersonId>,
  is_required: Bool,
  start: Int,
  end: Int,
}

// A picture that ends right at sunset has kept its daylight.
pub fn Shot.is_dark(self, block: Block, sunset: Int) -> Bool {
  block.needs_daylight and @end > sunset
}

pub fn has_portrait(shots: [Shot], id: PortraitId) -> Bool {
  shots.any(shot => shot.portrait == id)
}

spec fn are_in_turn(shots: [Shot], from: Int, until: Int) -> Bool {
  (every shot in shots { from <= shot.start < shot.end <= until })
    and every later in 0..shots.size {
      every earlier in 0..later { shots[earlier].end <= shots[later].start }
    }
}

pub spec fn follow_list(shots: [Shot], portraits: [Portrait]) -> Bool {
  every later in 0..shots.size {
    every earlier in 0..later {
      lists_before(portraits, shots[earlier].portrait, shots[later].portrait)
    }
  }
}

pub spec fn is_shot_of(shot: Shot, portrait: Portrait) -> Bool {
  shot.portrait == portrait.id
    and shot.people == portrait.people
    and shot.is_required == portrait.is_required
}

// A block with the times that it really gets.
pub type Booking {
  pub readonly block: Block,
  pub readonly start: Int,
  pub readonly end: Int,
  pub readonly shots: List<Shot>,
}
  claim @start < @end
  // The shots come one at a time, inside the booking and after the gathering.
  claim are_in_turn(@shots, @start + gathering, @end)
  claim follow_list(@shots, @block.portraits())
  // Nobody is photographed whom the block doesn't hold.
  claim every shot in @shots {
    every person in shot.people { @block.needs(person) }
  }
  // Each shot has just the people who were asked for.
  claim every shot in @shots {
    if @block.content is :coverage(_, people) {
      shot.people == people and shot.portrait is none
    } else {
      any portrait in @block.portraits() { is_shot_of(shot, portrait) }
    }
  }
  claim if @block.content is :coverage(_, _) { @shots.size == 1 }
  // No optional portrait is taken in a block that leaves out a required one.
  claim every portrait in @block.portraits() {
    if portrait.is_required and not has_portrait(@shots, portrait.id) {
      every shot in @shots { shot.is_required }
    }
  }

// A portrait takes its minutes at the camera, and one for each four people, or fewer, who step in
// or out.
spec fn minutes_for(portrait: Portrait, in_frame: [PersonId]) -> Int {
  leaving = in_frame.count(person => not portrait.people.has(person))
  arriving = portrait.people.count(person => not in_frame.has(person))
  portrait.minutes + (leaving + arriving + 3) / 4
}

spec fn minutes_for_all(portraits: [Portrait]) -> Int {
  last = portraits.last() else return 0
  earlier = portraits[..portraits.size - 1]
  minutes_for_all(earlier)
    + minutes_for(last, if earlier.last() is some(before) { before.people } else { [] })
}

// Each shot begins as soon as the last one ends, and takes no longer than it should.
spec fn are_back_to_back(shots: [Shot], portraits: [Portrait], from: Int) -> Bool {
  every turn, shot in shots {
    shot.start == (if turn == 0 { from } else { shots[turn - 1].end })
      and any portrait in portraits {
        is_shot_of(shot, portrait)
          and shot.end - shot.start
            == minutes_for(portrait, if turn == 0 { [] } else { shots[turn - 1].people })
      }
  }
}

// The portrait at this position would end too late, if it came first or after one of the shots that
// are listed before it.
spec fn would_overrun(
  portraits: [Portrait],
  position: Int,
  shots: [Shot],
  from: Int,
  until: Int,
) -> Bool {
  portrait = portraits.get(position) else return false
  from + minutes_for(portrait, []) > until or any shot in shots {
    shot.end + minutes_for(portrait, shot.people) > until
      and any earlier in 0..position { portraits[earlier].id == shot.portrait }
  }
}

spec fn skip_only_overruns(shots: [Shot], portraits: [Portrait], from: Int, until: Int) -> Bool {
  every position, portrait in portraits {
    not portrait.is_required
      or has_portrait(shots, portrait.id)
      or would_overrun(portraits, position, shots, from, until)
  }
}

spec fn are_all_taken_if_they_fit(
  shots: [Shot],
  portraits: [Portrait],
  from: Int,
  until: Int,
) -> Bool {
  from + minutes_for_all(portraits) > until
    or every portrait in portraits { has_portrait(shots, portrait.id) }
}

spec fn waste_no_time(shots: [Shot], portraits: [Portrait], from: Int, until: Int) -> Bool {
  are_back_to_back(shots, portraits, from)
    and skip_only_overruns(shots, portraits, from, until)
    and are_all_taken_if_they_fit(shots, portraits, from, until)
}

// Whether the booking gives the block all that fits between `from` and `until`.
pub spec fn fills(booking: Booking, from: Int, until: Int, delay: Size) -> Bool {
  booking.start == from and match booking.block.content {
    :event(minutes) | :coverage(minutes, _) => booking.end == min(from + minutes + delay, until)
    :portraits(list, _) => booking.shots.last()?.end == booking.end
      and waste_no_time(booking.shots, list, from + 5 + delay, until)
  }
}

// Whether there's too little time for the block to be booked at all.
pub spec fn has_no_room(block: Block, from: Int, until: Int, delay: Size) -> Bool {
  :portraits(list, _) = block.content else return until - from < 10
  waste_no_time([], list, from + 5 + delay, until)
}

// Starts the block at `from` and ends it by `until`, with `delay` minutes lost on the way. It's
// none if nothing worth having fits.
pub fn book(block: Block, from: Int, until: Int, delay: Size) -> Booking? {
  claim if result is some(booking) {
    booking.block == block and booking.start == from and booking.end <= until
  }

  claim if result is some(booking) {
    fills(booking, from, until, delay)
  } else {
    has_no_room(block, from, until, delay)
  }

  match block.content {
    :event(minutes) => {
      if until - from < shortest_block { return none }
      Booking { block, start: from, end: min(from + minutes + delay, until), shots: [] }
    }
    :coverage(minutes, people) => {
      if until - from < shortest_block { return none }
      end = min(from + minutes + delay, until)
      shot = Shot { portrait: none, people, is_required: true, start: from + gathering, end }
      Booking { block, start: from, end, shots: [shot] }
    }
    :portraits(list, _) => {
      shots = shoot_required_first(list, from + gathering + delay, until)
      Booking { block, start: from, end: (try shots.last()).end, shots }
    }
  }
}

fn shoot_required_first(portraits: [Portrait], from: Int, until: Int) -> List<Shot> {
  shots = shoot(portraits, from, until, takes_optional: true)
  if portraits.all(portrait => not portrait.is_required or has_portrait(shots, portrait.id)) {
    return shots
  }

  shoot(portraits, from, until)
}

// Takes the portraits in order, and skips each one that wouldn't be over in time.
fn shoot(portraits: [Portrait], from: Int, until: Int, takes_optional: Bool = false) -> List<Shot> {
  claim are_in_turn(result, from, until) and follow_list(result, portraits)
  claim every shot in result {
    any portrait in portraits { is_shot_of(shot, portrait) }
  }

  claim every shot in result { takes_optional or shot.is_required }
  claim are_back_to_back(result, portraits, from)
  claim skip_only_overruns(result, portraits, from, until)
  claim if takes_optional { are_all_taken_if_they_fit(result, portraits, from, until) }

  var shots = List<Shot>(), now = from
  for done, portrait in portraits {
    invariant from <= now and are_in_turn(shots, from, min(now, until))
    invariant follow_list(shots, portraits)
    invariant now == (shots.last()?.end else from) and are_back_to_back(shots, portraits, from)
    invariant every position in 0..done {
      not portraits[position].is_required
        or has_portrait(shots, portraits[position].id)
        or would_overrun(portraits, position, shots, from, until)
    }

    invariant if takes_optional and from + minutes_for_all(portraits[..done]) <= until {
      now == from + minutes_for_all(portraits[..done])
        and shots.size == done
        and every position in 0..done { is_shot_of(shots[position], portraits[position]) }
    }

    invariant every shot in shots {
      any earlier in 0..done { shot.portrait == portraits[earlier].id }
    }

    if not (portrait.is_required or takes_optional) { continue }
    in_frame: [PersonId] = if shots.last() is some(last) { last.people } else { [] }
    end = now + moves_between(in_frame, portrait.people).ceil_div(moves_a_minute) + portrait.minutes
    if end > until { continue }

    (people, is_required) = (portrait.people, portrait.is_required)
    shots.push(Shot { portrait: portrait.id, people, is_required, start: now, end })
    now = end
  }

  shots
}
