// What the photographer is promised about her required portraits. These start from the wedding as
// she entered it, so they cover the ordering as well as the planning.
import ./blocks { PortraitId }
import ./findings { Finding, find_all }
import ./layout { Day, Delay }
import ./planner { bare_day, has_no_time_for, plan, shortens_nothing, takes_by, wastes_no_time }
import ./report { names_as_lost, sections }
import ./wording { title_of }
import ./timetable { Timetable }
import ./wedding { Wedding, order_ignores_optional }

// Each portrait that's taken `there` is taken `here`, and by sunset if it needs daylight and has it
// there. No block is any shorter.
spec fn loses_nothing(here: Timetable, there: Timetable, sunset: Int) -> Bool {
  keeps_places = every id: PortraitId {
    if there.takes(id) { here.takes(id) }
  }

  keeps_daylight = every booking in there.bookings {
    every shot in booking.shots {
      if shot.portrait is some(id) and booking.block.needs_daylight and shot.end <= sunset {
        takes_by(here, id, sunset)
      }
    }
  }

  keeps_places and keeps_daylight and shortens_nothing(here, there)
}

// Having optional portraits on the list never costs a required one its place or its daylight.
pub proof fn optional_portraits_cost_nothing(wedding: Wedding, sunset: Int, delay: Delay?) {
  claim if wedding.day(sunset) returns full
      and wedding.without_optional().day(sunset) returns bare
      and plan(Day { ..full, delay }) returns here
      and plan(Day { ..bare, delay }) returns there {
    loses_nothing(here, there, sunset)
  }

  order_ignores_optional(wedding, sunset)
  if wedding.day(sunset) returns full and wedding.without_optional().day(sunset) returns bare {
    planning_loses_nothing(Day { ..full, delay }, Day { ..bare, delay })
  }
}

proof fn planning_loses_nothing(full: Day, bare: Day) {
  require identical(full.without_optional(), bare)
  claim if plan(full) returns here and plan(bare) returns there {
    loses_nothing(here, there, full.sunset)
  }

  if plan(full) returns _ and plan(bare) returns there {
    prove identical(bare.without_optional(), bare)

    // With no optional portraits to let in, the plan is just the bare day.
    prove identical(there, bare_day(bare))

    // So `there` is the very timetable that `plan` measures each optional portrait against.
    prove identical(there, bare_day(full))
  }
}

// A required portrait that's left out is always listed.
pub proof fn required_losses_are_listed(wedding: Wedding, sunset: Int, delay: Delay?) {
  claim if wedding.day(sunset) returns day
      and plan(Day { ..day, delay }) returns timetable
      and find_all(Day { ..day, delay }, timetable) returns listed {
    every block in wedding.blocks {
      every portrait in block.portraits() {
        if portrait.is_required and not timetable.takes(portrait.id) {
          listed.has(Finding { block: block.id, problem: :required_dropped(portrait.id) })
        }
      }
    }
  }
}

// It's named there by the title that it was entered with, under "Required, but left out".
pub proof fn required_losses_are_named(wedding: Wedding, sunset: Int, delay: Delay?) {
  claim if wedding.day(sunset) returns day
      and plan(Day { ..day, delay }) returns timetable
      and find_all(Day { ..day, delay }, timetable) returns listed
      and sections(listed, wedding) returns shown {
    every block in wedding.blocks {
      every portrait in block.portraits() {
        if portrait.is_required and not timetable.takes(portrait.id) {
          names_as_lost(shown, title_of(portrait, wedding))
        }
      }
    }
  }

  required_losses_are_listed(wedding, sunset, delay)
}

// A planner that left everything out, and said so, would keep the other rules. It can't keep this.
pub proof fn what_fits_is_taken(wedding: Wedding, sunset: Int, delay: Delay?) {
  claim if wedding.day(sunset) returns day and plan(Day { ..day, delay }) returns timetable {
    wastes_no_time(timetable, Day { ..day, delay }) and every block in wedding.blocks {
      every portrait in block.portraits() {
        portrait.is_required
          or timetable.takes(portrait.id)
          or has_no_time_for(portrait.id, timetable, Day { ..day, delay })
      }
    }
  }
}
