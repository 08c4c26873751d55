// Tests a timetable against the day that was asked for, and reports each way that it falls short.
import ./blocks { Block, BlockId, PortraitId, Shooter }
import ./booking { Booking }
import ./layout { Day }
import ./timetable { Timetable }

pub type Problem =
  | required_dropped(PortraitId)
  | block_dropped
  | required_in_dark(PortraitId)
  | past_sunset(minutes: Int)
  | cut_short(minutes: Int)
  | outside_hours(shooter: Shooter, minutes: Int)
  | optional_in_dark(PortraitId)
  | optional_dropped(PortraitId)

pub data Finding { block: BlockId, problem: Problem }

// From the least serious to the most.
pub type Severity = fine | minor | warning | serious

pub table Problem.severity(self) -> Severity {
  :required_dropped(_) or :block_dropped       => :serious
  :optional_dropped(_) or :optional_in_dark(_) => :minor
  else                                         => :warning
}

pub fn worst_of(findings: [Finding]) -> Severity {
  findings.map(finding => finding.problem.severity()).max_by(severity => Int(severity)) else :fine
}

spec fn in_dark(id: PortraitId, is_required: Bool) -> Problem {
  if is_required { :required_in_dark(id) } else { :optional_in_dark(id) }
}

spec fn lists_dark_portraits(
  listed: [Finding],
  block: BlockId,
  booking: Booking,
  sunset: Int,
) -> Bool {
  every shot in booking.shots {
    if shot.portrait is some(id) and booking.block.needs_daylight and shot.end > sunset {
      listed.has(Finding { block, problem: in_dark(id, shot.is_required) })
    }
  }
}

pub fn find_all(day: Day, timetable: Timetable) -> List<Finding> {
  // Nothing that's required is dropped silently.
  claim every block in day.blocks {
    every portrait in block.portraits() {
      if portrait.is_required and not timetable.takes(portrait.id) {
        result.has(Finding { block: block.id, problem: :required_dropped(portrait.id) })
      }
    }
  }

  // Nor is anything said to be dropped that's taken.
  claim every finding in result {
    if finding.problem is :required_dropped(id) | :optional_dropped(id) { not timetable.takes(id) }
  }

  // A block that's squeezed out is listed, and so is each portrait that loses its daylight.
  claim every block in day.blocks {
    if timetable.booking_for(block.id) is some(booking) {
      lists_dark_portraits(result, block.id, booking, day.sunset)
    } else {
      block.is_portraits() or result.has(Finding { block: block.id, problem: :block_dropped })
    }
  }

  day.blocks.flat_map(block => findings_in(block, day, timetable))
}

fn findings_in(block: Block, day: Day, timetable: Timetable) -> List<Finding> {
  claim if timetable.booking_for(block.id) is some(booking) {
    lists_dark_portraits(result, block.id, booking, day.sunset)
  }

  problems_in(block, day, timetable).map(problem => Finding { block: block.id, problem })
}

fn problems_in(block: Block, day: Day, timetable: Timetable) -> List<Problem> {
  claim every problem in result {
    if problem is :required_dropped(id) | :optional_dropped(id) { not timetable.takes(id) }
  }

  var problems = dropped_portraits(block, timetable)
  if timetable.booking_for(block.id) is some(booking) {
    problems += lost_daylight(booking, day.sunset) + lost_time(booking, day)
  } else if not block.is_portraits() {
    problems.push(:block_dropped)
  }

  problems
}

fn dropped_portraits(block: Block, timetable: Timetable) -> List<Problem> {
  block.portraits().filter(portrait => not timetable.takes(portrait.id)).map(portrait => {
    if portrait.is_required {
      :required_dropped(portrait.id)
    } else {
      :optional_dropped(portrait.id)
    }
  })
}

fn lost_daylight(booking: Booking, sunset: Int) -> List<Problem> {
  claim every problem in result {
    problem is :required_in_dark(_) | :optional_in_dark(_) | :past_sunset(_)
  }

  claim every shot in booking.shots {
    if shot.portrait is some(id) and booking.block.needs_daylight and shot.end > sunset {
      result.has(in_dark(id, shot.is_required))
    }
  }

  if not booking.block.needs_daylight or booking.end <= sunset { return [] }
  if not booking.block.is_portraits() {
    return [:past_sunset(booking.end - max(sunset, booking.start))]
  }

  booking.shots.filter(shot => shot.is_dark(booking.block, sunset)).filter_map(shot => {
    id = try shot.portrait
    if shot.is_required { Problem.required_in_dark(id) } else { Problem.optional_in_dark(id) }
  })
}

fn lost_time(booking: Booking, day: Day) -> List<Problem> {
  claim every problem in result { problem is :cut_short(_) | :outside_hours(_, _) }

  var problems = List<Problem>()
  length = booking.end - booking.start
  wanted = (booking.block.length() else return []) + day.delay_in(booking.block.id)
  if length < wanted { problems.push(:cut_short(wanted - length)) }

  for shooter in Shooter.all {
    hours = day.hours(shooter)
    covered = max(0, min(booking.end, hours.until) - max(booking.start, hours.from))
    if booking.block.crew.includes(shooter) and covered < length {
      problems.push(:outside_hours(shooter, length - covered))
    }
  }

  problems
}
