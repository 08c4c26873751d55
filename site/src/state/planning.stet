// What follows from the wedding: its sunset, its timetable and what that falls short in.
import locale
import time
import ../rules/adjustment { Adjustment }
import ../rules/blocks { BlockId }
import ../rules/clock { show_length }
import ../rules/findings { find_all }
import ../rules/layout { Day, Delay }
import ../rules/margins
import ../rules/planner
import ../rules/report
import ../rules/scale { scale_for }
import ../rules/sun
import ../rules/towns { Town }
import ../rules/wedding { Wedding }
import ../rules/wording { block_title }
import ./store

// The clocks go forward or back at night, so their offset at midday holds for the evening.
pub fn sunset_in(town: Town, date: time.Date) -> Int {
  in_utc = sun.sunset_in_utc(date, town.latitude, town.longitude)
    else panic("the sun sets every day in these towns")
  midday = date.start_of_day() + 1m * (in_utc - 5 * 60)
  offset = locale.utc_offset(midday, town.zone) else panic("a browser knows these towns' zones")
  in_utc + offset.ms() / 60_000
}

pub live sunset: Int = if store.wedding.typed_sunset is some(typed) {
  typed
} else {
  sunset_in(store.wedding.town, store.wedding.date)
}

// The day as it's saved. Finding the running order is slow, so delays and drags are laid over this.
pub live saved_day = store.wedding.day(@sunset)

pub live on_time = planner.plan(@saved_day)

// A delay is only a question, so it isn't saved.
var asked_delay: Delay? = none

// Until a block is chosen, or once it has been removed, the question is about the first event.
pub live delay = delay_in(store.wedding, @asked_delay)

fn delay_in(wedding: Wedding, asked: Delay?) -> Delay? {
  if asked is some(delay) and wedding.block(delay.block) is not none { return delay }
  first = try wedding.main_block()
  Delay { block: first.id, minutes: 0 }
}

// As in "Ceremony runs 20 min late", or none while the day is on time.
pub live delay_note: Text? = if @delay is some(delay) and delay.minutes > 0 {
  "{block_title(delay.block, store.wedding)} runs {show_length(delay.minutes)} late"
} else {
  none
}

// The change that a drag would make if it ended now.
pub var preview: Adjustment? = none

pub live day = day_with(@saved_day, @delay, @preview)

fn day_with(saved: Day, delay: Delay?, preview: Adjustment?) -> Day {
  var shown = Day { ..saved, delay }
  adjustment = preview else return shown
  if edit shown.blocks.first_where(block => block.id == adjustment.block) is some(block) {
    adjustment.apply(edit block)
  }

  shown
}

pub live scale = scale_for(@saved_day)
pub live timetable = planner.plan(@day)
pub live findings = find_all(@day, @timetable)
pub live sections = report.sections(@findings, store.wedding)

pub fn set_delay(block: BlockId, minutes: Int) {
  @asked_delay = Delay { block, minutes: minutes.clamp(0, margins.longest_delay) }
}

pub fn end_delay() { @asked_delay = none }

pub fn set_preview(take adjustment: Adjustment?) { @preview = adjustment }
