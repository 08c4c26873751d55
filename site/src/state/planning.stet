// What follows from the wedding: its sunset and its timetable.
import locale
import ../rules/planner
import ../rules/sun
import ../rules/wedding { Wedding }
import ./store

// The clocks go forward or back at night, so their offset at midday holds for the evening.
pub fn sunset_in_town(wedding: Wedding) -> Int {
  town = wedding.town
  in_utc = sun.sunset_in_utc(wedding.date, town.latitude, town.longitude)
    else panic("the sun sets every day in these towns")
  midday = wedding.date.start_of_day() + 1m * (in_utc - 5 * 60)
  offset = locale.utc_offset(midday, town.zone) else panic("a browser knows these towns' zones")
  in_utc + offset.ms() / 60_000
}

pub live sunset: Int = if store.wedding.typed_sunset is some(typed) {
  typed
} else {
  sunset_in_town(store.wedding)
}

pub live day = store.wedding.day(@sunset)
pub live timetable = planner.plan(@day)
