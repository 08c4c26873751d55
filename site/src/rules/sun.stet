// Works out the time of sunset, by the usual low-precision formulas for the sun's position.
import time

// The sun has set when its center is this far below a level horizon, allowing for the bending of
// its light.
const setting_degrees = -0.833

const earth_tilt_degrees = 23.4397

// Noon on 1 January 2000, which the formulas count from, in days since 1970.
const epoch = 10_957

fn sine(degrees: F64) -> F64 { degrees.floor_mod(360.0).to_radians().sin() }

// The minute of sunset, counted from the midnight in UTC that begins `date`. North and east are
// positive. It's none if the sun doesn't rise or doesn't set.
pub fn sunset_in_utc(date: time.Date, latitude: F64, longitude: F64) -> Int? {
  days = F64(date.day_number() - epoch) - longitude / 360.0
  anomaly = 357.5291 + 0.98560028 * days
  along_ecliptic =
    280.4665 + 0.98564736 * days + 1.9148 * sine(anomaly) + 0.02 * sine(2.0 * anomaly)
  noon = 720.0 - 4.0 * longitude + 7.65 * sine(anomaly) - 9.87 * sine(2.0 * along_ecliptic)

  declination = (sine(along_ecliptic) * sine(earth_tilt_degrees)).asin()
  hour_angle_cosine = (sine(setting_degrees) - sine(latitude) * declination.sin())
    / (latitude.to_radians().cos() * declination.cos())
  if hour_angle_cosine.abs() > 1.0 { return none }

  // The earth turns a degree in four minutes.
  (noon + 4.0 * hour_angle_cosine.acos().to_degrees()).round().to_int()
}
