// The top of the timeline, where the sun goes down over the hours.
import ../rules/clock
import ../rules/scale { Scale }

pub view Sky(scale: Scale, sunset: Int) {
  live at_sunset = scale.left(sunset)

  <div
    class="sky"
    style.--afternoon="{scale.left(sunset - 150)}%"
    style.--golden="{scale.left(sunset - 45)}%"
    style.--sunset="{@at_sunset}%"
    style.--dusk="{scale.left(sunset + 30)}%"
    style.--night="{scale.left(sunset + 80)}%"
  >
    <svg viewBox="0 0 100 100" preserveAspectRatio="none" aria-hidden="true">
      <path d="M 0 14 Q {@at_sunset * 0.68} 4 {@at_sunset} 100"/>
    </svg>
    <span class="sun"></span>
    <span class="sunset-time">"Sunset {clock.show(sunset)}"</span>
  </div>
  <div class="hours" class.is-long={scale.minutes() > 14 * 60} aria-hidden="true">
    for hour in scale.hours() {
      <span class.is-odd={hour % 120 != 0} style.left="{scale.left(hour)}%">
        {clock.show_hour(hour)}
      </span>
    }
  </div>
}

// The lines and shading that lie behind all the rows.
pub view Backdrop(scale: Scale, sunset: Int) {
  <div class="backdrop" aria-hidden="true">
    for hour in scale.hours() { <i class="hour-line" style.left="{scale.left(hour)}%"></i> }
    <i class="golden" style.left="{scale.left(sunset - 60)}%" style.width="{scale.width(60)}%"></i>
    <i class="night" style.left="{scale.left(sunset)}%"></i>
  </div>
}
