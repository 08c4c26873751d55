// A photographer's row on the timeline, with their hours, their work and their travel.
import ../rules/blocks { Shooter }
import ../rules/clock
import ../rules/itinerary { itinerary }
import ../rules/scale { Scale }
import ../state/planning
import ../state/store

pub view CrewLane(shooter: Shooter, scale: Scale) {
  live photographer = store.wedding.photographer(shooter)
  live hours = planning.day.hours(shooter)

  <div class="lane crew-lane" data-crew={shooter}>
    <div class="lane-label">
      <span>
        <b>{@photographer.name}</b> <small>" {clock.show_range(@hours.from, @hours.until)}"</small>
      </span>
    </div>
    <div class="track">
      <Span class="booked" scale={scale} from={@hours.from} until={@hours.until} tip="Booked"/>
      for stop in itinerary(planning.timetable, shooter) key stop.booking.block.id {
        booking = stop.booking
        if stop.trip > 0 {
          <Span
            class="trip"
            scale={scale}
            from={stop.leave_by()}
            until={booking.start}
            tip="Travel"
          />
        }
        <Span
          class="busy"
          scale={scale}
          from={booking.start}
          until={booking.end}
          tip={booking.block.title}
        />
      }
    </div>
  </div>
}

view Span(scale: Scale, from: Int, until: Int, tip: Str, ...i) {
  <i
    style.left="{scale.left(from)}%"
    style.width="{scale.width(until - from)}%"
    data-tip="{tip}, {clock.show_range(from, until)}"
    ...
  ></i>
}
