// Each photographer's day as a list, to print and carry.
import icons { Icon }
import ../rules/blocks { Shooter }
import ../rules/booking { Booking }
import ../rules/clock
import ../rules/itinerary { Stop, itinerary }
import ../rules/report { losses_of }
import ../rules/wording { names_of, place_name, portrait_title }
import ../state/planning
import ../state/store

pub view RunSheets() {
  <div class="sheets">
    for shooter in Shooter.all key shooter { <RunSheet shooter={shooter}/> }
  </div>
}

view RunSheet(shooter: Shooter) {
  live photographer = store.wedding.photographer(shooter)
  live stops = itinerary(planning.timetable, shooter)

  <section class="paper panel run-sheet" data-crew={shooter}>
    <hgroup>
      <h2>"{@photographer.name}’s day"</h2>
      <p>
        "Booked {clock.show_range(@photographer.from, @photographer.until)} · Sunset {clock.show(planning.sunset)}"
      </p>
    </hgroup>
    <PaperNotices shooter={shooter}/>
    if @stops.is_empty() { <p class="empty">"Nothing to shoot yet."</p> }
    <ol>
      for stop in @stops key stop.booking.block.id { <StopLines stop={stop}/> }
    </ol>
  </section>
}

// Each sheet is printed on a page of its own, away from the notices at the top of the printout.
view PaperNotices(shooter: Shooter) {
  live lost = losses_of(shooter, planning.findings, store.wedding)

  if planning.delay_note is some(note) { <p class="assumed">"This sheet assumes that {note}."</p> }
  if not @lost.is_empty() {
    <p class="lost">
      <b>"Required, but left out: "</b>
      for i, title in @lost key i { <span>{title}</span> }
    </p>
  }
}

view StopLines(stop: Stop) {
  live place = place_name(stop.booking.block.place, store.wedding)

  if stop.trip > 0 {
    <li class="leave">
      <time>{clock.show(stop.leave_by())}</time>
      <span>
        <Icon name={icons.car_front}/>"Leave for {@place}, {clock.show_length(stop.trip)} away"
      </span>
    </li>
  }
  <li class="stop">
    <time>{clock.show(stop.booking.start)}</time>
    <span>
      <b>{stop.booking.block.title}</b> <small>
        " {@place}, until {clock.show(stop.booking.end)}"
      </small>
    </span>
  </li>
  <ShotLines booking={stop.booking}/>
}

view ShotLines(booking: Booking) {
  for i, shot in booking.shots key i {
    names = names_of(shot.people, store.wedding).join(", ")
    if shot.portrait is some(id) {
      title = portrait_title(id, store.wedding)
      <li class="to-tick">
        <time>{clock.digits(shot.start)}</time>
        <span>
          {title}
          if not shot.is_required { <em>" (optional)"</em> }
          if title != names { <small>" {names}"</small> }
        </span>
      </li>
    } else if not names.is_empty() {
      <li class="with"><small>"With {names}"</small></li>
    }
  }
}
