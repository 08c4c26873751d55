// Who is needed when in a block of portraits. A good order makes a staircase with short lines.
import icons { Icon }
import ../rules/blocks { Person, Role }
import ../rules/booking { Booking }
import ../rules/calls { Call, call_to }
import ../rules/clock
import ../rules/scale { Scale }
import ../rules/timetable { Timetable }
import ../rules/wording { portrait_title }
import ../state/planning
import ../state/store

data Stay { person: Person, call: Call }

// The couple come first, and then the guests in the order that they can go.
fn stays_in(booking: Booking, people: [Person], timetable: Timetable) -> List<Stay> {
  stays =
    people.filter_map(person => Stay { person, call: try call_to(booking, person, timetable) })
  stays.sorted_by(
    stay => (stay.person.role != :couple, stay.call.released, stay.call.first_picture)
  )
}

pub view WaitingChart(booking: Booking) {
  live stays = stays_in(booking, store.wedding.people, planning.timetable)

  // A head start can bring a call before the block begins.
  live first_call = @stays.map(stay => stay.call.at).min() else booking.start
  live span = Scale { from: min(@first_call, booking.start), until: booking.end }

  <figure class="waiting-chart">
    <figcaption>
      <b>"Who’s needed when"</b>
      <span><i class="key picture"></i>"In the picture"</span>
      <span><i class="key wait"></i>"Called, and waiting"</span>
    </figcaption>
    <div class="stay heading" aria-hidden="true">
      <span></span><span>"Call"</span><span></span><span>"Free"</span>
    </div>
    for stay in @stays key stay.person.id {
      <div class="stay" class.is-early-leaver={stay.person.role.should_leave_early}>
        <span class="name">{stay.person.name} <RoleIcon role={stay.person.role}/></span>
        <time>{clock.digits(stay.call.at)}</time>
        <Line stay={stay} booking={booking} span={@span}/>
        <time>{clock.digits(stay.call.released)}</time>
      </div>
    }
  </figure>
}

view Line(stay: Stay, booking: Booking, span: Scale) {
  <div class="line">
    <i
      class="wait"
      style.left="{span.left(stay.call.at)}%"
      style.width="{span.width(stay.call.released - stay.call.at)}%"
    ></i>
    for i, shot in booking.shots key i {
      id = shot.portrait else continue
      if not shot.people.has(stay.person.id) { continue }
      <i
        class="picture"
        class.is-dark={shot.is_dark(booking.block, planning.sunset)}
        style.left="{span.left(shot.start)}%"
        style.width="{span.width(shot.end - shot.start)}%"
        data-tip="{portrait_title(id, store.wedding)}, {clock.show(shot.start)}"
      ></i>
    }
  </div>
}

pub view RoleIcon(role: Role) {
  if role == :adult { return }
  <span class="role" role="img" aria-label={role.label} data-tip={role.label}>
    <Icon
      name={match role {
        :child => icons.baby
        :elder => icons.armchair
        else => icons.heart
      }}
    />
  </span>
}
