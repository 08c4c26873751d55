// A block's portraits, each with its time.
import icons { Icon }
import ../rules/blocks { Block, Portrait }
import ../rules/booking { Booking, Shot }
import ../rules/clock
import ../rules/wording { names_of, title_of }
import ../state/planning
import ../state/store

pub view PortraitList(block: Block, booking: Booking?) {
  <ul class="portraits">
    for portrait in block.portraits() {
      <li>
        <PortraitRow
          portrait={portrait}
          shot={shot_of(portrait, booking)}
          needs_daylight={block.needs_daylight}
        />
      </li>
    }
  </ul>
}

fn shot_of(portrait: Portrait, booking: Booking?) -> Shot? {
  (try booking).shots.first_where(shot => shot.portrait == portrait.id)
}

view PortraitRow(portrait: Portrait, shot: Shot?, needs_daylight: Bool) {
  live title = title_of(portrait, store.wedding)

  <div class="portrait" class.is-dropped={shot is none}>
    <time>
      if shot is some(taken) { {clock.digits(taken.start)} } else { "–" }
    </time>
    <div class="words">
      <b>{@title}</b>
      if not portrait.title.is_empty() {
        <small>{names_of(portrait.people, store.wedding).join(", ")}</small>
      }
    </div>
    if shot is none {
      <span class="badge" class.danger={portrait.is_required}>"Left out"</span>
    } else if needs_daylight and shot is some(taken) and taken.end > planning.sunset {
      <span class="badge warning"><Icon name={icons.moon}/>"After sunset"</span>
    }
  </div>
}
