// A block's portraits, each with its time.
import icons { Icon }
import extra/sortable { Move, Sortable }
import ../rules/blocks { Block, Portrait, PortraitId }
import ../rules/booking { Booking, Shot }
import ../rules/clock
import ../rules/portrait_edits
import ../rules/wording { names_of, portrait_title }
import ../state/editing
import ../state/planning
import ../state/store

pub view PortraitList(block: Block, booking: Booking?) {
  // The move is made in the order that's showing, which from then on is the photographer's own.
  fn move(made: Move<PortraitId>) {
    var order = block.portraits().map(portrait => portrait.id)
    made.apply(edit order, id => id)
    block_id = block.id
    store.change(wedding => portrait_edits.reorder(edit wedding, block_id, order))
  }

  if block.portraits().is_empty() {
    <p class="empty">"No portraits yet. The block will size itself as you add them."</p>
    return
  }
  <Sortable
    class="portraits"
    label="Portraits in {block.title}"
    items={block.portraits()}
    id={portrait => portrait.id}
    name={portrait => portrait_title(portrait.id, store.wedding)}
    on.move={move(value)}
  >
    view row(portrait) {
      <PortraitRow portrait={portrait} block={block} shot={shot_of(portrait, booking)}/>
    }
  </Sortable>
}

fn shot_of(portrait: Portrait, booking: Booking?) -> Shot? {
  (try booking).shots.first_where(shot => shot.portrait == portrait.id)
}

view PortraitRow(portrait: Portrait, block: Block, shot: Shot?) {
  live title = portrait_title(portrait.id, store.wedding)
  live names = names_of(portrait.people, store.wedding).join(", ")

  fn toggle_required() {
    (block_id, id, is_required) = (block.id, portrait.id, not portrait.is_required)
    store.change(wedding => portrait_edits.set_required(edit wedding, block_id, id, is_required))
  }

  <div class="portrait" class.is-dropped={shot is none}>
    <time>
      if shot is some(taken) { {clock.digits(taken.start)} } else { "–" }
    </time>
    <div class="words">
      <b>{@title}</b>
      if not portrait.title.is_empty() or @names != @title { <small>{@names}</small> }
    </div>
    if shot is none {
      <span class="badge" class.danger={portrait.is_required}>"Left out"</span>
    } else if shot is some(taken) and taken.is_dark(block, planning.sunset) {
      <span class="badge warning"><Icon name={icons.moon}/>"After sunset"</span>
    }
    <button
      class="ghost small need"
      aria-label="{@title} is required"
      aria-pressed={portrait.is_required}
      on.click={toggle_required()}
    >
      <Icon name={icons.star}/>
      <span class="wide-only">
        if portrait.is_required { "Required" } else { "Optional" }
      </span>
    </button>
    <button
      class="ghost small icon"
      aria-label="Change {@title}"
      on.click={editing.change_portrait(portrait.id, block.id)}
    >
      <Icon name={icons.pencil}/>
    </button>
  </div>
}
