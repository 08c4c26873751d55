// One block of portraits, in its running order.
import icons { Icon }
import ../rules/blocks { Block }
import ../rules/booking { Booking }
import ../rules/clock
import ../rules/portrait_edits
import ../rules/tally { Tally, as_listed, tally }
import ../rules/wording
import ../state/editing
import ../state/planning
import ../state/store
import ./explanation { Explanation }
import ./portrait_list { PortraitList }
import ./waiting_chart { WaitingChart }

pub view PortraitBlocks() {
  live blocks = planning.day.blocks.filter(block => block.is_portraits())

  if @blocks.is_empty() {
    <p class="empty">"Add a block of portraits to the timeline, and then list its groups here."</p>
  }
  for block in @blocks.sorted_by(block => block.start) { <PortraitBlock block={block}/> }
}

view PortraitBlock(block: Block) {
  live booking: Booking? = planning.timetable.booking_for(block.id)

  <section class="paper panel" aria-label={block.title} data-crew={block.crew}>
    <header class="panel-header">
      <hgroup>
        <h2>{block.title}</h2>
        <p>
          if @booking is some(booking) { "{clock.show_range(booking.start, booking.end)} · " }
          {wording.place_and_crew(block, store.wedding)}
        </p>
      </hgroup>
      <div class="row">
        <OrderChoice block={block}/>
        <button
          aria-label="Paste a list into {block.title}"
          on.click={editing.paste_into(block.id)}
        >
          <Icon name={icons.clipboard_list}/>"Paste a list"
        </button>
        <button
          class="primary"
          aria-label="Add a portrait to {block.title}"
          on.click={editing.add_portrait(block.id)}
        >
          <Icon name={icons.plus}/>"Add a portrait"
        </button>
      </div>
    </header>
    <Explanation id={block.id}/>
    if @booking is some(booking) { <Figures booking={booking}/> }
    <div class="halves">
      <PortraitList block={block} booking={@booking}/>
      if @booking is some(booking) { <WaitingChart booking={booking}/> }
    </div>
  </section>
}

view OrderChoice(block: Block) {
  live keeps_order = block.content is :portraits(_, true)

  fn choose(keeps: Bool) {
    id = block.id
    store.change(wedding => portrait_edits.set_keeps_order(edit wedding, id, keeps))
  }

  <div class="segmented" role="group" aria-label="Order of {block.title}">
    <button aria-pressed={not @keeps_order} on.click={choose(false)}>"Suggested order"</button>
    <button aria-pressed={@keeps_order} on.click={choose(true)}>"Your order"</button>
  </div>
}

view Figures(booking: Booking) {
  live now = tally(booking, store.wedding.people)
  live listed = listed_tally(booking)

  // A block that's only of the couple keeps nobody waiting.
  if booking.shots.all(shot => shot.people.all(id => store.wedding.person(id)?.role == :couple)) {
    return
  }
  <dl class="figures">
    <Figure label="Comings and goings" now="{@now.moves}" listed={@listed.map(it => "{it.moves}")}/>
    <Figure
      label="Guests’ waiting between pictures"
      now={clock.show_length(@now.waiting)}
      listed={@listed.map(it => clock.show_length(it.waiting))}
    />
    if @now.early_release is some(minute) {
      <Figure
        label="Children and elderly free by"
        now={clock.show(minute)}
        listed={@listed?.early_release.map(it => clock.show(it))}
      />
    }
    <Figure
      label="The block takes"
      now={clock.show_length(@now.length)}
      listed={@listed.map(it => clock.show_length(it.length))}
    />
  </dl>
}

fn listed_tally(booking: Booking) -> Tally? {
  saved = store.wedding.groups.spell_out(try store.wedding.block(booking.block.id))
  listed = try as_listed(booking, saved.portraits(), planning.day.delay_in(saved.id))
  tally(listed, store.wedding.people)
}

view Figure(label: Str, now: Text, listed: Text?) {
  <div>
    <dt>{label}</dt>
    <dd>
      <b>{now}</b>
      if listed is some(other) and other != now { <small>" {other} in your order"</small> }
    </dd>
  </div>
}
