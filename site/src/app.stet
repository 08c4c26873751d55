// A wedding photographer's timeline, which orders the group portraits and tests the day against
// sunset and the hours booked.
import locale
import widgets/tooltips
import ./state/store
import ./views/timeline { Timeline }

view Page() {
  <main>
    <header class="masthead">
      <hgroup>
        <p class="eyebrow">"Wedding Day Shot Timeline"</p>
        <h1>{store.wedding.title}</h1>
        <p>"{locale.date(store.wedding.date, :full)} · {store.wedding.town.label}"</p>
      </hgroup>
    </header>
    <div class="board">
      <section class="paper" aria-label="Timeline"><Timeline/></section>
    </div>
    <tooltips.Tooltips/>
  </main>
}
