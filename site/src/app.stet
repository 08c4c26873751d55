// A wedding photographer's timeline, which orders the group portraits and tests the day against
// sunset and the hours booked.
import locale
import widgets/tooltips
import ./state/store
import ./views/finding_list { FindingList }
import ./views/timeline { Timeline }
import ./views/what_if { WhatIf }

view Page() {
  <main>
    <header class="masthead">
      <hgroup>
        <p class="eyebrow">"Wedding Day Shot Timeline"</p>
        <h1>{store.wedding.title}</h1>
        <p>"{locale.date(store.wedding.date, :full)} · {store.wedding.town.label}"</p>
      </hgroup>
    </header>
    <div class="board">
      <section class="paper" aria-label="Timeline"><Timeline/></section>
      <aside class="paper"><WhatIf/><FindingList/></aside>
    </div>
    <tooltips.Tooltips/>
  </main>
}
