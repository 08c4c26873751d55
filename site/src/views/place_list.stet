// The places of the day, and the time between each two of them.
import icons { Icon }
import ../rules/place_edits
import ../rules/travel { Place, TripMinutes, untimed_trip }
import ../state/store

pub view PlaceList() {
  <div class="halves">
    <section class="paper panel" aria-label="Places">
      <hgroup><h2>"Places"</h2><p>"A place can be removed once no block is there."</p></hgroup>
      <ul tabindex="-1">
        for place in store.wedding.places { <PlaceRow place={place}/> }
      </ul>
      <NewPlace/>
    </section>
    <section class="paper panel" aria-label="Travel">
      <hgroup>
        <h2>"Travel"</h2>
        <p>
          "Door to door, either way, with parking. A new trip starts at {untimed_trip} minutes."
        </p>
      </hgroup>
      if store.wedding.places.size == 1 {
        <p class="empty">"With one place, nobody has to travel."</p>
      }
      <ul>
        for i, from in store.wedding.places {
          for to in store.wedding.places[i + 1..] { <TripRow from={from} to={to}/> }
        }
      </ul>
    </section>
  </div>
}

view PlaceRow(place: Place) {
  fn rename(typed: Text) {
    id = place.id
    store.change(wedding => place_edits.rename(edit wedding, id, typed))
  }

  fn remove() {
    id = place.id
    store.change(wedding => place_edits.remove(edit wedding, id))
  }

  <li>
    <input aria-label="Name of {place.name}" value={place.name} on.change={rename(value)}/>
    <button
      class="ghost small icon"
      aria-label="Remove {place.name}"
      disabled={not place_edits.can_remove(store.wedding, place.id)}
      on.click={remove()}
    >
      <Icon name={icons.x}/>
    </button>
  </li>
}

view NewPlace() {
  var name = ""

  fn add() {
    typed = replace(edit @name, "")
    store.change(wedding => place_edits.add(edit wedding, typed))
  }

  <form on.submit={add()}>
    <input aria-label="New place" placeholder="Another place" value={edit @name}/>
    <button class="primary" disabled={@name.is_blank()}>"Add"</button>
  </form>
}

view TripRow(from: Place, to: Place) {
  live minutes = store.wedding.travel.minutes(from.id, to.id)

  fn set_minutes(typed: TripMinutes) {
    (a, b) = (from.id, to.id)
    store.change(wedding => wedding.travel.set(a, b, typed))
  }

  <li class="trip-row">
    <span>{from.name} <Icon name={icons.arrow_left_right}/> {to.name}</span>
    <input
      type="number"
      min="0"
      max="600"
      aria-label="Minutes between {from.name} and {to.name}"
      value={@minutes}
      on.change={set_minutes(value)}
    />
    <small>"min"</small>
  </li>
}
