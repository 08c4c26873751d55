// Adds a block, or changes one.
import time
import widgets/dialog { AlertDialog }
import widgets/toasts
import ../rules/block_edits { BlockDraft, Outdated }
import ../rules/blocks { BlockId, Crew, Length, Portrait }
import ../rules/clock
import ../rules/naming { lacks_couple_for }
import ../rules/travel { PlaceId }
import ../rules/wording
import ../state/planning
import ../state/store
import ./people_picker { PeoplePicker, UnmarkedCouple }
import ./replaced_notice { ReplacedNotice }

pub view BlockDialog(initial: BlockDraft, on.close) {
  var draft = initial
  var start: time.TimeOfDay? = clock.reading(initial.start)
  var minutes: Length? = initial.minutes
  var portraits: List<Portrait> = store.edited.blocks
    .filter(block => block.id == initial.id)
    .flat_map(block => block.portraits().list())

  live has_lost_place = not store.edited.places.any(place => place.id == @draft.place)
  live lacks_couple = lacks_couple_for(@draft.names, store.edited)
  live is_outdated = initial.id is not none and not block_edits.is_unchanged(initial, store.edited)
  live can_remove = block_edits.can_remove(initial, @portraits, store.edited)

  fn save() {
    if @has_lost_place or @lacks_couple { return }
    finished = BlockDraft {
      ..@draft,
      start: clock.from_reading(@start else return),
      minutes: @minutes else return,
    }

    opened = copy initial
    if store.change(wedding => block_edits.save(edit wedding, finished, opened)) { on.close() }
  }

  fn remove() {
    (opened, shown) = (copy initial, copy @portraits)
    is_removed = store.change(
      wedding => block_edits.remove(edit wedding, opened, shown)
    ) catch Outdated(_) {
      false
    }

    if not is_removed { return }

    count = shown.size
    along = if count == 0 { "" } else { " and its {count.with_noun("portrait", "portraits")}" }
    toasts.show("Removed {initial.title}{along}. Undo brings it back.")
    on.close()
  }

  <AlertDialog aria-label={initial.kind.label} on.close={on.close()}>
    <form on.submit={save()}>
      <hgroup><h2>{initial.kind.label}</h2><p>{initial.kind.hint}</p></hgroup>
      if initial.id is some(id) and not store.is_replaced { <Explanation id={id}/> }
      <label>
        "Title" <input autofocus value={edit @draft.title} placeholder={initial.kind.label}/>
      </label>
      <div class="pair">
        <label>"Starts" <input type="time" required value={edit @start}/></label>
        if initial.kind != :portraits {
          <label>
            "Minutes" <input type="number" required min="10" max="720" value={edit @minutes}/>
          </label>
        }
      </div>
      <PlaceAndCrew draft={edit @draft}/>
      if initial.kind == :coverage {
        <PeoplePicker label="Who has to be there" names={edit @draft.names}/>
      }
      if @lacks_couple { <UnmarkedCouple/> }
      <label><input type="checkbox" checked={edit @draft.needs_daylight}/>"Needs daylight"</label>
      if @has_lost_place {
        <p class="alert danger">"That place has been removed. Choose another."</p>
      }
      if @is_outdated {
        <p class="alert warning" role="alert">
          "Another tab has changed or removed this block, so saving adds it as a new one."
        </p>
      } else if initial.id is not none and not @can_remove {
        <p class="alert warning" role="alert">
          "Another tab has changed this block’s portraits. To remove it, cancel and open it again."
        </p>
      }
      <ReplacedNotice/>
      <footer>
        if initial.id is not none {
          <button
            type="button"
            class="ghost danger apart"
            disabled={not @can_remove or store.is_replaced}
            on.click={remove()}
          >
            "Remove block"
          </button>
        }
        <button type="button" on.click={on.close()}>"Cancel"</button>
        <button class="primary" disabled={store.is_replaced}>"Save"</button>
      </footer>
    </form>
  </AlertDialog>
}

view PlaceAndCrew(edit draft: BlockDraft) {
  <div class="pair">
    <label>
      "Place"
      <select value={Int(@draft.place)} on.change={@draft.place = PlaceId(value)}>
        for place in store.edited.places { <option value={Int(place.id)}>{place.name}</option> }
      </select>
    </label>
    <label>
      "Shot by"
      <select value={edit @draft.crew}>
        for crew in Crew.all key crew {
          <option value={crew.name}>{wording.crew_name(crew, store.edited)}</option>
        }
      </select>
    </label>
  </div>
}

// Says why a block isn't where it was put, or doesn't have all of its time.
pub view Explanation(id: BlockId) {
  live sentences = wording.explain(id, planning.timetable, planning.findings, store.wedding)

  if not @sentences.is_empty() { <p class="alert explanation">{@sentences.join(" ")}</p> }
}
