// Adds a block, or changes one.
import time
import widgets/toasts
import ../rules/block_edits { BlockDraft, Outdated }
import ../rules/blocks { Crew, Length, Portrait }
import ../rules/clock
import ../rules/naming { lacks_couple_for }
import ../rules/travel { PlaceId }
import ../rules/wedding { Wedding }
import ../rules/wording
import ../state/editing
import ./dialog_form { DialogForm }
import ./explanation { Explanation }
import ./people_picker { PeoplePicker, UnmarkedCouple }

pub view BlockDialog(initial: BlockDraft, wedding: Wedding) {
  var draft = initial
  var start: time.TimeOfDay? = clock.reading(initial.start)
  var minutes: Length? = initial.minutes
  var portraits: List<Portrait> = wedding.blocks
    .filter(block => block.id == initial.id)
    .flat_map(block => block.portraits().list())

  live has_lost_place = not wedding.places.any(place => place.id == @draft.place)
  live lacks_couple = lacks_couple_for(@draft.names, wedding)
  live is_outdated = initial.id is not none and not block_edits.is_unchanged(initial, wedding)
  live can_remove = block_edits.can_remove(initial, @portraits, wedding)

  fn save() {
    if @has_lost_place or @lacks_couple { return }
    finished = BlockDraft {
      ..@draft,
      start: clock.from_reading(@start else return),
      minutes: @minutes else return,
    }

    opened = copy initial
    editing.save(saved => block_edits.save(edit saved, finished, opened))
  }

  fn remove() {
    (opened, shown) = (copy initial, copy @portraits)
    is_removed = editing.save(
      saved => block_edits.remove(edit saved, opened, shown)
    ) catch Outdated(_) {
      false
    }

    if not is_removed { return }

    count = shown.size
    along = if count == 0 { "" } else { " and its {count.with_noun("portrait", "portraits")}" }
    toasts.show("Removed {initial.title}{along}. Undo brings it back.")
  }

  <DialogForm
    label={initial.kind.label}
    remove_label={if initial.id is none { none } else { "Remove block" }}
    can_remove={@can_remove}
    on.save={save()}
    on.remove={remove()}
  >
    <hgroup><h2>{initial.kind.label}</h2><p>{initial.kind.hint}</p></hgroup>
    if initial.id is some(id) and not editing.is_replaced { <Explanation id={id}/> }
    <label>
      "Title" <input autofocus value={edit @draft.title} placeholder={initial.kind.label}/>
    </label>
    <div class="pair">
      <label>"Starts" <input type="time" required value={edit @start}/></label>
      if initial.kind != :portraits {
        <label>
          "Minutes" <input type="number" required min="10" max="720" value={edit @minutes}/>
        </label>
      }
    </div>
    <PlaceAndCrew draft={edit @draft} wedding={wedding}/>
    if initial.kind == :coverage {
      <PeoplePicker label="Who has to be there" names={edit @draft.names} wedding={wedding}/>
    }
    if @lacks_couple { <UnmarkedCouple/> }
    <label><input type="checkbox" checked={edit @draft.needs_daylight}/>"Needs daylight"</label>
    if @has_lost_place {
      <p class="alert danger">"That place has been removed. Choose another."</p>
    }
    if @is_outdated {
      <p class="alert warning" role="alert">
        "Another tab has changed or removed this block, so saving adds it as a new one."
      </p>
    } else if initial.id is not none and not @can_remove {
      <p class="alert warning" role="alert">
        "Another tab has changed this block’s portraits. To remove it, cancel and open it again."
      </p>
    }
  </DialogForm>
}

view PlaceAndCrew(edit draft: BlockDraft, wedding: Wedding) {
  <div class="pair">
    <label>
      "Place"
      <select value={Int(@draft.place)} on.change={@draft.place = PlaceId(value)}>
        for place in wedding.places { <option value={Int(place.id)}>{place.name}</option> }
      </select>
    </label>
    <label>
      "Shot by"
      <select value={edit @draft.crew}>
        for crew in Crew.all key crew {
          <option value={crew.name}>{wording.crew_name(crew, wedding)}</option>
        }
      </select>
    </label>
  </div>
}
