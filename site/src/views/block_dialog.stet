// Adds a block, or changes one.
import time
import widgets/toasts
import ../rules/block_edits { BlockDraft, OpenedBlock, Outdated }
import ../rules/blocks { Crew, Length }
import ../rules/clock
import ../rules/naming { lacks_couple_for }
import ../rules/travel { PlaceId }
import ../rules/wedding { Wedding }
import ../rules/wording
import ../state/editing
import ./dialog_form { DialogForm }
import ./explanation { Explanation }
import ./people_picker { PeoplePicker, UnmarkedCouple }

pub view BlockDialog(opened: OpenedBlock, wedding: Wedding) {
  var draft = opened.draft
  var start: time.TimeOfDay? = clock.reading(opened.draft.start)
  var minutes: Length? = opened.draft.minutes

  live kind = opened.draft.kind
  live is_new = opened.draft.id is none
  live has_lost_place = not wedding.places.any(place => place.id == @draft.place)
  live lacks_couple = lacks_couple_for(@draft.names, wedding)
  live is_outdated = not @is_new and not block_edits.is_unchanged(opened.draft, wedding)
  live can_remove = block_edits.can_remove(opened, wedding)

  fn save() {
    if @has_lost_place or @lacks_couple { return }
    finished = BlockDraft {
      ..@draft,
      start: clock.from_reading(@start else return),
      minutes: @minutes else return,
    }

    before = copy opened.draft
    editing.save(saved => block_edits.save(edit saved, finished, before))
  }

  fn remove() {
    before = copy opened
    is_removed = editing.save(saved => block_edits.remove(edit saved, before)) catch Outdated(_) {
      false
    }

    if not is_removed { return }

    count = before.portraits.size
    along = if count == 0 { "" } else { " and its {count.with_noun("portrait", "portraits")}" }
    toasts.show("Removed {before.draft.title}{along}. Undo brings it back.")
  }

  <DialogForm
    label={@kind.label}
    remove_label={if @is_new { none } else { "Remove block" }}
    can_remove={@can_remove}
    on.save={save()}
    on.remove={remove()}
  >
    <hgroup><h2>{@kind.label}</h2><p>{@kind.hint}</p></hgroup>
    if opened.draft.id is some(id) and not editing.is_replaced { <Explanation id={id}/> }
    <label>
      "Title" <input autofocus value={edit @draft.title} placeholder={@kind.label}/>
    </label>
    <div class="pair">
      <label>"Starts" <input type="time" required value={edit @start}/></label>
      if @kind != :portraits {
        <label>
          "Minutes" <input type="number" required min="10" max="720" value={edit @minutes}/>
        </label>
      }
    </div>
    <PlaceAndCrew draft={edit @draft} wedding={wedding}/>
    if @kind == :coverage {
      <PeoplePicker label="Who has to be there" names={edit @draft.names} wedding={wedding}/>
    }
    if @lacks_couple { <UnmarkedCouple/> }
    <label><input type="checkbox" checked={edit @draft.needs_daylight}/>"Needs daylight"</label>
    if @has_lost_place {
      <p class="alert danger">"That place has been removed. Choose another."</p>
    }
    if @is_outdated {
      <p class="alert warning" role="alert">
        "Another tab has changed or removed this block, so saving adds it as a new one."
      </p>
    } else if not @is_new and not @can_remove {
      <p class="alert warning" role="alert">
        "Another tab has changed this block’s portraits. To remove it, cancel and open it again."
      </p>
    }
  </DialogForm>
}

view PlaceAndCrew(edit draft: BlockDraft, wedding: Wedding) {
  <div class="pair">
    <label>
      "Place"
      <select value={Int(@draft.place)} on.change={@draft.place = PlaceId(value)}>
        for place in wedding.places { <option value={Int(place.id)}>{place.name}</option> }
      </select>
    </label>
    <label>
      "Shot by"
      <select value={edit @draft.crew}>
        for crew in Crew.all key crew {
          <option value={crew.name}>{wording.crew_name(crew, wedding)}</option>
        }
      </select>
    </label>
  </div>
}
