// The wedding's name and date, its sunset, and who is booked for which hours.
import time
import ../rules/blank
import ../rules/clock
import ../rules/people_edits
import ../rules/towns { Town }
import ../rules/wedding { Photographer, Wedding }
import ../state/editing
import ../state/planning
import ./dialog_form { DialogForm }

data PhotographerDraft { name: Text, from: time.TimeOfDay?, until: time.TimeOfDay? }

fn draft_of(photographer: Photographer) -> PhotographerDraft {
  (from, until) = (clock.reading(photographer.from), clock.reading(photographer.until))
  PhotographerDraft { name: photographer.name, from, until }
}

// It's none unless the hours end after they begin.
fn PhotographerDraft.finish(self, fallback_name: Str) -> Photographer? {
  (from, until) = (clock.from_reading(try @from), clock.from_reading(try @until))
  if from >= until { return none }
  Photographer { name: if @name.is_blank() { fallback_name } else { @name.trim() }, from, until }
}

// Whether they agree in all that the dialog shows.
fn have_same_details(a: Wedding, b: Wedding) -> Bool {
  (a.title, a.date, a.town, a.typed_sunset, a.lead, a.second)
    == (b.title, b.date, b.town, b.typed_sunset, b.lead, b.second)
}

// With `is_new`, it starts from a blank wedding, and saving puts that in the place of this one.
pub view WeddingDialog(wedding: Wedding, is_new: Bool = false) {
  var opened = if is_new { blank.wedding_after(wedding) } else { wedding }
  var title = @opened.title
  var date: time.Date? = @opened.date
  var town = @opened.town
  var sunset: time.TimeOfDay? = @opened.typed_sunset.map(minute => clock.reading(minute))
  var lead = draft_of(@opened.lead)
  var second = draft_of(@opened.second)
  var has_bad_hours = false

  live heading = if is_new { "A new wedding" } else { "The wedding" }
  live is_outdated = not is_new and not have_same_details(@opened, wedding)

  fn entered() -> Wedding? {
    // All of this is saved, and a view's parameter is only as new as the last draw.
    var changed = if is_new { @opened } else { editing.own_wedding }
    changed.title = if @title.is_blank() { "The wedding" } else { @title.trim() }
    changed.date = try @date
    changed.town = @town
    changed.typed_sunset = @sunset.map(reading => clock.from_reading(reading))
    changed.lead = try @lead.finish("Lead")
    changed.second = try @second.finish("Second")
    changed
  }

  // The browser has checked the other fields, so only the hours can be wrong.
  fn save() {
    var finished = entered() else {
      @has_bad_hours = true
      return
    }

    if is_new {
      people_edits.add_couple(edit finished)
      if editing.switch_to(finished) { editing.close() }
    } else {
      editing.save(saved => saved = copy finished)
    }
  }

  <DialogForm label={@heading} can_save={not @is_outdated} on.save={save()}>
    <h2>{@heading}</h2>
    if is_new and not editing.is_replaced {
      <p class="alert">{editing.switch_warning}</p>
    }
    <div class="pair">
      <label>"Couple" <input autofocus placeholder="Maya & Tom" value={edit @title}/></label>
      <label>
        "Date" <input type="date" required min="2000-01-01" max="2100-12-31" value={edit @date}/>
      </label>
    </div>
    <SunsetFields date={@date} town={edit @town} typed={edit @sunset}/>
    <PhotographerFields role="Lead photographer" draft={edit @lead}/>
    <PhotographerFields role="Second shooter" draft={edit @second}/>
    if @has_bad_hours {
      <p class="alert danger" role="alert">
        "A photographer’s hours have to end after they begin, and before 4 am."
      </p>
    }
    if @is_outdated {
      <p class="alert danger" role="alert">
        "Another tab has changed the date and hours. Cancel, and open them again."
      </p>
    }
  </DialogForm>
}

view SunsetFields(date: time.Date?, edit town: Town, edit typed: time.TimeOfDay?) {
  <div class="pair">
    <label>
      "Nearest town"
      <select aria-label="Nearest town" value={edit @town}>
        for choice in Town.all key choice { <option value={choice.name}>{choice.label}</option> }
      </select>
      if date is some(day) {
        <small>"The sun sets there at {clock.show(planning.sunset_in(@town, day))}."</small>
      }
    </label>
    <label>
      "Sunset at the venue"
      <input type="time" aria-label="Sunset at the venue" value={edit @typed}/>
      <small>"Optional, if the town’s is off."</small>
    </label>
  </div>
}

view PhotographerFields(role: Str, edit draft: PhotographerDraft) {
  <div class="pair">
    <label>{role} <input value={edit @draft.name}/></label>
    <label>
      "Booked from"
      <input type="time" required aria-label="{role} booked from" value={edit @draft.from}/>
    </label>
    <label>
      "Until" <input type="time" required aria-label="{role} until" value={edit @draft.until}/>
    </label>
  </div>
}
