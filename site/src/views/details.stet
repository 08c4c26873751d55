// The tabs below the timeline.
import widgets/tabs { Panel, Tabs }
import ../state/planning
import ./call_times { CallTimes }
import ./people_list { PeopleList }
import ./place_list { PlaceList }
import ./portrait_block { PortraitBlocks }

pub table Tab | label: Str {
  portraits   | "Portraits"
  call_times  | "Call times"
  people      | "People"
  places      | "Places"
}

var selected = Tab.portraits

pub view Details() {
  <Tabs
    id="details"
    aria-label="Details"
    items={Tab.all}
    selected={@selected}
    on.select={@selected = value}
  >
    view label(tab) { {tab.label} }
  </Tabs>
  <Panel id="details" class="details">
    <DelayNotice/>
    match @selected {
      :portraits => <PortraitBlocks/>
      :call_times => <CallTimes/>
      :people => <PeopleList/>
      :places => <PlaceList/>
    }
  </Panel>
}

view DelayNotice() {
  note = planning.delay_note else return

  <div class="alert warning delay-notice">
    <span>"These times are for if {note}."</span>
    <button class="small" on.click={planning.end_delay()}>"Back to on time"</button>
  </div>
}
