// The tabs below the timeline.
import icons { Icon }
import widgets/tabs { Panel, Tabs }
import ../state/planning
import ./call_times { CallTimes }
import ./group_list { GroupList }
import ./people_list { PeopleList }
import ./place_list { PlaceList }
import ./portrait_block { PortraitBlocks }
import ./run_sheet { RunSheets }

pub table Tab | label: Str {
  portraits   | "Portraits"
  call_times  | "Call times"
  run_sheets  | "Run sheets"
  people      | "People"
  places      | "Places"
}

var selected = Tab.portraits

pub view Details() {
  <div class="tab-bar">
    <Tabs
      id="details"
      aria-label="Details"
      items={Tab.all}
      selected={@selected}
      on.select={@selected = value}
    >
      view label(tab) { {tab.label} }
    </Tabs>
    if @selected is :call_times | :run_sheets {
      <button class="ghost wide-only" on.click={Window.print()}>
        <Icon name={icons.printer}/>"Print"
      </button>
    }
  </div>
  <Panel id="details" class="details">
    <DelayNotice/>
    <RequiredNotice/>
    match @selected {
      :portraits => <PortraitBlocks/>
      :call_times => <CallTimes/>
      :run_sheets => <RunSheets/>
      :people => {
        <PeopleList/>
        <GroupList/>
      }
      :places => <PlaceList/>
    }
  </Panel>
}

view DelayNotice() {
  note = planning.delay_note else return

  <div class="alert warning delay-notice">
    <span>"These times assume that {note}."</span>
    <button class="small" on.click={planning.end_delay()}>"Back to on time"</button>
  </div>
}

// The list beside the timeline is out of sight while portraits are being entered, so this follows
// the photographer down the page.
view RequiredNotice() {
  lost = planning.sections.first_where(section => section.heading == :required_dropped)?.lines
    else return
  named = lost.first_items(3)
  others = if lost.size > named.size { ", and {lost.size - named.size} more" } else { "" }

  <p class="alert danger required-notice">
    <Icon name={icons.triangle_alert}/>
    <span><b>"Required, but left out: "</b>"{named.join(" · ")}{others}"</span>
  </p>
}
