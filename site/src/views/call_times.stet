// The call sheet, to search, print, download or send to each guest.
import browser
import icons { Icon }
import extra/data_table { DataTable, Query, column }
import widgets/toasts
import ../rules/call_sheet { CallRow, as_csv, call_rows, group_message, message_for }
import ../rules/calls { is_needed_sooner }
import ../rules/clock
import ../rules/names { without_zero_width_spaces }
import ../state/planning
import ../state/store

const columns = [
  column("at", "Call", width: 100, searchable: false),
  column("guest", "Guest", also_shows: ["guest_spellings"]),
  column("block", "Block", filter: true),
  column("place", "Where"),
  column("first_picture", "First picture", searchable: false),
  column("released", "Free by", searchable: false),
  data_table.actions_column("Message"),
]

pub view CallTimes() {
  var query = Query {}

  live rows = call_rows(planning.timetable, store.wedding)
  live table = data_table.table(
    @rows,
    row => "{Int(row.person)} {row.at}",
    columns,
    query: @query,
    default_sort: "at",
    is_paged: false,
    on.query: @query = Query { ..value, search: without_zero_width_spaces(value.search) },
  )
  live listed = @table.matching_rows().size
  live uncalled =
    store.wedding.people.filter(person => not @rows.any(row => row.person == person.id))

  <section class="paper panel" aria-label="Call times">
    <header class="panel-header">
      <hgroup>
        <h2>"Call times"</h2>
        <p>"Each call is at least five minutes before that guest’s first picture in the block."</p>
      </hgroup>
      <button disabled={@rows.is_empty()} on.click={download(@rows)}>
        <Icon name={icons.download}/>"Download for a spreadsheet"
      </button>
    </header>
    if planning.delay_note is not none { <NeededSooner/> }
    <GroupMessages rows={@rows}/>
    // The search and the filter aren't printed, so the paper would pass for the whole sheet.
    if @listed < @rows.size {
      <p class="alert print-only">
        "Only {@listed} of the {@rows.size} calls are listed here, because of a search or a filter."
      </p>
    }
    <DataTable table={@table} label="Calls" empty="Nobody is named in a picture yet.">
      view cell(row, field) {
        match field {
          "at" => <b>{clock.show(row.at)}</b>
          "first_picture" => "{clock.show(row.first_picture)}"
          "released" => "{clock.show(row.released)}"
          "actions" => <CopyButton row={row} rows={@rows}/>
          else => "{@table.cell_text(row, field)}"
        }
      }
    </DataTable>
    if not @uncalled.is_empty() {
      <p class="muted uncalled">
        "Not called, since they’re in no picture: {@uncalled.map(person => person.name).join(", ")}."
      </p>
    }
  </section>
}

view NeededSooner() {
  live guests = store.wedding.people.filter(
    person => is_needed_sooner(person, planning.on_time, planning.timetable)
  )

  if @guests.is_empty() { return }
  <p class="alert warning needed-sooner">
    "With this delay, their on-time calls wouldn’t bring these guests in time: {@guests.map(guest => guest.name).join(", ")}."
  </p>
}

// Times that assume a delay say so wherever they go, so that nobody takes them for the plan.
fn download(rows: [CallRow]) {
  name = if planning.delay_note is some(note) { "Call times if {note}" } else { "Call times" }
  Files.download(File([as_csv(rows)], "{name}.csv"))
}

fn copy_message(take message: Text, name: Text, gap: Str = "\n") {
  if planning.delay_note is some(note) { message.add("{gap}These times assume that {note}.") }
  if await Clipboard.write(message) {
    toasts.show("Copied a message for {name}.", kind: :success)
  } else {
    toasts.show("This browser wouldn’t copy the message.", kind: :error)
  }
}

view CopyButton(row: CallRow, rows: List<CallRow>) {
  action copy_for_guest() {
    skip if running

    await copy_message(message_for(store.wedding.person(row.person) else return, rows), row.guest)
  }

  <button
    class="ghost small icon"
    aria-label="Copy a message for {row.guest}"
    data-tip="Copy a message with all of their calls"
    on.click={copy_for_guest()}
  >
    <Icon name={icons.message_square_text}/>
  </button>
}

view GroupMessages(rows: List<CallRow>) {
  if store.wedding.groups.by_id.is_empty() { return }
  <div class="row group-messages">
    <span class="muted">"Copy one message for a group:"</span>
    for id, group in store.wedding.groups.by_id key id {
      <button
        class="small"
        aria-label="Copy a message for {group.name}"
        disabled={store.wedding.groups.has_no_guests(id)}
        on.click={
          await copy_message(group_message(id, rows, store.wedding), group.name, gap: "\n\n")
        }
      >
        <Icon name={icons.message_square_text}/>{group.name}
      </button>
    }
  </div>
}
