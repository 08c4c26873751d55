// Puts portraits and findings into words.
import ./blocks { Block, BlockId, Crew, PersonId, Portrait, PortraitId }
import ./clock { show_length }
import ./findings { Finding, Problem }
import ./timetable { Limit, Timetable }
import ./travel { PlaceId }
import ./wedding { Wedding }

pub fn names_of(people: [PersonId], wedding: Wedding) -> List<Text> {
  claim every id in people {
    if wedding.groups.by_id.get(id) is some(group) { result.has(group.name) }
  }

  people.filter_map(id => wedding.name_of(id))
}

// A portrait with no title goes by what was named, so this takes it as it was entered.
pub fn title_of(portrait: Portrait, wedding: Wedding) -> Text {
  claim portrait.title.is_empty() or result == portrait.title

  if not portrait.title.is_empty() { return portrait.title }
  if portrait.people.is_empty() { return "Untitled" }
  named = names_of(portrait.people, wedding).join(", ")
  if portrait.left_out.is_empty() { return named }
  "{named} except {names_of(portrait.left_out, wedding).join(", ")}"
}

pub fn portrait_with(id: PortraitId, wedding: Wedding) -> Portrait {
  wedding.portrait(id) else panic("no portrait has this id")
}

pub fn portrait_title(id: PortraitId, wedding: Wedding) -> Text {
  title_of(portrait_with(id, wedding), wedding)
}

pub fn block_with(id: BlockId, wedding: Wedding) -> read Block {
  wedding.block(id) else panic("no block has this id")
}

pub fn block_title(id: BlockId, wedding: Wedding) -> Text { block_with(id, wedding).title }

pub fn place_name(id: PlaceId, wedding: Wedding) -> Text {
  wedding.places.first_where(place => place.id == id)?.name else panic("no place has this id")
}

pub fn crew_name(crew: Crew, wedding: Wedding) -> Text {
  match crew {
    :lead => wedding.lead.name
    :second => wedding.second.name
    :both => "{wedding.lead.name} and {wedding.second.name}"
  }
}

pub fn place_and_crew(block: Block, wedding: Wedding) -> Text {
  "{place_name(block.place, wedding)} · {crew_name(block.crew, wedding)}"
}

// The headings that findings and empty groups are listed under, with the gravest first.
pub table Heading  | label: Str {
  required_dropped | "Required, but left out"
  daylight         | "Loses daylight"
  time             | "Short of time"
  empty_groups     | "Empty groups"
  optional_dropped | "Optional, left out"
}

pub table heading_for(problem: Problem) -> Heading {
  :required_dropped(_) or :block_dropped => :required_dropped
  :required_in_dark(_) or :optional_in_dark(_) or :past_sunset(_) => :daylight
  :cut_short(_) or :outside_hours(_, _)  => :time
  :optional_dropped(_)                   => :optional_dropped
}

// What a finding says under its heading.
pub fn describe(finding: Finding, wedding: Wedding) -> Text {
  claim every block in wedding.blocks {
    every portrait in block.portraits() {
      if finding.problem == :required_dropped(portrait.id) { result == title_of(portrait, wedding) }
    }
  }

  title = block_title(finding.block, wedding)
  match finding.problem {
    :required_dropped(id) | :required_in_dark(id) => portrait_title(id, wedding)
    :optional_dropped(id) | :optional_in_dark(id) => portrait_title(id, wedding)
    :block_dropped => "All of {title}"
    :past_sunset(minutes) => "{title} has {show_length(minutes)} after sunset"
    :cut_short(minutes) => "{title} is cut by {show_length(minutes)}"
    :outside_hours(shooter, minutes) => {
      "{title} has {show_length(minutes)} outside {wedding.photographer(shooter).name}’s hours"
    }
  }
}

// Why a block starts later than it was meant to, and what it runs into if it has lost anything.
pub fn explain(
  id: BlockId,
  timetable: Timetable,
  findings: [Finding],
  wedding: Wedding,
) -> List<Text> {
  var sentences = List<Text>()
  opening = timetable.openings.get(id) else return []
  if opening.held_by is some(limit) {
    sentences.push(
      "It can’t start until {clock.show(opening.from)}, {reason_to_wait(limit, id, wedding)}."
    )
  }

  has_lost = findings.any(finding => {
    finding.block == id and finding.problem is :required_dropped(_) | :block_dropped | :cut_short(_)
  })

  if has_lost and opening.ended_by is some(limit) {
    sentences.push(
      "It has to end by {clock.show(opening.until)}, {reason_to_end(limit, id, wedding)}."
    )
  }

  sentences
}

fn reason_to_wait(limit: Limit, id: BlockId, wedding: Wedding) -> Text {
  match limit {
    :hours(shooter) => "when {wedding.photographer(shooter).name}’s hours begin"
    :block(other) => "after {block_title(other, wedding)}{with_travel(id, other, wedding)}"
  }
}

fn reason_to_end(limit: Limit, id: BlockId, wedding: Wedding) -> Text {
  match limit {
    :hours(shooter) => "when {wedding.photographer(shooter).name}’s hours end"
    :block(other) => "for {block_title(other, wedding)}{with_travel(id, other, wedding)}"
  }
}

fn with_travel(a: BlockId, b: BlockId, wedding: Wedding) -> Text {
  minutes = wedding.travel.minutes(block_with(a, wedding).place, block_with(b, wedding).place)
  if minutes == 0 { "" } else { " and {show_length(minutes)} of travel" }
}
