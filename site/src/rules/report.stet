// The day's warnings in words and under their headings, just as the page lists and prints them.
import ./blocks { Block, PersonId, Shooter }
import ./findings { Finding, Severity, worst_of }
import ./groups { Groups }
import ./wedding { Wedding }
import ./wording { Heading, block_with, describe, heading_for, names_of, title_of }

pub data Section { key heading: Heading, severity: Severity, lines: List<Text> }

pub spec fn names_as_lost(shown: [Section], title: Text) -> Bool {
  any section in shown {
    section.heading == :required_dropped and section.lines.has(title)
  }
}

spec fn takes_in_group(block: Block, id: PersonId, groups: Groups) -> Bool {
  if block.content is :coverage(_, named) { return groups.pictures_group(id, named, []) }
  any portrait in block.portraits() {
    groups.pictures_group(id, portrait.people, portrait.left_out)
  }
}

spec fn is_pictured_but_empty(id: PersonId, wedding: Wedding) -> Bool {
  (any block in wedding.blocks { takes_in_group(block, id, wedding.groups) })
    and every guest: PersonId { not wedding.groups.pictures(guest, [id], []) }
}

// The sections that have anything in them, with the gravest first.
pub fn sections(findings: [Finding], wedding: Wedding) -> List<Section> {
  claim every finding in findings {
    any section in result {
      section.heading == heading_for(finding.problem)
        and section.lines.has(describe(finding, wedding))
    }
  }

  claim every block in wedding.blocks {
    every portrait in block.portraits() {
      if findings.has(Finding { block: block.id, problem: :required_dropped(portrait.id) }) {
        names_as_lost(result, title_of(portrait, wedding))
      }
    }
  }

  // Each group with no guests that a picture takes in is listed, so the day can't pass for all
  // clear.
  claim every id, group in wedding.groups.by_id {
    if is_pictured_but_empty(id, wedding) {
      any section in result {
        section.heading == :empty_groups and section.lines.has(group.name)
      }
    }
  }

  // Two portraits can have the same title, and each still gets a line.
  claim every section in result {
    section.heading == :empty_groups
      or section.lines.size
        == findings.count(finding => heading_for(finding.problem) == section.heading)
  }

  Heading.all
    .map(heading => if heading == :empty_groups {
      empty_groups(wedding)
    } else {
      section_for(heading, findings, wedding)
    })
    .filter(section => not section.lines.is_empty())
}

fn section_for(heading: Heading, findings: [Finding], wedding: Wedding) -> Section {
  found = findings.filter(finding => heading_for(finding.problem) == heading)
  Section {
    heading,
    severity: worst_of(found),
    lines: found.map(finding => describe(finding, wedding)),
  }
}

// These aren't findings, since no delay has a say in them. So they don't color the slider.
fn empty_groups(wedding: Wedding) -> Section {
  claim result.heading == :empty_groups
  claim every id, group in wedding.groups.by_id {
    if is_pictured_but_empty(id, wedding) { result.lines.has(group.name) }
  }

  pictured = Set.of(wedding.blocks.flat_map(block => groups_pictured_in(block, wedding.groups)))
  empty = pictured.keys().filter(id => wedding.groups.has_no_guests(id))
  prove every id, _ in wedding.groups.by_id {
    if is_pictured_but_empty(id, wedding) { empty.has(id) }
  } by {
    prove pictured.has(id)
  }

  Section { heading: :empty_groups, severity: :warning, lines: names_of(empty, wedding) }
}

fn groups_pictured_in(block: Block, groups: Groups) -> List<PersonId> {
  claim every id: PersonId { result.has(id) == takes_in_group(block, id, groups) }

  if block.content is :coverage(_, named) { return groups.groups_in(named) }
  block.portraits().flat_map(it => groups.groups_in(it.people, left_out: it.left_out))
}

// What's required but left out of one photographer's blocks, for the sheet that they carry.
pub fn losses_of(shooter: Shooter, findings: [Finding], wedding: Wedding) -> List<Text> {
  claim every block in wedding.blocks {
    every portrait in block.portraits() {
      if block.crew.includes(shooter)
          and findings.has(Finding { block: block.id, problem: :required_dropped(portrait.id) }) {
        result.has(title_of(portrait, wedding))
      }
    }
  }

  own = findings.filter(finding => block_with(finding.block, wedding).crew.includes(shooter))
  section_for(:required_dropped, own, wedding).lines
}
