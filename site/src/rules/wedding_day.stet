// Makes the day that's planned from a wedding, and proves what has no say in it.
part of wedding

import ./groups { spelling_ignores_optional, typed_names_stay }
import ./layout { Day }
import ./ordering
import ./timetable { Hours }

pub fn Wedding.without_optional(self) -> Wedding {
  Wedding { ..self, blocks: @blocks.map(block => block.without_optional()) }
}

// Whether `planned` is `entered` with nothing changed but the order of its portraits, and not even
// that if the order is the photographer's own.
pub spec fn is_reordering_of(planned: Block, entered: Block) -> Bool {
  if entered.content is not :portraits(_, false) { return planned == entered }
  planned == Block { ..entered, content: planned.content }
    and planned.is_portraits()
    and is_permutation(planned.portraits(), entered.portraits())
}

// Whether `planned` is `entered` with its groups spelled out, and then put in order.
pub spec fn is_planned_from(planned: Block, entered: Block, groups: Groups) -> Bool {
  any typed: Block {
    groups.spells_out(typed, entered) and is_reordering_of(planned, typed)
  }
}

// The day to plan, with its groups spelled out and each block's portraits in their running order.
pub fn Wedding.day(self, sunset: Int) -> Day {
  claim result.blocks.size == @blocks.size
  claim every position, block in @blocks {
    is_planned_from(result.blocks[position], block, @groups)
  }

  claim every position, block in @blocks {
    if block.content is :portraits(_, false) {
      ordering.has_early_leavers_first(result.blocks[position].portraits(), @people)
    }
  }

  claim has_distinct_ids(result.blocks)
  claim result.travel == @travel and result.sunset == sunset and result.delay is none
  claim result.hours(:lead) == Hours { from: @lead.from, until: @lead.until }
  claim result.hours(:second) == Hours { from: @second.from, until: @second.until }

  Day {
    blocks: all_in_running_order(@typed_blocks(), ordering.without_head_starts(@people)),
    travel: @travel,
    lead: Hours { from: @lead.from, until: @lead.until },
    second: Hours { from: @second.from, until: @second.until },
    sunset,
  }
}

// The blocks as they would be if every picture's guests had been typed by name.
fn Wedding.typed_blocks(self) -> List<Block> {
  claim has_distinct_ids(result) and result.size == @blocks.size
  claim every position, block in @blocks { @groups.spells_out(result[position], block) }

  @blocks.map(block => @groups.spell_out(block))
}

fn all_in_running_order(blocks: [Block], people: [Person]) -> List<Block> {
  claim if has_distinct_ids(blocks) { has_distinct_ids(result) }

  blocks.map(block => in_running_order(block, people))
}

fn in_running_order(block: Block, people: [Person]) -> Block {
  claim is_permutation(result.portraits(), block.portraits())
  claim is_reordering_of(result, block)
  claim if block.content is :portraits(_, false) {
    ordering.has_early_leavers_first(result.portraits(), people)
  }

  :portraits(list, false) = block.content else return block
  Block { ..block, content: :portraits(ordering.running_order(list, people), false) }
}

// A wedding that has no groups, and in which each picture's guests are typed by name, has the very
// same day. Every order, time, loss and call follows from the day and the delay.
pub proof fn is_planned_as_if_typed(wedding: Wedding, typed: Wedding, sunset: Int) {
  require typed.groups.by_id.is_empty()
  require typed.people == wedding.people and typed.travel == wedding.travel
  require typed.lead == wedding.lead and typed.second == wedding.second
  claim if wedding.typed_blocks() returns blocks
      and typed.blocks == blocks
      and wedding.day(sunset) returns day
      and typed.day(sunset) returns typed_day {
    day == typed_day
  }

  if wedding.typed_blocks() returns blocks
      and typed.blocks == blocks
      and typed.typed_blocks() returns again {
    prove every position, block in blocks { again[position] == block } by {
      typed_names_stay(block, wedding.blocks[position], wedding.groups, typed.groups)
    }
  }
}

pub spec fn differ_only_in_head_starts(wedding: Wedding, other: Wedding) -> Bool {
  identical(other, Wedding { ..wedding, people: other.people })
    and other.people.size == wedding.people.size
    and every position, person in wedding.people {
      person == Person { ..other.people[position], head_start: person.head_start }
    }
}

// Head starts have no say in the day, and so none in any order, time or loss, under any delay.
pub proof fn day_ignores_head_starts(wedding: Wedding, other: Wedding, sunset: Int) {
  require differ_only_in_head_starts(wedding, other)
  claim if wedding.day(sunset) returns day and other.day(sunset) returns other_day {
    day == other_day
  }
}

// Removing the optional portraits before the ordering or after it comes to the same day.
pub proof fn order_ignores_optional(wedding: Wedding, sunset: Int) {
  claim if wedding.day(sunset) returns full
      and wedding.without_optional().day(sunset) returns bare {
    identical(full.without_optional(), bare)
  }

  if wedding.typed_blocks() returns full
      and wedding.without_optional().typed_blocks() returns bare {
    prove every position, block in wedding.blocks {
      identical(full[position].without_optional(), bare[position])
    } by {
      spelling_ignores_optional(wedding.groups, block)
    }
  }
}
