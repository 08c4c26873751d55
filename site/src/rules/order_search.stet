// Searches for the order of portraits that asks the least of the guests. It starts from a few
// promising orders and tries small changes to each, so its answer is good but not always the best.
import ./blocks { Person, Portrait, PortraitId, Role }
import ./booking { moves_between }

// What it costs for one person to step in or out, for a guest to watch one portrait between two of
// their own, and for a child or an elderly guest to be kept for one more portrait.
const move_cost = 2
const watching_cost = 1
const keeping_cost = 2

// The page searches as people type, so the search stops after looking at this many faces.
const budget = 2_000_000

// Fitting in the optional portraits comes on top of that, and has only one start to improve.
const fitting_budget = 300_000

const most_starts = 8
const most_turns = 8

// Portraits and people are known by their positions here. An order always has the portraits from
// `0..early_count` first, and never has those that are settled in any order but their positions'.
type Search {
  people_in: List<List<Int>>,
  roles: List<Role>,
  moves: List<List<Int>>,
  early_count: Int,
  is_settled: List<Bool>,
  faces_seen: Int = 0,
}

fn Search.new(portraits: [Portrait], early_count: Int, people: [Person]) -> Search {
  Search {
    people_in: portraits.map(portrait => {
      portrait.people.filter_map(id => people.find_where(person => person.id == id))
    }),
    roles: people.map(person => person.role),
    moves: portraits.map(a => portraits.map(b => moves_between(a.people, b.people))),
    early_count,
    is_settled: portraits.map(_ => false),
  }
}

fn Search.portrait_count(self) -> Int { @people_in.size }

// Orders the portraits with all of `early` before all of `late`.
pub fn best_order(early: [Portrait], late: [Portrait], people: [Person]) -> List<PortraitId> {
  portraits = early.list() + late.list()
  var search = Search(portraits, early.size, people)
  var starts = search.starting_orders().sorted_by(order => search.cost(order))
  starts.truncate(most_starts)
  for edit order in starts { search.improve(edit order, budget) }
  best = starts.min_by(order => search.cost(order)) else panic("the listed order is always a start")
  best.map(position => portraits[position].id)
}

// Like `best_order`, but the required portraits stay in the order that they're given in.
pub fn best_order_around_required(
  early: [Portrait],
  late: [Portrait],
  people: [Person],
) -> List<PortraitId> {
  portraits = early.list() + late.list()
  var search = Search(portraits, early.size, people)
  search.is_settled = portraits.map(portrait => portrait.is_required)
  var order = search.fit_around_settled()
  search.improve(edit order, fitting_budget)
  order.map(position => portraits[position].id)
}

fn Search.cost(self, order: [Int]) -> Int {
  var total = 0, last_seen = List.filled(@roles.size, -1)
  for turn, portrait in order {
    total += move_cost
      * if turn == 0 { @people_in[portrait].size } else { @moves[order[turn - 1]][portrait] }
    for person in @people_in[portrait] {
      gap = turn - last_seen[person]
      if @roles[person].should_leave_early { total += keeping_cost * gap }
      if @roles[person] != :couple and last_seen[person] >= 0 { total += watching_cost * (gap - 1) }
      last_seen[person] = turn
    }
  }

  total
}

// The order as it was listed, and one that begins with each portrait that may come first.
fn Search.starting_orders(self) -> List<List<Int>> {
  var orders: List<List<Int>> = [List.filled_by(@portrait_count(), position => position)]
  for first in 0..@part_end(0) { orders.push(@chain_from(first)) }
  orders
}

// Where the part of an order that has this turn ends. Portraits only move within their part.
fn Search.part_end(self, turn: Int) -> Int {
  if turn < @early_count { @early_count } else { @portrait_count() }
}

// Follows each portrait with the one that's most like it.
fn Search.chain_from(self, first: Int) -> List<Int> {
  var order = List.filled_by(@portrait_count(), position => position)
  order.swap(0, first)
  for turn in 1..order.size {
    previous = order[turn - 1]
    nearest = order[turn..@part_end(turn)].find_min_by(portrait => @moves[previous][portrait])
    order.swap(turn, turn + (nearest else panic("this turn's portrait is still to be chosen")))
  }

  order
}

// Begins with the settled portraits, and adds each of the others where it costs the least.
fn Search.fit_around_settled(self) -> List<Int> {
  all = List.filled_by(@portrait_count(), position => position)
  var order = all.filter(portrait => @is_settled[portrait])
  for portrait in all.filter(portrait => not @is_settled[portrait]) {
    trials = @likely_turns(portrait, order).map(turn => {
      var trial = copy order
      trial.insert(turn, portrait)
      trial
    })

    order = trials.min_by(trial => @cost(trial)) else panic("even an empty part has one turn")
  }

  order
}

// The turns in its own part of `order` at which a portrait would add the fewest comings and goings.
fn Search.likely_turns(self, portrait: Int, order: [Int]) -> List<Int> {
  border = order.count(other => other < @early_count)
  (first, last) = if portrait < @early_count { (0, border) } else { (border, order.size) }
  var turns = List.filled_by(last - first + 1, step => first + step)
  turns.sort_by(turn => {
    arriving = @moves_into(portrait, order[..turn])
    next = order.get(turn) else return arriving
    arriving + @moves[portrait][next] - @moves_into(next, order[..turn])
  })

  turns.truncate(most_turns)
  turns
}

fn Search.moves_into(self, portrait: Int, before: [Int]) -> Int {
  if before.last() is some(last) { @moves[last][portrait] } else { @people_in[portrait].size }
}

fn Search.keeps_settled_order(self, run: [Int]) -> Bool {
  var previous = -1
  for portrait in run {
    if not @is_settled[portrait] { continue }
    if portrait < previous { return false }
    previous = portrait
  }

  true
}

// A change to a run of portraits.
type Change = reverse | first_to_end | last_to_start | first_two_to_end | last_two_to_start

fn Change.apply(self, edit run: [Int]) {
  match self {
    :reverse => run.reverse()
    :first_to_end => run.rotate_left(1)
    :last_to_start => run.rotate_right(1)
    :first_two_to_end => run.rotate_left(2)
    :last_two_to_start => run.rotate_right(2)
  }
}

// Keeps each change that lowers the cost, until none does or the budget is spent.
fn Search.improve(edit self, edit order: List<Int>, most_faces: Int) {
  faces = @people_in.sum(people => people.size) + @roles.size
  var lowest = @cost(order), has_improved = true
  while has_improved {
    has_improved = false
    for from in 0..order.size {
      for until in from + 2..=@part_end(from) {
        if @faces_seen > most_faces { return }
        for change in Change.all {
          var trial = copy order
          change.apply(edit trial[from..until])
          if not @keeps_settled_order(trial[from..until]) { continue }
          @faces_seen += faces
          cost = @cost(trial)
          if cost < lowest { (order, lowest, has_improved) = (trial, cost, true) }
        }
      }
    }
  }
}
