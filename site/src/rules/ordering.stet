// Puts a block's portraits in their running order.
import ./blocks { Person, Portrait, PortraitId }
import ./order_search

fn has_early_leaver(portrait: Portrait, people: [Person]) -> Bool {
  people.any(person => person.role.should_leave_early and portrait.people.has(person.id))
}

pub spec fn has_early_leavers_first(order: [Portrait], people: [Person]) -> Bool {
  every later in 0..order.size {
    every earlier in 0..later {
      if has_early_leaver(order[later], people) { has_early_leaver(order[earlier], people) }
    }
  }
}

// The guests as the search is shown them, so that no head start can sway an order.
pub fn without_head_starts(people: [Person]) -> List<Person> {
  claim every portrait: Portrait {
    has_early_leaver(portrait, result) == has_early_leaver(portrait, people)
  }

  people.map(person => Person { ..person, head_start: 0 })
}

// When time runs short, the order decides which required portraits are lost. So those are ordered
// by themselves, and the optional ones are fitted in between. The searches only rank the portraits,
// so these claims hold whatever they come up with.
pub fn running_order(portraits: [Portrait], people: [Person]) -> List<Portrait> {
  claim is_permutation(result, portraits)

  // Every portrait with a child or an elderly guest comes before every portrait without one.
  claim every later in 0..result.size {
    every earlier in 0..later {
      every person in people {
        if person.role is :child | :elder and result[later].people.has(person.id) {
          any other in people {
            other.role is :child | :elder and result[earlier].people.has(other.id)
          }
        }
      }
    }
  }

  // The optional portraits have no say in the order of the required ones.
  claim identical(
    result.filter(portrait => portrait.is_required),
    searched_order(portraits.filter(portrait => portrait.is_required), people),
  )
  claim if portraits.all(portrait => portrait.is_required) {
    identical(result, searched_order(portraits, people))
  }

  required = searched_order(portraits.filter(portrait => portrait.is_required), people)
  optional = portraits.filter(portrait => not portrait.is_required)
  if optional.is_empty() { required } else { fit_in(optional, required, people) }
}

fn fit_in(optional: [Portrait], required: [Portrait], people: [Person]) -> List<Portrait> {
  proved require has_early_leavers_first(required, people)
  proved require optional.all(portrait => not portrait.is_required)
  claim is_permutation(result, required + optional)
  claim has_early_leavers_first(result, people)
  claim result.filter(portrait => portrait.is_required)
    == required.filter(portrait => portrait.is_required)

  (early, late) = early_and_late(required.list() + optional.list(), people)
  ranked = order_search.best_order_around_required(early, late, people)
  var order = required.list()
  for done, added in optional {
    invariant is_permutation(order, required + optional[..done])
    invariant has_early_leavers_first(order, people)
    invariant order.filter(portrait => portrait.is_required)
      == required.filter(portrait => portrait.is_required)

    own = turn(added, ranked, people)
    position = order.find_where(other => own < turn(other, ranked, people)) else order.size
    order.insert(position, added)
  }

  order
}

pub fn searched_order(portraits: [Portrait], people: [Person]) -> List<Portrait> {
  claim is_permutation(result, portraits)
  claim has_early_leavers_first(result, people)

  (early, late) = early_and_late(portraits, people)
  ranked = order_search.best_order(early, late, people)
  portraits.sorted_by(portrait => turn(portrait, ranked, people))
}

fn early_and_late(portraits: [Portrait], people: [Person]) -> (List<Portrait>, List<Portrait>) {
  (
    portraits.filter(portrait => has_early_leaver(portrait, people)),
    portraits.filter(portrait => not has_early_leaver(portrait, people)),
  )
}

fn turn(portrait: Portrait, ranked: [PortraitId], people: [Person]) -> (Bool, Int) {
  rank = ranked.find(portrait.id) else panic("the search ranks every portrait")
  (not has_early_leaver(portrait, people), rank)
}
