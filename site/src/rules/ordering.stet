// Puts a block's portraits in their running order.
import ./blocks { Person, PersonId, Portrait }
import ./order_search

fn has_early_leaver(portrait: Portrait, people: [Person]) -> Bool {
  people.any(person => person.role.should_leave_early and portrait.people.has(person.id))
}

// The search only ranks the portraits, so these claims hold whatever it comes up with.
pub fn running_order(portraits: [Portrait], people: [Person]) -> List<Portrait> {
  claim is_permutation(result, portraits)

  // Every portrait with a child or an elderly guest comes before every portrait without one.
  claim every later in 0..result.size {
    every earlier in 0..later {
      every person in people {
        if person.role is :child | :elder and result[later].people.has(person.id) {
          any other in people {
            other.role is :child | :elder and result[earlier].people.has(other.id)
          }
        }
      }
    }
  }

  early = portraits.filter(portrait => has_early_leaver(portrait, people))
  late = portraits.filter(portrait => not has_early_leaver(portrait, people))
  ranked = order_search.best_order(early, late, people)
  portraits.sorted_by(portrait => {
    rank = ranked.find(portrait.id) else panic("the search ranks every portrait")
    (not has_early_leaver(portrait, people), rank)
  })
}
