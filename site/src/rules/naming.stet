// What a typed name means in a wedding, and so whether it's free. Every picker, pasted list and
// new name goes by this, which is how edits keep to the rule that `have_own_names` states.
import ./blocks { PersonId }
import ./names { means_couple, name_key, tidy }
import ./refusal { Refusal }
import ./wedding { Wedding }
import ./wording { names_of }

// A blank name means `nobody`. A guest or a group comes with their name as it's saved.
pub type Meaning =
  | nobody
  | couple
  | guest(id: PersonId, name: Text)
  | group(id: PersonId, name: Text)

// It's none if the name is free.
pub fn meaning_of(name: Str, wedding: Wedding) -> Meaning? {
  key = name_key(name)
  if key.is_empty() { return :nobody }
  if means_couple(key) { return :couple }
  if wedding.people.first_where(person => name_key(person.name) == key) is some(guest) {
    return :guest(guest.id, guest.name)
  }

  id = try wedding.groups.named(name)
  :group(id, wedding.groups.by_id[id].name)
}

// The couple are whoever is marked as that now, which may be nobody.
pub fn Meaning.ids_in(self, wedding: Wedding) -> List<PersonId> {
  match self {
    :nobody => []
    :couple => wedding.couple().map(person => person.id)
    :guest(id, _) | :group(id, _) => [id]
  }
}

pub fn ids_named(name: Str, wedding: Wedding) -> List<PersonId> {
  meaning_of(name, wedding)?.ids_in(wedding) else []
}

// Who a typed name means, as the wedding spells them. A name that means nobody yet stays as it is.
pub fn names_meant_by(typed: Str, wedding: Wedding) -> List<Text> {
  known = names_of(ids_named(typed, wedding), wedding)
  if known.is_empty() { [tidy(typed)] } else { known }
}

// Whether the names ask for the couple, though nobody is marked as that.
pub fn lacks_couple_for(names: [Text], wedding: Wedding) -> Bool {
  wedding.couple().is_empty() and names.any(name => means_couple(name_key(name)))
}

// What a name is being given to.
pub type Bearer = guest | group

// Fails unless the name is free, or is the bearer's own already.
pub fn check_name(name: Str, bearer: Bearer, id: PersonId, wedding: Wedding) {
  meaning = meaning_of(name, wedding) else return
  is_own = match meaning {
    :nobody | :couple => false
    // A guest who's turned into a group takes their name along, but no group turns into a guest.
    :guest(owner, _) => owner == id
    :group(owner, _) => owner == id and bearer == :group
  }

  if not is_own { fail Refusal.name_not_free(bearer, name, meaning) }
}
