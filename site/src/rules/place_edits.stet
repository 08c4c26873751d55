// Adds, renames and removes places.
import unicode
import ./travel { Place, PlaceId }
import ./wedding { Wedding }

pub fn add(edit wedding: Wedding, typed: Str) {
  name = unicode.trim(typed)
  if name.is_empty() { return }
  id = PlaceId(wedding.new_id())
  wedding.places.push(Place { id, name })
}

pub fn rename(edit wedding: Wedding, id: PlaceId, typed: Str) {
  name = unicode.trim(typed)
  if name.is_empty() { return }
  if edit wedding.places.first_where(place => place.id == id) is some(place) { place.name = name }
}

// Every block needs a place, and so does the next one that's added.
pub fn can_remove(wedding: Wedding, id: PlaceId) -> Bool {
  wedding.places.size > 1 and not wedding.blocks.any(block => block.place == id)
}

pub fn remove(edit wedding: Wedding, id: PlaceId) {
  if not can_remove(wedding, id) { return }
  wedding.places.retain(place => place.id != id)
  wedding.travel.forget(id)
}
