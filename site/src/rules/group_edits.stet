// Makes and changes groups. A change that's refused leaves the wedding as it was.
import ./blocks { PersonId }
import ./groups { Group, InsideItself, names_have_no_say }
import ./names { name_key, tidy }
import ./naming { check_name }
import ./people_edits
import ./refusal { Refusal }
import ./wedding { Wedding }
import ./wording { names_of }

// A group as it's being typed. Its members are `names`, since they may be new guests.
pub data GroupDraft { id: PersonId? = none, name: Text = "", names: List<Text> = [] }

pub fn draft_of(id: PersonId, group: Group, wedding: Wedding) -> GroupDraft {
  GroupDraft { id, name: group.name, names: names_of(group.members, wedding) }
}

// Whether the group that `opened` was drafted from is still as it was. Its id isn't enough, since
// another tab may have changed it.
fn is_unchanged(opened: GroupDraft, id: PersonId, wedding: Wedding) -> Bool {
  wedding.groups.by_id.get(id) is some(group) and draft_of(id, group, wedding) == opened
}

fn put(edit wedding: Wedding, id: PersonId, group: Group) {
  claim if fails { identical(wedding, old wedding) } else { wedding.groups.by_id.get(id) == group }
  claim wedding.blocks == old wedding.blocks
  claim every other: PersonId {
    other == id or wedding.groups.by_id.get(other) == (old wedding.groups.by_id).get(other)
  }

  check_name(group.name, :group, id, wedding)
  wedding.put_group(id, group) catch InsideItself(_) { fail Refusal.inside_itself(group.name) }
}

// Replaces the group that was `opened`, or makes one if that was a new draft.
pub fn save(edit wedding: Wedding, draft: GroupDraft, opened: GroupDraft = GroupDraft {}) {
  claim if fails { identical(wedding, old wedding) }

  // Renaming a group never changes who's in any picture.
  claim wedding.blocks == old wedding.blocks
  claim if opened.id is not none and draft.names == opened.names {
    every guest: PersonId {
      every block in wedding.blocks {
        every turn: Int {
          wedding.groups.is_in_picture(guest, block, turn)
            == (old wedding.groups).is_in_picture(guest, block, turn)
        }
      }
    }
  }

  if opened.id is some(known) and not is_unchanged(opened, known, wedding) { fail Refusal.outdated }

  var changed = copy wedding
  id = opened.id else PersonId(changed.new_id())
  name = tidy(draft.name)
  check_name(name, :group, id, changed)

  // Otherwise a member who goes by the group's new name would be taken for a new guest.
  if draft.names.any(member => name_key(member) == name_key(name)) {
    fail Refusal.inside_itself(name)
  }

  members = if draft.names == opened.names {
    changed.groups.members_of(id).list()
  } else {
    people_edits.find_or_add(edit changed, draft.names)
  }

  put(edit changed, id, Group { name, members })
  proof names_have_no_say(wedding.groups, changed.groups)
  wedding = changed
}

// The group keeps the guest's id, so it's named wherever they were.
pub fn turn_into_group(edit wedding: Wedding, id: PersonId) {
  claim if fails { identical(wedding, old wedding) }

  person = copy (wedding.person(id) else return)
  if person.role == :couple { fail Refusal.one_of_the_couple(person.name) }
  put(edit wedding, id, Group { name: person.name })
}
