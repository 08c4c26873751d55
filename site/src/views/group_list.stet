// The groups of guests, each with the members that it was given.
import icons { Icon }
import widgets/toasts
import ../rules/blocks { PersonId }
import ../rules/groups { Group }
import ../rules/wording { names_of }
import ../state/editing
import ../state/store

pub view GroupList() {
  <section class="paper panel" aria-label="Groups">
    <header class="panel-header">
      <hgroup>
        <h2>"Groups"</h2>
        <p>
          "A portrait or coverage that names a group has whoever is in it, even if that changes."
        </p>
      </hgroup>
      <button on.click={editing.add_group()}><Icon name={icons.plus}/>"Add a group"</button>
    </header>
    if store.wedding.groups.by_id.is_empty() {
      <p class="empty">
        "No groups yet. Add one for a name on the couple’s list, such as “Mum and Dad”."
      </p>
    }
    <ul tabindex="-1">
      for id, group in store.wedding.groups.by_id key id { <GroupRow id={id} group={group}/> }
    </ul>
  </section>
}

view GroupRow(id: PersonId, group: Group) {
  live count = store.wedding.groups.guests_in([id]).size

  fn remove() {
    gone = id
    toasts.show("Removed {group.name}. Its members take its place, and Undo brings it back.")
    store.change(wedding => wedding.remove_name(gone))
  }

  <li>
    <div>
      <b>{group.name}</b>
      <small class="members">{names_of(group.members, store.wedding).join(", ")}</small>
    </div>
    <small class="guests">{@count.with_noun("guest", "guests")}</small>
    <button
      class="ghost small icon"
      aria-label="Change the group {group.name}"
      on.click={editing.change_group(id, group)}
    >
      <Icon name={icons.pencil}/>
    </button>
    <button class="ghost small icon" aria-label="Remove the group {group.name}" on.click={remove()}>
      <Icon name={icons.x}/>
    </button>
  </li>
}
