// Everyone who can be in a picture, and which of them should be let go early.
import icons { Icon }
import widgets/toasts
import ../rules/blocks { Person, Role }
import ../rules/group_edits
import ../rules/people_edits { NameRefusal }
import ../state/planning
import ../state/store

pub view PeopleList() {
  <section class="paper panel" aria-label="People">
    <header class="panel-header">
      <hgroup>
        <h2>"People"</h2>
        <p>
          "Mark the children and elderly guests, and the suggested order takes their pictures first."
        </p>
      </hgroup>
      <NewPerson/>
    </header>
    if store.wedding.people.is_empty() {
      <p class="empty">"Nobody yet. Add people here, or just type their names into a portrait."</p>
    }
    <ul tabindex="-1">
      for person in store.wedding.people { <PersonRow person={person}/> }
    </ul>
  </section>
}

fn show_refusal(refusal: NameRefusal, typed: Str) {
  message = match refusal {
    :blank => "Everyone needs a name."
    :taken => "There’s already someone called {typed.trim()}. Add a surname to tell them apart."
    :names_a_group => "There’s already a group called {typed.trim()}."
  }

  toasts.show(message, kind: :error)
}

view NewPerson() {
  var name = ""
  var role = Role.adult

  fn add() {
    (typed, chosen) = (copy @name, @role)
    store.change(wedding => people_edits.add(edit wedding, typed, chosen)) catch refusal {
      return show_refusal(refusal, typed)
    }

    @name = ""
  }

  <form on.submit={add()}>
    <input aria-label="New person’s name" placeholder="Name" value={edit @name}/>
    <select aria-label="New person’s role" value={edit @role}><RoleOptions/></select>
    <button class="primary">"Add"</button>
  </form>
}

view RoleOptions() {
  for role in Role.all key role { <option value={role.name}>{role.label}</option> }
}

view PersonRow(person: Person) {
  live count = planning.saved_day.blocks.sum(
    block => block.portraits().count(portrait => portrait.people.has(person.id))
  )
  live portraits = @count.with_noun("portrait", "portraits")

  fn rename(typed: Text) {
    id = person.id
    store.change(wedding => people_edits.rename(edit wedding, id, typed)) catch refusal {
      show_refusal(refusal, typed)
    }
  }

  fn set_role(role: Role) {
    id = person.id
    store.change(wedding => people_edits.set_role(edit wedding, id, role))
  }

  fn turn_into_group() {
    (id, name) = (person.id, copy person.name)
    store.change(wedding => group_edits.turn_into_group(edit wedding, id)) catch refusal {
      return toasts.show(refusal.reason(), kind: :error)
    }

    toasts.show("{name} is now a group. Give it its members under Groups.")
  }

  fn remove() {
    id = person.id
    toasts.show("Removed {person.name}, who was in {@portraits}. Undo brings them back.")
    store.change(wedding => people_edits.remove(edit wedding, id))
  }

  <li>
    <input aria-label="Name of {person.name}" value={person.name} on.change={rename(value)}/>
    <select aria-label="Role of {person.name}" value={person.role} on.change={set_role(value)}>
      <RoleOptions/>
    </select>
    <small>{@portraits}</small>
    <button
      class="ghost small icon"
      aria-label="Turn {person.name} into a group"
      data-tip="Turn into a group"
      on.click={turn_into_group()}
    >
      <Icon name={icons.users}/>
    </button>
    <button class="ghost small icon" aria-label="Remove {person.name}" on.click={remove()}>
      <Icon name={icons.x}/>
    </button>
  </li>
}
