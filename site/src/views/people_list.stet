// Everyone who can be in a picture, and which of them should be let go or called early.
import icons { Icon }
import widgets/toasts
import ../rules/blocks { HeadStart, Person, Role, head_start_step, longest_head_start }
import ../rules/group_edits
import ../rules/people_edits
import ../rules/refusal { Refusal }
import ../state/planning
import ../state/store

pub view PeopleList() {
  <section class="paper panel" aria-label="People">
    <header class="panel-header">
      <hgroup>
        <h2>"People"</h2>
        <p>
          "Mark the children and elderly guests, and the suggested order takes their pictures first. "
          "Give a head start to anyone who’s always late, and they’re called that much sooner."
        </p>
      </hgroup>
      <NewPerson/>
    </header>
    if store.wedding.people.is_empty() {
      <p class="empty">"Nobody yet. Add people here, or just type their names into a portrait."</p>
    }
    <ul tabindex="-1">
      for person in store.wedding.people { <PersonRow person={person}/> }
    </ul>
  </section>
}

fn show_refusal(refusal: Refusal) { toasts.show(refusal.reason(), kind: :error) }

view NewPerson() {
  var name = ""
  var role = Role.adult

  fn add() {
    (typed, chosen) = (copy @name, @role)
    store.change(wedding => people_edits.add(edit wedding, typed, chosen)) catch refusal {
      return show_refusal(refusal)
    }

    @name = ""
  }

  <form on.submit={add()}>
    <input aria-label="New person’s name" placeholder="Name" value={edit @name}/>
    <select aria-label="New person’s role" value={edit @role}><RoleOptions/></select>
    <button class="primary">"Add"</button>
  </form>
}

view RoleOptions() {
  for role in Role.all key role { <option value={role.name}>{role.label}</option> }
}

view PersonRow(person: Person) {
  live count = planning.saved_day.blocks.sum(
    block => block.portraits().count(portrait => portrait.people.has(person.id))
  )
  live portraits = @count.with_noun("portrait", "portraits")

  fn rename(typed: Text) {
    id = person.id
    store.change(wedding => people_edits.rename(edit wedding, id, typed)) catch refusal {
      show_refusal(refusal)
    }
  }

  fn set_role(role: Role) {
    id = person.id
    store.change(wedding => people_edits.set_role(edit wedding, id, role))
  }

  fn set_head_start(head_start: HeadStart) {
    id = person.id
    store.change(wedding => people_edits.set_head_start(edit wedding, id, head_start))
  }

  fn turn_into_group() {
    (id, name) = (person.id, copy person.name)
    store.change(wedding => group_edits.turn_into_group(edit wedding, id)) catch refusal {
      return show_refusal(refusal)
    }

    toasts.show("{name} is now a group. Give it its members under Groups.")
  }

  fn remove() {
    id = person.id
    toasts.show("Removed {person.name}, who was in {@portraits}. Undo brings them back.")
    store.change(wedding => wedding.remove_name(id))
  }

  <li>
    <input aria-label="Name of {person.name}" value={person.name} on.change={rename(value)}/>
    <div class="particulars">
      <select aria-label="Role of {person.name}" value={person.role} on.change={set_role(value)}>
        <RoleOptions/>
      </select>
      <select
        aria-label="Head start of {person.name}"
        class.muted={person.head_start == 0}
        value={person.head_start}
        on.change={set_head_start(value)}
      >
        <option value="0">"No head start"</option>
        for minutes in head_start_step..=longest_head_start by head_start_step {
          <option value="{minutes}">"{minutes} min sooner"</option>
        }
      </select>
      <small>{@portraits}</small>
    </div>
    <button
      class="ghost small icon"
      aria-label="Turn {person.name} into a group"
      data-tip="Turn into a group"
      on.click={turn_into_group()}
    >
      <Icon name={icons.users}/>
    </button>
    <button class="ghost small icon" aria-label="Remove {person.name}" on.click={remove()}>
      <Icon name={icons.x}/>
    </button>
  </li>
}
