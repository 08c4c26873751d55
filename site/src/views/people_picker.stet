// A field for several guests and groups, which takes the names of new guests too.
import icons { Icon }
import text_search
import widgets/combobox { MultiSelect, Option }
import ../rules/groups { Groups }
import ../rules/names { means_couple, name_key }
import ../rules/naming { ids_named, names_meant_by }
import ../rules/wedding { Wedding }

// Enter picks the first, so that has to be the name that was typed in full if there is one.
fn names_matching(typed: Str, wedding: Wedding) -> List<Text> {
  key = name_key(typed)
  guests = wedding.people.map(person => person.name)
  groups = wedding.groups.by_id.map((_, group) => group.name)
  found = (guests + groups).filter(name => text_search.contains(name_key(name), key))
  found.sorted_by(name => (name_key(name) != key, not name_key(name).starts_with(key)))
}

// How the list was asked for. With nothing typed, it has no rows until it has been.
type Opener = pointer | arrows

// MultiSelect always lights the list's first row, and Enter picks that. So the first row has to be
// what was meant, even if that's nobody, or someone who's already chosen.
fn options_for(typed: Str, chosen: [Text], opener: Opener?, wedding: Wedding) -> List<Option> {
  key = name_key(typed)
  listed = names_matching(typed, wedding).map(name => Option { value: name, label: name })
  if key.is_empty() {
    return match opener {
      none => []
      some(:pointer) => [Option { value: "", label: "Choose a name…" }] + listed
      some(:arrows) => listed
    }
  }

  name = chosen.first_where(name => name_key(name) == key)
    else if means_couple(key) { "The couple" } else { return listed }

  // It hides a row that has a chip's value, so this one's has a space after it.
  [Option { value: "{name} ", label: name }] + listed.filter(row => row.value != name)
}

pub view PeoplePicker(
  label: Str,
  edit names: List<Text>,
  wedding: Wedding,
  id: HtmlName = "people-picker",
  takes_focus: Bool = false,
  adds_guests: Bool = true,
) {
  var typed = ""
  var opener: Opener? = none

  fn search(text: Str) { (@typed, @opener) = (text, none) }

  fn notice_arrows(key: KeyEvent) {
    if @opener is none and key.key is "ArrowDown" | "ArrowUp" { @opener = :arrows }
  }

  fn choose(options: [Option]) {
    (@names, @opener) = ([], none)
    for name in options.flat_map(option => names_meant_by(option.value, wedding)) {
      key = name_key(name)
      if not key.is_empty() and not @names.any(other => name_key(other) == key) {
        @names.push(name)
      }
    }
  }

  <div class="field">
    <label for={id}>{label}</label>
    <MultiSelect
      id={id}
      autofocus={takes_focus}
      allows_custom={true}
      chosen={@names.map(name => Option { value: name, label: name })}
      options={options_for(@typed, @names, @opener, wedding)}
      on.search={search(value)}
      on.click={@opener = :pointer}
      on.keydown={notice_arrows(event)}
      on.change={choose(value)}
    >
      view row(option) { <Name name={option.label} groups={wedding.groups}/> }
      view chip(option) {
        <Name name={option.label} groups={wedding.groups}/>
        if ids_named(option.value, wedding).is_empty() {
          <em>
            if adds_guests and not means_couple(name_key(option.value)) {
              " new"
            } else {
              " unknown"
            }
          </em>
        }
      }
    </MultiSelect>
    if adds_guests {
      <small>"Pick from the list, or type a new name and a comma."</small>
    }
  </div>
}

// No dialog saves while this is showing.
pub view UnmarkedCouple() {
  <p class="alert danger" role="alert">
    "Nobody is marked as the couple yet. Mark them under People, or use their names."
  </p>
}

view Name(name: Str, groups: Groups) {
  if groups.named(name) is not none {
    <span class="group-icon"><Icon name={icons.users}/></span>
  }
  {name}
}
