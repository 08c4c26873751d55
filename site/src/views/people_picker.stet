// A field for several people, which takes the names of new guests too.
import text_search
import unicode
import widgets/combobox { MultiSelect, Option }
import ../rules/blocks { Person }
import ../state/store

// A name that's typed in another case still means the guest who's already on the list.
fn option_for(name: Str) -> Option {
  spelling: Text = store.wedding.person_named(name)?.name else name
  Option { value: spelling, label: spelling }
}

// Enter picks the first, so that has to be the name that was typed in full if there is one.
fn people_matching(typed: Str) -> List<Person> {
  key = unicode.name_key(typed)
  found = store.wedding.people.filter(person => text_search.contains(person.name, typed))
  found.sorted_by(person => {
    name = unicode.name_key(person.name)
    (name != key, not name.starts_with(key))
  })
}

pub view PeoplePicker(label: Str, edit names: List<Text>, takes_focus: Bool = false) {
  var typed = ""

  live matches = people_matching(@typed.trim())

  fn choose(options: [Option]) {
    @names = []
    for option in options { @names.push_unique(option_for(option.value).value) }
  }

  <div class="field">
    <label for="people-picker">{label}</label>
    <MultiSelect
      id="people-picker"
      autofocus={takes_focus}
      allows_custom={true}
      chosen={@names.map(name => option_for(name))}
      options={@matches.map(person => option_for(person.name))}
      on.search={@typed = value}
      on.change={choose(value)}
    >
      view chip(option) {
        {option.label}
        if store.wedding.person_named(option.value) is none { <em>" new"</em> }
      }
    </MultiSelect>
    <small>"Pick from the list, or type a new name and a comma."</small>
  </div>
}
