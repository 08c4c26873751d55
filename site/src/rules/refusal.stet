// Why a change to a guest or a group is refused, and how the page says so.
import ./naming { Bearer, Meaning }

pub type Refusal =
  | name_not_free(bearer: Bearer, typed: Text, meaning: Meaning)
  | inside_itself(Text)
  | one_of_the_couple(Text)
  | outdated

pub fn Refusal.reason(self) -> Text {
  match self {
    :name_not_free(bearer, typed, meaning) => why_not_free(bearer, typed, meaning)
    :inside_itself(name) => "That would put {name} inside itself."
    :one_of_the_couple(name) => "{name} is one of the couple, and can’t be turned into a group."
    :outdated => "Another tab has changed or removed this group. Cancel, and open it again."
  }
}

// A guest's refusal gives the name as it was typed, and a group's gives it as it's saved.
fn why_not_free(bearer: Bearer, typed: Str, meaning: Meaning) -> Text {
  match (bearer, meaning) {
    (:guest, :nobody) => "Everyone needs a name."
    (:group, :nobody) => "A group needs a name."
    (_, :couple) =>
      "“Couple” and “The couple” always mean the couple, so a {bearer.name} needs another name."
    (:guest, :guest(_, _)) =>
      "There’s already someone called {typed}. Add a surname to tell them apart."
    (:guest, :group(_, _)) => "There’s already a group called {typed}."
    (:group, :guest(_, saved)) => "There’s already a guest called {saved}."
    (:group, :group(_, saved)) => "There’s already a group called {saved}."
  }
}
