import ./group_edits { GroupDraft }
import ./groups { covers, with_drawn_groups, with_two_groups }
import ./portrait_edits { PortraitDraft }

fn listed_as_empty(wedding: Wedding) -> List<Text> {
  sections([], wedding).flat_map(section => section.lines)
}

// Nobody is in Cousins or in Far cousins, which is inside it and inside Family as well.
fn listed_for(names: List<Text>, left_out: List<Text>) -> List<Text> {
  var wedding = with_two_groups()
  for draft in [
    GroupDraft { name: "Far cousins" },
    GroupDraft { name: "Cousins", names: ["Far cousins"] },
    GroupDraft { name: "Family", names: ["Maya’s side", "Far cousins"] },
  ] {
    group_edits.save(edit wedding, draft) catch _ { panic("the names are free") }
  }

  portrait = PortraitDraft { block: blocks.BlockId(35), names, left_out }
  portrait_edits.add_all(edit wedding, [portrait, portrait])
  listed_as_empty(wedding)
}

test listed_for {
  ["Family"], []                     => ["Far cousins"]
  ["Cousins", "Family"], []          => ["Cousins", "Far cousins"]
  ["Family"], ["Cousins"]            => []
  ["Maya"], ["Cousins"]              => []
  ["Mum and Dad"], ["Anjali", "Raj"] => []
}

test "just the groups that a picture takes in, and that have no guests, are listed" (seed: u8) {
  wedding = with_drawn_groups(seed)
  expected = wedding.groups.by_id.filter_map((id, group) => {
    is_empty = not wedding.people.any(person => covers([id], person.id, wedding))
    in_coverage = wedding.blocks.any(
      block => block.content is :coverage(_, named) and covers(named, id, wedding)
    )
    in_portrait = wedding.portraits()
      .any(it => covers(it.people, id, wedding) and not covers(it.left_out, id, wedding))
    if is_empty and (in_coverage or in_portrait) { Text(group.name) } else { none }
  })

  expect listed_as_empty(wedding).sorted() == expected
}
