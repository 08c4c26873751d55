import ./sample

// Each portrait as "title/names/is required".
fn read(text: Str) -> List<Text> {
  drafts = read_list(text, BlockId(1), sample.wedding())
  drafts.map(draft => "{draft.title}/{draft.names.join("|")}/{draft.is_required}")
}

expect read("Ann, Bo & Cy + Di, and Sandy") == ["/Ann|Bo|Cy|Di|Sandy/true"]
expect read("12. Cousins: The couple; Zoë (Optional)") == ["Cousins/Maya|Tom|Zoë/false"]
expect read("Bride's side:\r\n\r\n- Ann\r\n• Bo\r\n2) Cy") == ["/Ann/true", "/Bo/true", "/Cy/true"]
expect read("Dr. Ann") == ["/Dr. Ann/true"]
expect read("(optional)\n , ,") == []

test "any text gives at most a portrait for each line" (text: Text) {
  expect read(text).size <= text.lines().size
}

test "a list that's copied from a word processor has a tab after each bullet or number" {
  expect read("•\tCouple, Mum\n2.\tCousins: Ann") == ["/Maya|Tom|Mum/true", "Cousins/Ann/true"]
}
