// Says why a block isn't where it was put, or doesn't have all of its time.
import ../rules/blocks { BlockId }
import ../rules/wording
import ../state/planning
import ../state/store

pub view Explanation(id: BlockId) {
  live sentences = wording.explain(id, planning.timetable, planning.findings, store.wedding)

  if not @sentences.is_empty() { <p class="alert explanation">{@sentences.join(" ")}</p> }
}
