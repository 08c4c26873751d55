// Adds many portraits at once, from a pasted list.
import ../rules/blocks { BlockId }
import ../rules/naming { lacks_couple_for }
import ../rules/pasted_list { read_list }
import ../rules/portrait_edits
import ../rules/wedding { Wedding }
import ../state/editing
import ./dialog_form { DialogForm }
import ./people_picker { UnmarkedCouple }

const example = """
  Couple, Mum, Dad
  Cousins: Couple, Ann, Bo and Cy (optional)
  """

pub view PasteDialog(block: BlockId, wedding: Wedding) {
  var text = ""

  live list = read_list(@text, block, wedding)
  live drafts = @list.drafts
  live strangers = portrait_edits.strangers_in(@drafts, wedding)
  live lacks_couple =
    lacks_couple_for(@drafts.flat_map(draft => draft.names + draft.left_out), wedding)
  live has_lost_block = wedding.block(block)?.is_portraits() != true

  fn add() {
    finished = copy @drafts
    editing.save(saved => portrait_edits.add_all(edit saved, finished))
  }

  <DialogForm
    label="Paste a list"
    save_label="Add {@drafts.size.with_noun("portrait", "portraits")}"
    can_save={not (@drafts.is_empty() or @has_lost_block or @lacks_couple)}
    on.save={add()}
  >
    <h2>"Paste a list"</h2>
    <label>
      "One portrait to a line"
      <textarea
        aria-label="One portrait to a line"
        autofocus
        placeholder={example}
        value={edit @text}
      ></textarea>
      <small>
        "Put commas between the names of guests or groups, and “except” before any to leave out. A line may begin with a title and a colon. To make a portrait optional, put “(optional)” at the start of its line, in its title or at the end."
      </small>
    </label>
    if not @list.skipped.is_empty() { <SkippedLines lines={@list.skipped}/> }
    // A misspelled name would quietly become a second guest, so the new ones are shown
    // beforehand.
    if not @strangers.new_guests.is_empty() {
      <p class="alert new-names">"New guests: {@strangers.new_guests.join(", ")}"</p>
    }
    if not @strangers.unknown.is_empty() {
      <p class="alert warning unknown-names">
        "Unknown, so not left out: {@strangers.unknown.join(", ")}"
      </p>
    }
    if @lacks_couple { <UnmarkedCouple/> }
    if @has_lost_block { <p class="alert danger">"This block has been removed."</p> }
  </DialogForm>
}

view SkippedLines(lines: [Text]) {
  <div class="alert warning skipped">
    <p role="status">
      if lines.size == 1 {
        "1 line is skipped because it names nobody:"
      } else {
        "{lines.size} lines are skipped because they name nobody:"
      }
    </p>
    <ul>
      for i, line in lines key i { <li>{line}</li> }
    </ul>
  </div>
}
