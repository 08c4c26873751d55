// The wedding, which is saved in the browser.
import storage
import ../rules/sample
import ../rules/wedding { Wedding, from_json }

live slot = storage.slot("wedding", sample.wedding(), from_text: from_json)

pub live wedding = @slot.value

pub fn change(make_change: pure fn(edit Wedding)) { @slot.change(make_change) }
