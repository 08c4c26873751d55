// The wedding, which is saved in the browser.
import storage
import ../rules/sample
import ../rules/wedding { from_json }

live slot = storage.slot("wedding", sample.wedding(), from_text: from_json)

pub live wedding = @slot.value
