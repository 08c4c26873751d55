// A wedding photographer's timeline, which orders the portraits and tests the day against
// sunset and the hours booked.
import widgets/dialog
import widgets/shortcuts
import widgets/toasts
import widgets/tooltips
import ./state/editing
import ./state/store
import ./views/block_dialog { BlockDialog }
import ./views/details { Details }
import ./views/finding_list { FindingList }
import ./views/group_dialog { GroupDialog }
import ./views/masthead { Masthead }
import ./views/paste_dialog { PasteDialog }
import ./views/portrait_dialog { PortraitDialog }
import ./views/timeline { Timeline }
import ./views/wedding_dialog { WeddingDialog }
import ./views/what_if { WhatIf }

type Command = undo | redo

const commands = [
  shortcuts.Command { id: Command.undo, label: "Undo", keys: "mod+z" },
  shortcuts.Command { id: Command.redo, label: "Redo", keys: "mod+shift+z" },
]

view Page() {
  var listener = shortcuts.Listener()

  fn run_shortcut(key: KeyEvent) {
    command = @listener.press(key, commands) else return
    match command {
      :undo => store.undo()
      :redo => store.redo()
    }
  }

  <main on.keydown={run_shortcut(event)}>
    <Masthead/>
    if store.is_unreadable {
      <p class="alert danger" role="alert">
        "The wedding that this browser had saved can’t be read, so this is the sample."
      </p>
    }
    <div class="board">
      <section class="paper" aria-label="Timeline"><Timeline/></section>
      <aside class="paper"><WhatIf/><FindingList/></aside>
    </div>
    <Details/>
    <Editor/>
    <dialog.ConfirmDialog/>
    <toasts.ToastList/>
    <tooltips.Tooltips/>
  </main>
}

// A dialog is handed its own wedding, and never reads the store's, which may be another by now.
view Editor() {
  editor = editing.editor else return
  wedding = editing.own_wedding

  match editor {
    :wedding => <WeddingDialog wedding={wedding}/>
    :new_wedding => <WeddingDialog wedding={wedding} is_new/>
    :paste(block) => <PasteDialog block={block} wedding={wedding}/>
    :block(opened) => <BlockDialog opened={opened} wedding={wedding}/>
    :group(draft) => <GroupDialog initial={draft} wedding={wedding}/>
    :portrait(draft) => <PortraitDialog initial={draft} wedding={wedding}/>
  }
}
