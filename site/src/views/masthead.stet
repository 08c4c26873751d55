// The wedding's name, and the buttons that act on all of it.
import icons { Icon }
import locale
import ../state/editing
import ../state/store
import ./file_menu { FileMenu }

pub view Masthead() {
  <header>
    <hgroup>
      <p class="eyebrow">"Wedding Day Shot Timeline"</p>
      <h1>{store.wedding.title}</h1>
      <p>"{locale.date(store.wedding.date, :full)} · {store.wedding.town.label}"</p>
    </hgroup>
    <div class="row">
      <button
        class="ghost icon"
        aria-label="Undo"
        data-tip="Undo"
        disabled={not store.can_undo}
        on.click={store.undo()}
      >
        <Icon name={icons.undo_2}/>
      </button>
      <button
        class="ghost icon"
        aria-label="Redo"
        data-tip="Redo"
        disabled={not store.can_redo}
        on.click={store.redo()}
      >
        <Icon name={icons.redo_2}/>
      </button>
      <button on.click={editing.change_wedding()}>
        <Icon name={icons.calendar_clock}/>"Date and hours"
      </button>
      <button aria-label="New wedding" on.click={editing.start_wedding()}>
        <Icon name={icons.file_plus}/><span class="wide-only">"New wedding"</span>
      </button>
      <FileMenu/>
    </div>
  </header>
}
