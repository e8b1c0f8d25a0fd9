import widgets/dialog
import widgets/shortcuts
import widgets/tabs
import widgets/toasts
import widgets/tooltips
import ./game
import ./my_skies
import ./saved
import ./views/editor { Editor }
import ./views/help { Help }
import ./views/narrator { Narrator }
import ./views/night { Night }
import ./views/share { Share }
import ./views/sky_list { SkyList }
import ./views/years { Years }

// Nothing else on the page can write over the draft or the autumns' records. The player's skies are
// files, which `storage.records` saves by itself.
claim never uses Storage.set except [
  saved.keep_draft,
  saved.remove_entry,
  saved.borrow,
  saved.note_held,
  my_skies.keep_shown,
  Storage.set_file,
]

claim before my_skies.delete(_) { dialog.confirm returned true }

type Shortcut = undo | redo

const commands: List<shortcuts.Command<Shortcut>> = [
  shortcuts.Command { id: Shortcut.undo, label: "Undo", keys: "mod+z" },
  shortcuts.Command { id: Shortcut.redo, label: "Redo", keys: "mod+shift+z" },
]

fn run(shortcut: Shortcut) {
  match shortcut {
    :undo => game.undo_change()
    :redo => game.redo_change()
  }
}

view Page() {
  var listener = shortcuts.Listener()

  <div
    class="page dark"
    class.loading={game.is_loading}
    on.keydown={if @listener.press(event, commands) is some(id) { run(id) }}
  >
    <header><h1>"Antlers to Hold the Sky"</h1><nav><Years/><SkyList/></nav><Help/><Share/></header>
    <main class="stage">
      <tabs.Panel id="years" aria-label={game.sky?.name}><Night/><Narrator/></tabs.Panel>
    </main>
    <Editor/>
    <dialog.ConfirmDialog/>
    <toasts.ToastList/>
    <tooltips.Tooltips/>
  </div>
}
