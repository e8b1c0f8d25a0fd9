import widgets/dialog
import widgets/shortcuts
import widgets/tabs
import widgets/toasts
import widgets/tooltips
import ./borrowing
import ./changes
import ./game
import ./my_records
import ./my_skies
import ./opening
import ./saved
import ./views/editor { Editor }
import ./views/help { Help }
import ./views/narrator { Narrator }
import ./views/night { Night }
import ./views/share { Share }
import ./views/sky_list { SkyList }
import ./views/years { Years }

// Nothing else on the page can write over the draft or the autumns' records. Files are let off
// here, since `storage.records` saves them from code that a claim can't name. Instead, package.stet
// lets only my_skies write a file.
claim never uses Storage.set except [
  saved.keep_draft,
  saved.remove_entry,
  borrowing.decide,
  saved.note_held,
  my_skies.keep_shown,
  Storage.set_file,
]

// Each of that module's writes to a sky, a record or a mark is made only for the job that needs it.
claim never uses my_skies.add except [changes.start_sky, opening.receive]
claim never uses my_skies.rehang except [changes.edit_sky, changes.retrace]
claim never uses my_skies.delete except [changes.delete_sky]
claim never uses my_skies.note_held except [my_records.note_outcome]
claim never uses my_skies.note_mark except [opening.receive]

claim never uses my_skies.change_score except [
  my_skies.rehang,
  my_skies.note_held,
  my_skies.note_mark,
]

claim before my_skies.delete(_) { dialog.confirm returned true }

type Shortcut = undo | redo

const commands: List<shortcuts.Command<Shortcut>> = [
  shortcuts.Command { id: Shortcut.undo, label: "Undo", keys: "mod+z" },
  shortcuts.Command { id: Shortcut.redo, label: "Redo", keys: "mod+shift+z" },
]

fn run(shortcut: Shortcut) {
  match shortcut {
    :undo => changes.undo()
    :redo => changes.redo()
  }
}

view Page() {
  var listener = shortcuts.Listener()

  <div
    class="page dark"
    class.loading={opening.is_loading}
    on.keydown={if @listener.press(event, commands) is some(id) { run(id) }}
  >
    <header><h1>"Antlers to Hold the Sky"</h1><nav><Years/><SkyList/></nav><Help/><Share/></header>
    <main class="stage">
      <tabs.Panel id="years" aria-label={game.sky?.name}><Night/><Narrator/></tabs.Panel>
    </main>
    <Editor/>
    <dialog.ConfirmDialog/>
    <toasts.ToastList/>
    <tooltips.Tooltips/>
  </div>
}
