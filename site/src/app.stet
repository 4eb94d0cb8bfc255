import extra/panes { Pane, Panes }
import widgets/dialog
import widgets/shortcuts
import widgets/toasts
import ./views/book { Book, turn_by }
import ./views/copy_desk { CopyDesk, redo, undo }
import ./views/engraving { Hatchings }
import ./views/masthead { Masthead }

const layout = [Pane { label: "Copy", size: 440, least: 300 }, Pane { label: "Proof", least: 480 }]

fn has_room_for_panes() -> Bool { Window.size().0 >= 900 }

var is_wide = has_room_for_panes()

task follow_window {
  loop {
    await Window.wait_for(["resize"])
    @is_wide = has_room_for_panes()
  }
}

type Action = next_page | previous_page | undo | redo

const commands = [
  shortcuts.Command { id: Action.next_page, label: "Next page", keys: "right" },
  shortcuts.Command { id: Action.previous_page, label: "Previous page", keys: "left" },
  shortcuts.Command { id: Action.undo, label: "Undo", keys: "mod+z" },
  shortcuts.Command { id: Action.redo, label: "Redo", keys: "mod+shift+z" },
]

fn run(chosen: Action) {
  match chosen {
    :next_page => turn_by(1)
    :previous_page => turn_by(-1)
    :undo => undo()
    :redo => redo()
  }
}

view Page() {
  var listener = shortcuts.Listener()

  <div
    class="desk light"
    class.side-by-side={@is_wide}
    on.keydown={if @listener.press(event, commands) is some(chosen) { run(chosen) }}
  >
    <Masthead/>
    <main>
      if @is_wide {
        <Panes panes={layout} class="copy-and-proof">
          view pane(index) {
            if index == 0 { <CopyDesk/> } else { <Book/> }
          }
        </Panes>
      } else {
        <CopyDesk/>
        <Book/>
      }
    </main>
    <Hatchings/>
    <toasts.ToastList/>
    <dialog.ConfirmDialog/>
  </div>
}
