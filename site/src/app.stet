import extra/panes { Pane, Panes }
import widgets/toasts
import ./views/copy_desk { CopyDesk }
import ./views/engraving { Hatchings }
import ./views/proof_page { ProofPage }

const layout = [Pane { label: "Copy", size: 440, least: 300 }, Pane { label: "Proof", least: 480 }]

fn has_room_for_panes() -> Bool { Window.size().0 >= 900 }

var is_wide = has_room_for_panes()

task follow_window {
  loop {
    await Window.wait_for(["resize"])
    @is_wide = has_room_for_panes()
  }
}

view Page() {
  <div class="desk light" class.side-by-side={@is_wide}>
    <header class="masthead screen-only">
      <h1>"Pallet Sheet Proofreader"</h1>
      <p>"Hear of it before the driver phones."</p>
    </header>
    <main>
      if @is_wide {
        <Panes panes={layout}>
          view pane(index) {
            if index == 0 { <CopyDesk/> } else { <ProofPage/> }
          }
        </Panes>
      } else {
        <CopyDesk/>
        <ProofPage/>
      }
    </main>
    <Hatchings/>
    <toasts.ToastList/>
  </div>
}
