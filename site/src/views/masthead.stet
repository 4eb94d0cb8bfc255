import icons { Icon }
import widgets/dialog
import widgets/menus
import ../desk
import ../samples { Folder }
import ./book { turn_to }
import ./guide { Guide }

pub view Masthead() {
  var shows_guide = false

  <header class="masthead screen-only">
    <h1>"Pallet Sheet Proofreader"</h1>
    <p class="motto wide-only">"Hear of it before the driver phones."</p>
    <div class="tools">
      <FolderMenu/>
      <button class="tool" on.click={@shows_guide = true}>
        <Icon name={icons.book_open}/>"Guide"
      </button>
    </div>
  </header>
  if @shows_guide { <Guide on.close={@shows_guide = false}/> }
}

view FolderMenu() {
  <menus.Menu class="tool" popup_label="Sheets">
    view label() { <Icon name={icons.folder_open}/> "Sheets and samples" }
    for folder in Folder.all key folder {
      <menus.RadioItem
        aria-label={folder.title}
        checked={folder == desk.folder}
        on.click={open(folder)}
      >
        <span class="folder">{folder.title}<small class="aside">{folder.lesson}</small></span>
      </menus.RadioItem>
    }
    if desk.is_changed_sample {
      <hr/>
      <menus.MenuItem on.click={restore()}>"Restore this sample"</menus.MenuItem>
    }
  </menus.Menu>
}

fn open(folder: Folder) {
  turn_to(0)
  desk.open(folder)
}

action restore() {
  skip if running

  detail = "That replaces its sheet and its carton list, with anything that you pasted there."
  if await dialog.confirm("Restore “{desk.folder.title}”?", detail: detail, accept: "Restore") {
    desk.restore_sample()
  }
}
