// Saving the board as a file, and replacing it with another.
import browser
import icons { Icon }
import json
import uploads
import widgets/dialog
import widgets/menus
import widgets/toasts
import ../board_store
import ../rules/board { Board }
import ../rules/board_file
import ../rules/example

pub view BoardMenu() {
  <button
    class="ghost icon"
    aria-label="Save to a file"
    data-tip="Save to a file"
    on.click={download()}
  >
    <Icon name={icons.download}/>
  </button>
  <uploads.FileButton
    class="ghost icon"
    aria-label="Open a file"
    data-tip="Open a file"
    accept=".json"
    multiple={false}
    on.files={for file in value { open(file) }}
  >
    <Icon name={icons.folder_open}/>
  </uploads.FileButton>
  <menus.Menu class="ghost" aria-label="Start over">
    view label() {
      <Icon name={icons.file_plus}/><span class="wide-only">"Start over"</span>
    }
    <menus.MenuItem on.click={offer_to_replace(Board(board_store.board.storm), "an empty one")}>
      "Start an empty board"
    </menus.MenuItem>
    <menus.MenuItem on.click={offer_to_replace(example.district(), "the example")}>
      "Load the example"
    </menus.MenuItem>
  </menus.Menu>
}

fn download() {
  Files.download(File([json.encode(board_store.board)], "storm-board.json"))
}

action open(file: File) {
  queue if running

  if await Files.read_text(file) is some(text) and board_file.parse(text) is some(opened) {
    offer_to_replace(opened, "the one in that file")
  } else {
    toasts.show("That file isn't a storm board.", kind: :error)
  }
}

action offer_to_replace(replacement: Board, description: Text) {
  skip if running

  detail =
    "Undo can bring this one back, until you leave the page, change the board in another tab "
      + "or make {board_store.most_undo_steps} more changes. To keep it, save it to a file first."
  if await dialog.confirm("Replace this board with {description}?", detail, accept: "Replace") {
    board_store.change(current => current = copy replacement)
  }
}
