// The "Share and back up" dialog, where neighbors swap files.
import browser
import icons { Icon }
import uploads
import widgets/dialog
import ./downloads { download_notebook, download_readings }
import ./file_problems { FileProblems }
import ./opening { open_file }

pub var is_open = false

pub fn open() { @is_open = true }

// The dialog closes if every file is wholly taken in.
action open_files(chosen: List<File>) {
  queue if running

  var listed = 0
  for file in chosen {
    outcome = await open_file(file)
    file_problems.add(Files.name(file), outcome.problem() else continue, listed)
    listed += 1
  }

  if listed == 0 { @is_open = false }
}

pub view SharingDialog() {
  <dialog.Dialog aria-labelledby="sharing-title" on.close={@is_open = false}>
    <h2 id="sharing-title">"Share and back up"</h2>
    <FileProblems/>
    <p>"Everything stays in this browser, so neighbors swap files."</p>
    <ul class="list">
      <li>
        <div>
          "The whole neighborhood"
          <small>"The map and every reading"</small>
        </div>
        <button autofocus on.click={download_notebook()}>
          <Icon name={icons.download}/>"Save a copy"
        </button>
      </li>
      <li>
        <div>"Just the readings" <small>"For a spreadsheet"</small></div>
        <button on.click={download_readings()}><Icon name={icons.download}/>"Save a CSV"</button>
      </li>
    </ul>
    <uploads.DropZone class="empty" on.files={open_files(value)}>
      <uploads.FileButton accept=".json,.csv" on.files={open_files(value)}>
        "Open a file"
      </uploads.FileButton>
      <p class="hint">
        "A copy replaces this neighborhood. A CSV's readings are added to it. You're asked before it changes any, and its empty cells erase nothing."
      </p>
    </uploads.DropZone>
    <footer><button on.click={@is_open = false}>"Close"</button></footer>
  </dialog.Dialog>
}
