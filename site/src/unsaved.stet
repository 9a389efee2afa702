// The warning that something on the page isn't saved. It can't be dismissed, and stays in sight
// however the page is scrolled and whatever dialog is open.
import browser
import ./downloads { download_notebook }

pub view UnsavedWarning() {
  <div>
    <div class="unsaved" popover="manual" role="alert" on.mount={Window.show_above_modals(element)}>
      <p><strong>"Your changes couldn't be saved."</strong>" Save a copy to keep them."</p>
      <button class="small" on.click={download_notebook()}>"Save a copy"</button>
    </div>
  </div>
}
