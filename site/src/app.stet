import widgets/dialog
import widgets/toasts
import widgets/tooltips
import ./caption { Caption }
import ./changes { ChangesDialog }
import ./commands
import ./file_problems { FileProblems }
import ./masthead { Masthead }
import ./month_table { MonthTable }
import ./sharing
import ./side_panel { SidePanel }
import ./sketching { Tools }
import ./stage { Stage }
import ./store
import ./timeline { Timeline }
import ./unsaved { UnsavedWarning }
import ./viewing { Span }

view Page() {
  <div
    class="page"
    class.has-warning={store.has_unsaved_changes}
    on.keydown={commands.press(event)}
  >
    if store.has_unsaved_changes { <UnsavedWarning/> }
    <Masthead/>
    if not sharing.is_open { <FileProblems/> }
    if store.is_damaged {
      <p class="alert warning" role="alert">
        "What this browser had saved couldn't be read, so this is the sample. If you have a copy, open it from the menu."
      </p>
    }
    <main>
      <section id="scene" class="scene panel" aria-label="The tarp">
        <header>
          <Caption/>
          if viewing.unhooked is none {
            <SpanChoice/>
          } else {
            <button on.click={viewing.hook_back()}>"Hook it back"</button>
          }
        </header>
        <Stage/>
        if viewing.is_sketching { <Tools/> } else { <Timeline/> }
      </section>
      <SidePanel/>
      <MonthTable/>
    </main>
    <ChangesDialog/>
    <dialog.ConfirmDialog/>
    <toasts.ToastList/>
    <tooltips.Tooltips/>
  </div>
}

view SpanChoice() {
  <div class="segmented" role="group" aria-label="What sags the tarp">
    for span in Span.all {
      <button aria-pressed={viewing.span == span} on.click={viewing.set_span(span)}>
        {span.label}
      </button>
    }
  </div>
}
