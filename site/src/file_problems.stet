// The list of files that weren't wholly taken in, which stays until it's dismissed.

// The latest lot of files comes first. The list is kept outside the dialog, since a browser may
// close that along with a question.
var problems = List<Text>()

// Lists a file after the `earlier` ones of its lot, or what's left of those after a Dismiss.
pub fn add(file_name: Str, problem: Str, earlier: Size) {
  @problems.insert(min(earlier, @problems.size), "{file_name}: {problem}")
}

// This is in the dialog while that's open, and otherwise at the top of the page.
pub view FileProblems() {
  if @problems.is_empty() { return }

  <section class="file-problems" aria-label="Files that weren't wholly taken in">
    <header>
      <strong>"{@problems.size.with_noun("file", "files")} not wholly taken in"</strong>
      <button class="small" aria-label="Dismiss this list" on.click={@problems.clear()}>
        "Dismiss"
      </button>
    </header>
    <div>
      for i, problem in @problems key i { <p role="alert">{problem}</p> }
    </div>
  </section>
}
