import ./stage { Stage }

view Page() {
  <div class="page">
    <header class="masthead">
      <h1>"The Neighborhood Rain Tarp"</h1>
    </header>
    <main>
      <section class="scene panel" aria-label="The tarp"><Stage/></section>
    </main>
  </div>
}
