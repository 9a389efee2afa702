import ./caption { Caption }
import ./rules/amount { Unit }
import ./stage { Stage }
import ./timeline { Timeline }
import ./viewing { Span }

view Page() {
  <div class="page">
    <header class="masthead">
      <h1>"The Neighborhood Rain Tarp"</h1>
      <UnitChoice/>
    </header>
    <main>
      <section class="scene panel" aria-label="The tarp">
        <header>
          <Caption/>
          <SpanChoice/>
        </header>
        <Stage/>
        <Timeline/>
      </section>
    </main>
  </div>
}

view UnitChoice() {
  <div class="segmented" role="group" aria-label="Unit">
    for unit in Unit.all {
      <button
        aria-label={unit.word}
        aria-pressed={viewing.unit == unit}
        on.click={viewing.set_unit(unit)}
      >
        {unit.symbol}
      </button>
    }
  </div>
}

view SpanChoice() {
  <div class="segmented" role="group" aria-label="What sags the tarp">
    for span in Span.all {
      <button aria-pressed={viewing.span == span} on.click={viewing.set_span(span)}>
        {span.label}
      </button>
    }
  </div>
}
