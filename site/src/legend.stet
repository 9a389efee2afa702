// The key to the tarp's colors. It has a swatch for each contour.
import ./picture/scale { color_of }
import ./store
import ./viewing

pub view Legend() {
  <ol class="legend" aria-label="The tarp's colors, in {store.unit.word}">
    <li class="unit" aria-hidden="true">{store.unit.symbol}</li>
    for step in 0..=viewing.scale.steps {
      depth = step * viewing.scale.step
      color = color_of(viewing.scale.level(depth))
      <li class="step">
        <span style.background-color="rgb({color.red} {color.green} {color.blue})"></span>
        {store.unit.in_full(depth)}
      </li>
    }
  </ol>
}
