// How much rain pulls the tarp all the way down, and the colors on the way there.
import ../rules/amount { Unit }

// The scale has a mark, and the tarp a contour, at each of `steps` multiples of `step`.
pub data Scale { step: Int, steps: Int }

const fewest_steps = 3
const most_steps = 7

// The shortest scale of round numbers that reaches `deepest`.
pub fn Scale.new(deepest: Int, unit: Unit) -> Scale {
  var decade = if unit == :inches { unit.size / 10 } else { unit.size }
  loop {
    for multiple in [1, 2, 5] {
      step = decade * multiple
      if deepest <= step * most_steps {
        return Scale { step, steps: max(deepest.ceil_div(step), fewest_steps) }
      }
    }

    decade *= 10
  }
}

pub fn Scale.full(self) -> Int { @step * @steps }

// A level is a share of the full sag, from 0 for dry to 1.
pub fn Scale.level(self, depth: Int) -> F64 { F64(depth) / F64(@full()) }

pub data Color { red: F64, green: F64, blue: F64 }

// Dry canvas is the color of straw, and darkens steadily through green to a deep blue.
const ramp = [
  Color { red: 244.0, green: 228.0, blue: 184.0 },
  Color { red: 168.0, green: 216.0, blue: 190.0 },
  Color { red: 84.0, green: 184.0, blue: 204.0 },
  Color { red: 44.0, green: 134.0, blue: 200.0 },
  Color { red: 38.0, green: 86.0, blue: 176.0 },
  Color { red: 46.0, green: 48.0, blue: 134.0 },
]

pub fn color_of(level: F64) -> Color {
  along = level * F64(ramp.size - 1)
  index = along.to_int_clamped(0, ramp.size - 2)
  (from, to, share) = (ramp[index], ramp[index + 1], along - F64(index))
  Color {
    red: from.red + (to.red - from.red) * share,
    green: from.green + (to.green - from.green) * share,
    blue: from.blue + (to.blue - from.blue) * share,
  }
}
