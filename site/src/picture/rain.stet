// Draws rain falling on the tarp, thickest where the most was measured. It's only decoration.
import browser
import ../rules/spot { Spot }
import ./camera { Camera, pole_height }
import ./cloth { Cloth, height_of }
import ./pen { Pen, stroke }

// `rainfall` is the one day's rain, even while the tarp shows the month's.
pub data Rain { rainfall: Cloth, seconds: F64 }

const drops = 900
const cloud_height = pole_height + 16.0
const falls_a_second = 1.7
const drop_length = 2.6

pub fn draw_rain(pen: Pen, eye: Camera, sheet: Cloth, rain: Rain) {
  pen.begin_path()
  for drop in 0..drops {
    spot = Spot.nearest(scatter(drop, 0.7549) * camera.width, scatter(drop, 0.5698) * camera.height)
    if scatter(drop, 0.4142) >= rain.rainfall.level_at(spot) { continue }

    fallen = (scatter(drop, 0.3028) + rain.seconds * falls_a_second) % 1.0
    landing = height_of(sheet.level_at(spot))
    z = cloud_height + (landing - cloud_height) * fallen
    (head, tail) = (eye.over(spot, z), eye.over(spot, z + drop_length))
    pen.move_to(tail.x - 1.5, tail.y)
    pen.line_to(head.x, head.y)
  }

  stroke(pen, "rgb(40 90 150 / 0.3)", 2.2)
  stroke(pen, "rgb(255 255 255 / 0.75)", 1.0)
}

// Multiples of an awkward fraction spread evenly from 0 to 1, and are the same in every frame.
fn scatter(drop: Int, fraction: F64) -> F64 { (F64(drop) * fraction + 0.5) % 1.0 }
