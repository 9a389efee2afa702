import ../rules/checks
import ../rules/helpers { march, street }

const row = street([(20, 10, "10"), (40, 30, "90"), (60, 50, "10")])
const made = checks.check_all(row.gardens, [march(1)])
const to_hundred = Scale { step: 20_000, steps: 5 }
const side_view = Camera(camera.from_the_side, 800.0, 560.0)

// Whether a label with this text can be seen at this x and y of the map, this many paces up.
fn is_labeled(subject: scene.Subject, text: Str, x: F64, y: F64, height: F64) -> Bool {
  sheet = Cloth.of(scene.tarp_of(row, subject), to_hundred)
  pins = scene.pins_of(row.gardens, made, subject, :millimeters)
  labels_for(side_view, sheet, to_hundred, pins, none).any(label => {
    is_there = label.at.distance(side_view.project(x, y, height)) < 0.01
    label.text == text and label.opacity == 1.0 and is_there
  })
}

// A dry tarp is 45 paces up, and each 10 mm of this scale lowers it by 1.8.
test "a reading's tag hangs over its garden, at the sag for that reading" {
  expect is_labeled(:one_day(march(1)), "10.0", 60.0, 50.0, 43.2)
  expect is_labeled(:one_day(march(1)), "90.0 ?", 40.0, 30.0, 28.8)
  expect is_labeled(:one_day(march(1)), "Garden 1", 20.0, 10.0, 0.0)
}

test "a total with a flagged reading has one ? on its tag" {
  expect is_labeled(:month_through(march(1)), "90.0?", 40.0, 30.0, 28.8)
}

test "an unhooked reading stays where it was, and the tarp springs up to the prediction" {
  expect is_labeled(:unhooked(march(1), 1), "read 90.0", 40.0, 30.0, 28.8)
  expect is_labeled(:unhooked(march(1), 1), "≈10.0", 40.0, 30.0, 43.2)
}
