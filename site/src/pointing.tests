import test_tabs { BrowserTab, TestColor, css, wait }
import ./picture/cloth { Cloth }
import ./picture/scale { Scale }
import ./rules/tarp { Hook, hang }
import ./helpers { canvas, open_street, point_on_map }

with test_tabs

const pair = [(20, 30, "10"), (60, 30, "30"), (90, 60, "-")]

test "pointing between the gardens says how much fell there" {
  tab = open_street(pair)
  tab.click("Look from above")
  point_on_map(tab, 40, 10)
  expect tab.texts(css(".readout")) == ["About 20.0 mm here"]
  tab.hover("Play the month")
  expect not tab.has_text(css(".readout"), "About")
}

test "a total between the gardens is marked too, once it takes in a day that nobody read" {
  tab = open_street(pair)
  tab.click("Look from above")
  tab.click("Month so far")
  point_on_map(tab, 40, 10)
  expect tab.texts(css(".readout")) == ["About 20.0 mm here"]
  tab.click("Next day")
  point_on_map(tab, 40, 10)
  expect tab.texts(css(".readout")) == ["About 20.0+ mm here"]
}

test "an unhooked gauge has no say in the rain beside it" {
  tab = open_street([(20, 30, "30"), (70, 10, "10"), (70, 50, "10")])
  tab.click("Look from above")
  tab.click("Unhook Garden 1")
  point_on_map(tab, 11, 21)
  expect tab.texts(css(".readout")) == ["About 10.0 mm here"]
}

test "clicking a gauge picks out its row" {
  tab = open_street(pair)
  tab.click("Look from above")
  point_on_map(tab, 60, 30)
  tab.pointer_down()
  tab.pointer_up()
  expect tab.texts(css(".gauges .selected label")) == ["Garden 2"]
}

test "dragging turns the tarp, and isn't taken for a click" {
  tab = open_street(pair)
  tab.focus("Garden 1")
  before = List.filled_by(12, i => tab.color_at(canvas, 60.0 * F64(i + 1), 150.0))
  tab.point_at(canvas, 400.0, 200.0)
  tab.pointer_down()
  tab.point_at(canvas, 550.0, 220.0)
  tab.pointer_up()
  wait(100ms)
  expect List.filled_by(12, i => tab.color_at(canvas, 60.0 * F64(i + 1), 150.0)) != before
  expect tab.texts(css(".gauges .selected label")) == ["Garden 1"]
}

const pocket = [(40, 50, "3"), (10, 10, "3"), (80, 20, "3"), (40, 58, "30")]

fn open_pocket() -> BrowserTab {
  tab = open_street(pocket)
  tab.resize(1400, 900)
  tab
}

// Where the pocket's cloth over (40, y) is on the canvas.
fn on_slope(tab: BrowserTab, y: Int, pose: Pose = camera.from_the_side) -> Point {
  hooks = pocket.map(((x, south, read)) => Hook {
    spot: Spot { x, y: south },
    depth: if read == "3" { 3000 } else { 30_000 },
  })

  box = tab.bounding_box(canvas)
  Cloth.of(hang(hooks), Scale(30_000, :millimeters))
    .point_over(Spot { x: 40, y }, Camera(pose, box.width, box.height))
}

fn readout(tab: BrowserTab) -> Text { tab.texts(css(".readout")).join("") }

fn readout_at(tab: BrowserTab, point: Point) -> Text {
  tab.point_at(canvas, point.x, point.y)
  readout(tab)
}

test "down the steep side of a wet pocket, every point gives an amount, and the amounts climb" {
  set_time_limit(3m)
  tab = open_pocket()
  (top, bottom) = (on_slope(tab, 50), on_slope(tab, 58))
  length = top.distance(bottom)
  var amounts = List<F64>()
  for pixels in 0..length.to_int_clamped(0, 1000) {
    share = F64(pixels) / length
    point = Point { x: top.x + (bottom.x - top.x) * share, y: top.y + (bottom.y - top.y) * share }
    said = readout_at(tab, point)
    if min(point.distance(top), point.distance(bottom)) <= reach + 1.0 { continue }
    expect said.starts_with("About ")
    amounts.push(said.words().list()[1].to_float() else panic("that's a number"))
  }

  expect amounts.size > 80
    and List.filled_by(amounts.size - 1, i => i).all(i => amounts[i] <= amounts[i + 1])
  expect [53, 54, 55].map(y => readout_at(tab, on_slope(tab, y)))
    == ["About 9.8 mm here", "About 16.5 mm here", "About 23.1 mm here"]
  expect not readout_at(tab, bottom).contains("About")
}

// The plumb line ends in a yellow bead.
fn has_bead_at(tab: BrowserTab, point: Point) -> Bool {
  tab.color_at(canvas, point.x, point.y) == TestColor { r: 0xff, g: 0xd6, b: 0x66, a: 255 }
}

test "when the tarp turns under a resting pointer, the amount and the plumb line follow" {
  tab = open_pocket()
  turned = camera.from_the_side.dragged(-0.3, 0.0)
  point = on_slope(tab, 53, pose: turned)
  expect readout_at(tab, point) != "About 9.8 mm here"
  for _ in 0..3 { tab.press(",") }
  expect readout(tab) == "About 9.8 mm here" and has_bead_at(tab, point)
}

test "when the cloth changes shape under a resting pointer, the amount and the plumb line follow" {
  tab = open_street([(40, 50, "3 3"), (10, 10, "3 3"), (80, 20, "3 3"), (40, 58, "30 3")])
  tab.resize(1400, 900)
  tab.press("]")
  point = on_slope(tab, 54)
  tab.point_at(canvas, point.x, point.y)
  tab.press("[")
  expect readout(tab) == "About 16.5 mm here" and has_bead_at(tab, point)
}

test "a spot that a finger has tapped stays chosen as the tarp turns" {
  tab = open_pocket()
  point = on_slope(tab, 54)
  tab.finger_down(canvas, point.x, point.y)
  tab.finger_up()
  tab.tap("Look from above")
  expect readout(tab) == "About 16.5 mm here"
}
