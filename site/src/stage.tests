import test_tabs { BrowserTab, TestColor, wait }
import ./helpers { canvas, canvas_point, enter, open_street }

with test_tabs

const pair = [(20, 30, "10"), (60, 30, "30"), (90, 60, "-")]

// The colors for 10 mm and 30 mm, on a scale that ends at 30.
const ten = [112, 195, 199]
const thirty = [46, 48, 134]

fn color_over(tab: BrowserTab, x: Int, y: Int) -> TestColor {
  point = canvas_point(tab, x, y)
  tab.color_at(canvas, point.x, point.y)
}

// From above, the canvas has 70% of the tarp's color and 30% of the bare map's.
fn is_tinted(found: TestColor, tarp: [Int]) -> Bool {
  channels = [found.r, found.g, found.b]
  bare = [0xe9, 0xeb, 0xcf]
  List
    .filled_by(3, i => (10 * channels[i] - 7 * tarp[i] - 3 * bare[i]).abs())
    .all(miss => miss <= 40)
}

test "the canvas has each reading's color by its gauge, and no tarp on a day of blanks" {
  tab = open_street(pair)
  tab.click("Look from above")
  expect is_tinted(color_over(tab, 13, 27), ten) and is_tinted(color_over(tab, 67, 27), thirty)

  enter(tab, "Garden 1", "30")
  enter(tab, "Garden 2", "10")
  expect is_tinted(color_over(tab, 13, 27), thirty) and is_tinted(color_over(tab, 67, 27), ten)

  // This is the color of the bare map.
  tab.click("Next day")
  expect color_over(tab, 13, 27) == TestColor { r: 0xe9, g: 0xeb, b: 0xcf, a: 255 }
}

test "the moving tarp ends up on the right day, however often it's interrupted" {
  set_time_limit(2m)
  tab = open_street([(20, 30, "30 0 10"), (60, 30, "10 0 30")])
  tab.set_frame_rate(10)
  tab.set_reduced_motion(false)
  tab.click("Look from above")
  tab.click("Play the month")
  wait(1300ms)
  tab.click("Next day")
  wait(1s)
  expect is_tinted(color_over(tab, 13, 27), ten) and is_tinted(color_over(tab, 67, 27), thirty)
}

test "the canvas lets go of an unhooked gauge's reading" {
  tab = open_street([(20, 30, "30"), (70, 10, "10"), (70, 50, "10")])
  tab.click("Look from above")
  tab.click("Unhook Garden 1")
  expect is_tinted(color_over(tab, 11, 21), ten)
}
