import test_tabs { BrowserTab, css, wait }
import ./helpers { canvas, open_street, point_on_map, saved }

with test_tabs

const pair = [(20, 30, "10"), (60, 30, "30")]

fn press_all(tab: BrowserTab, keys: Str) {
  for key in keys.split(' ') { tab.press(key) }
}

test "the keys find the rain anywhere, and turn the tarp" {
  tab = open_street(pair)
  before = List.filled_by(12, i => tab.color_at(canvas, 60.0 * F64(i + 1), 150.0))
  press_all(tab, ". . . .")
  wait(100ms)
  expect List.filled_by(12, i => tab.color_at(canvas, 60.0 * F64(i + 1), 150.0)) != before

  // The marker starts in the middle of the map, at 48, 32. This is halfway between the gardens.
  tab.press_in("Month so far", "tab")
  press_all(tab, "shift+left left left left up")
  expect tab.texts(css(".readout")) == ["About 20.0 mm here"]
  tab.press("tab")
  expect not tab.has_text(css(".readout"), "About")
}

test "every tool does with the keys what it does with a pointer" {
  set_time_limit(5m)
  tool = each("Gardens", "Street", "Stream", "Houses", "Trees", "Eraser")
  tab = open_street([(48, 32, "10")])
  tab.click("Map")
  tab.click("Trees")
  point_on_map(tab, 58, 32)
  tab.pointer_down()
  tab.pointer_up()
  before = saved(tab)

  tab.click(tool)
  point_on_map(tab, 48, 32)
  tab.pointer_down()
  point_on_map(tab, 53, 32)
  point_on_map(tab, 58, 32)
  tab.pointer_up()
  by_pointer = saved(tab)
  tab.click("Undo")

  tab.press_in(canvas, "enter")
  press_all(tab, "shift+right shift+right enter")
  expect saved(tab) == by_pointer and by_pointer != before
}

test "a stroke by the keys isn't steered by the mouse, and is called off by leaving it" {
  set_time_limit(2m)
  tab = open_street(pair)
  tab.click("Map")
  tab.click("Street")
  tab.press_in(canvas, "enter")
  point_on_map(tab, 10, 10)
  ending = each("enter", "escape", "tab")
  press_all(tab, "shift+down {ending}")
  tab.press_in(canvas, "shift+down")
  expect saved(tab).sketch.marks.map(mark => mark.spots.map(spot => (spot.x, spot.y)))
    == if ending == "enter" { [[(48, 32), (48, 35)]] } else { [] }
  expect tab.is_visible("The arrow keys point, and Enter presses.")
}
