import test_tabs { BrowserTab, css }
import ./helpers { canvas, canvas_point, enter, open_map, point_on_map, saved, tags }
import ./rules/helpers as rules

with test_tabs

const pair = rules.street([(20, 30, "10"), (60, 30, "30")])

fn drag_on_map(tab: BrowserTab, from: (Int, Int), to: (Int, Int)) {
  point_on_map(tab, from.0, from.1)
  tab.pointer_down()
  point_on_map(tab, to.0, to.1)
  tab.pointer_up()
}

fn places(tab: BrowserTab) -> List<Text> {
  saved(tab).neighborhood.gardens.map(garden => "{garden.name} {garden.spot.x},{garden.spot.y}")
}

test "a click adds a garden there, ready to be named" {
  tab = open_map(pair)
  drag_on_map(tab, (40, 50), (40, 50))
  expect tab.is_focused("Name of Garden 3")
  tab.press("J")
  tab.press("o")
  tab.press("enter")
  expect places(tab) == ["Garden 1 20,30", "Garden 2 60,30", "Jo 40,50"]
  expect tags(tab) == "1: 10.0, 2: 30.0, Jo: blank"
}

test "a garden is dragged as one step, and not off the map or onto another" {
  tab = open_map(pair)
  drag_on_map(tab, (20, 30), (60, 30))
  drag_on_map(tab, (40, 10), (50, 10))
  expect tab.is_disabled("Undo")
  drag_on_map(tab, (20, 30), (-3, 12))
  expect places(tab) == ["Garden 1 0,12", "Garden 2 60,30"]
  tab.click("Undo")
  expect places(tab) == ["Garden 1 20,30", "Garden 2 60,30"]
}

test "a drag that's interrupted changes nothing" {
  set_time_limit(2m)
  tab = open_map(pair)
  (from, to) = (canvas_point(tab, 20, 30), canvas_point(tab, 30, 50))
  tab.finger_down(canvas, from.x, from.y)
  tab.finger_move(canvas, to.x, to.y)
  match each("call", "escape", "second finger") {
    "call" => tab.cancel_touch()
    "escape" => {
      tab.press("escape")
      tab.finger_up()
    }
    else => {
      tab.finger_down(canvas, 500.0, 100.0, finger: 2)
      tab.finger_up()
      tab.finger_up(finger: 2)
    }
  }

  expect places(tab) == ["Garden 1 20,30", "Garden 2 60,30"] and tab.is_disabled("Undo")
}

test "streets and trees are drawn, and rubbed out" {
  tab = open_map(pair)
  tab.click("Street")
  drag_on_map(tab, (10, 10), (70, 10))
  tab.click("Trees")
  drag_on_map(tab, (10, 50), (18, 50))
  expect saved(tab).sketch.marks.map(mark => (mark.kind, mark.spots.size))
    == [(:street, 21), (:tree, 3)]

  tab.click("Eraser")
  drag_on_map(tab, (40, 2), (40, 20))
  drag_on_map(tab, (20, 30), (20, 30))
  expect saved(tab).sketch.marks.map(mark => mark.kind) == [:tree] and places(tab).size == 2
}

test "gardens can be added, moved and removed by the keyboard" {
  tab = open_map(pair)
  tab.press_in("Add a garden", "enter")
  tab.press_in("Move Garden 1 with the arrow keys", "shift+down")
  tab.press("left")
  tab.press_in("Remove Garden 2", "enter")
  tab.press_in("Remove", "enter")
  expect tab.count(css("aside :focus")) == 1
  expect places(tab) == ["Garden 1 19,35", "Garden 3 88,56"]
}

test "a name that's taken is refused" {
  tab = open_map(pair)
  enter(tab, "Name of Garden 2", "garden 1")
  expect tab.texts(css("li [role=alert]")) == ["Another garden has that name."]
  expect tab.value("Name of Garden 2") == "Garden 2"
}
