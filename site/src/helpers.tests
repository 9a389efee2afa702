import json
import test_tabs { BrowserTab, TestFile, css, open_blank_tab }
import ./picture/camera { Camera, Point }
import ./rules/helpers as rules
import ./rules/neighborhood { Neighborhood }
import ./rules/notebook { Notebook }

// Opens the page in a browser that keeps this neighborhood, or else on the sample. A test's clock
// says that it's March 1.
pub fn open_page(kept: Neighborhood? = none, has_touch: Bool = false) -> BrowserTab {
  tab = open_blank_tab()
  if has_touch { tab.add_touch_screen() }
  if kept is some(neighborhood) {
    tab.store(:local, "notebook", json.encode(Notebook { ..Notebook(), neighborhood }))
  }

  tab.set_reduced_motion(true)  // Shading every frame of every change would make the tests slow.
  tab.visit("/")
  tab
}

pub fn open_street(gardens: [(Int, Int, Str)]) -> BrowserTab { open_page(rules.street(gardens)) }

pub fn open_map(kept: Neighborhood) -> BrowserTab {
  tab = open_page(kept)
  tab.click("Map")
  tab
}

pub fn summary(tab: BrowserTab) -> Text { tab.texts(css(".summary")).join("") }

// What the canvas says that its tags are.
pub fn tags(tab: BrowserTab) -> Text {
  tab.name_of(css("canvas")).replace("A tarp over the map. ", "").replace("Garden ", "")
}

// Ann's tag in "Month so far", on each of the first four days.
pub fn running_tags(tab: BrowserTab) -> Text {
  tab.click("Month so far")
  var found = List<Text>()
  for day in 1..=4 {
    tab.type("Day of the month", "{day}")
    found.push(tags(tab).cut(',').0.replace("Ann: ", ""))
  }

  found.join(" ")
}

// Types in a field, and presses Enter. A reading's field has its garden's name.
pub fn enter(tab: BrowserTab, field: Str, text: Str) {
  tab.type(field, text)
  tab.press("enter")
}

pub fn enter_days(tab: BrowserTab, garden: Str, days: Str) {
  enter(tab, "Days covered by {garden}", days)
}

pub fn choose(tab: BrowserTab, item: Str) {
  tab.click("Menu")
  tab.click(item)
}

// Opens "Share and back up", unless it's open already.
pub fn open_sharing(tab: BrowserTab) {
  if tab.count(drop_zone) == 0 { choose(tab, "Share and back up") }
}

const drop_zone = css(".drop-zone")

pub fn file(text: Str, name: Str = "dropped") -> TestFile { TestFile { name, body: text.bytes } }

// Drops the files together on "Share and back up".
pub fn drop(tab: BrowserTab, files: [TestFile]) {
  open_sharing(tab)
  for it in files {
    tab.add_file(
      it.name,
      if it.name.ends_with(".csv") { "text/csv" } else { "text/plain" },
      it.body,
    )
  }

  tab.drop_files(drop_zone, files.map(it => it.name[..]))
}

pub const canvas = css("canvas")

// Where a spot is on the canvas, when that's seen from above.
pub fn canvas_point(tab: BrowserTab, x: Int, y: Int) -> Point {
  box = tab.bounding_box(canvas)
  Camera(camera.from_above, box.width, box.height).project(F64(x), F64(y), 0.0)
}

pub fn point_on_map(tab: BrowserTab, x: Int, y: Int) {
  point = canvas_point(tab, x, y)
  tab.point_at(canvas, point.x, point.y)
}

pub fn saved(tab: BrowserTab) -> Notebook {
  text = tab.stored(:local, "notebook") else panic("nothing is saved")
  json.try_decode<Notebook>(text) else panic("what's saved can't be read")
}

// Whether the target is wholly in a window of this size. The test fails if something covers it.
pub fn is_in_sight(tab: BrowserTab, target: Str, width: Int, height: Int) -> Bool {
  if tab.count(target) == 0 { return false }
  box = tab.bounding_box(target)
  is_in_window = 0.0 <= box.x <= F64(width) - box.width and 0.0 <= box.y <= F64(height) - box.height
  if is_in_window { tab.point_at(target, box.width / 2.0, box.height / 2.0) }
  is_in_window
}
