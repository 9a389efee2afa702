import json
import test_tabs { BrowserTab, css, open_blank_tab }
import ./rules/helpers as rules
import ./rules/notebook { Notebook }
import ./rules/sketch { Sketch }

// Opens the page on these gardens (see rules/helpers.tests). A test's clock says that it's March 1.
pub fn open_street(gardens: [(Int, Int, Str)]) -> BrowserTab {
  tab = open_blank_tab()
  saved = Notebook { neighborhood: rules.street(gardens), sketch: Sketch {} }
  tab.store(:local, "notebook", json.encode(saved))
  tab.set_reduced_motion(true)  // Shading every frame of every change would make the tests slow.
  tab.visit("/")
  tab
}

pub fn summary(tab: BrowserTab) -> Text { tab.texts(css(".summary")).join("") }

// What the canvas says that its tags are.
pub fn tags(tab: BrowserTab) -> Text {
  tab.name_of(css("canvas")).replace("A tarp over the map. ", "").replace("Garden ", "")
}

pub fn enter(tab: BrowserTab, garden: Int, reading: Str) {
  tab.type("Garden {garden}", reading)
  tab.press("enter")
}
