import json
import test_tabs { BrowserTab, css, open_blank_tab }
import ./helpers { write_down }
import ./rules/helpers as rules
import ./rules/notebook { Notebook }

with test_tabs

const title = css("h1")

// Opens the sample, or a neighborhood of one's own. Each has a garden named Walt.
fn open(is_sample: Bool, has_touch: Bool) -> BrowserTab {
  tab = open_blank_tab()
  if has_touch { tab.add_touch_screen() }
  if not is_sample {
    neighborhood = rules.named(rules.street([(20, 30, "")]), ["Walt"])
    tab.store(:local, "notebook", json.encode(Notebook { ..Notebook(), neighborhood }))
  }

  tab.set_reduced_motion(true)
  tab.visit("/")
  tab
}

test "on a phone, tapping anywhere on the title undoes nothing, and tapping Undo does" {
  set_time_limit(3m)
  tab = open(each(false, true), true)
  tab.resize(each(320, 360, 375, 390), 700)
  was = tab.value("Walt")
  write_down(tab, "Walt", "7")
  expect not tab.overflows_horizontally(title)

  box = tab.bounding_box(title)
  for across in 0..=14 {
    for down in [0.25, 0.75] {
      tab.finger_down(title, 1.0 + (box.width - 2.0) * F64(across) / 14.0, box.height * down)
      tab.finger_up()
    }
  }

  expect tab.value("Walt") == "7"
  tab.tap("Undo")
  expect tab.value("Walt") == was
}
