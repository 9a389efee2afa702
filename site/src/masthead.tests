import test_tabs { css }
import ./helpers { enter, open_page }
import ./rules/helpers as rules

with test_tabs

const title = css("h1")

// The bar has more in it on the sample than on a neighborhood of one's own.
const own = rules.neighbors([""])

test "on a phone, tapping anywhere on the title undoes nothing, and tapping Undo does" {
  set_time_limit(3m)
  (kept, garden) = each((some(own), "Ann"), (none, "Walt"))
  tab = open_page(kept, has_touch: true)
  tab.resize(each(320, 360, 375, 390), 700)
  was = tab.value(garden)
  enter(tab, garden, "7")
  expect not tab.overflows_horizontally(title)

  box = tab.bounding_box(title)
  for across in 0..=14 {
    for down in [0.25, 0.75] {
      tab.finger_down(title, 1.0 + (box.width - 2.0) * F64(across) / 14.0, box.height * down)
      tab.finger_up()
    }
  }

  expect tab.value(garden) == "7"
  tab.tap("Undo")
  expect tab.value(garden) == was
}

// Everything in the top bar that has words or can be pressed.
const parts = css(".masthead :is(h1, hgroup p, .invitation span, button)")

test "from 320 pixels up, nothing in the top bar overlaps or is cut off" {
  set_time_limit(3m)
  tab = open_page(each(some(own), none), has_touch: each(false, true))

  // The layout changes at 640 and 992.
  widths = List.filled_by(20, i => 320 + 10 * i) + [375, 412, 560, 639, 640, 768, 991, 992, 1400]
  for width in widths {
    tab.resize(width, 700)
    expect not tab.overflows_horizontally(parts) and not tab.overflows_horizontally(css("html"))
    boxes = tab.bounding_boxes(parts)
    for i, box in boxes {
      expect 0.0 <= box.x <= F64(width) - box.width and not boxes[..i].any(it => it.overlaps(box))
    }
  }
}
