import test_tabs { BrowserTab, css }
import ./helpers { enter, enter_days, open_page, open_street, running_tags, summary, tags }
import ./rules/helpers as rules

with test_tabs

const steady = "10 10 10 10 10 10"

const slips = [
  (48, 32, "10 100 10 0"),
  (28, 32, steady),
  (68, 32, steady),
  (48, 12, steady),
  (48, 52, steady),
]

const anns_row = css(".month tbody tr", showing: "Ann")
const second_look_tab = css("[role=tab]", showing: "Second look")

fn second_look(gardens: [(Int, Int, Str)]) -> BrowserTab {
  tab = open_street(gardens)
  tab.click(second_look_tab)
  tab
}

test "the month's surprises are listed with their predictions" {
  tab = second_look(slips)
  expect tab.texts(css(".flag-count")) == ["2"]
  expect tab.texts(css(".verdict"))
    == ["28 readings in March were each predicted from the other gauges. 2 deserve another look."]
  expect tab.texts(css(".surprise h3")) == ["Garden 1, Mar 2", "Garden 1, Mar 4"]
  expect tab.texts(css(".surprise p")) == [
    "Read 100.0 mm, where the others predict 10.0. Did a decimal point slip?",
    "Read 0 mm, where the others predict 10.0. Was it really read? If not, it should be blank.",
  ]

  tab.click("Show me Garden 1, Mar 4")
  expect tab.is_visible("Garden 1, unhooked on Mar 4")
}

test "correcting a reading takes you to its field, and clears the flag" {
  tab = second_look(slips)
  tab.click("Correct Garden 1, Mar 2")
  expect tab.is_focused("Garden 1") and tab.value("Garden 1") == "100"
  enter(tab, "Garden 1", "10")
  expect tab.texts(css(".flag-count")) == ["1"] and tags(tab).starts_with("1: 10.0,")
}

test "a reading that's right stays on the tarp, and can be flagged again" {
  tab = second_look(slips)
  tab.click("It's right: Garden 1, Mar 2")
  expect tab.texts(css(".confirmed span")) == ["Garden 1, Mar 2: 100.0 mm is right."]
  expect tab.texts(css(".days .flagged")) == ["4"]
  tab.type("Day of the month", "2")
  expect tags(tab).starts_with("1: 100.0,")
  tab.click("Flag again: Garden 1, Mar 2")
  expect tab.texts(css(".flag-count")) == ["2"]
}

test "a gauge that always runs low is pointed out, though none of its readings is flagged" {
  tab = second_look([(48, 32, "7 7 6 7 7 7"), (8, 32, steady), (88, 32, steady)])
  expect tab.count(css(".surprise")) == 0 and tab.count(css(".flag-count")) == 0
  expect tab.texts(css(".habit h3")) == ["Garden 1 runs low"]
  expect tab.texts(css(".habit p"))[0].starts_with("Over 6 wet days, it typically caught 70% of")
}

test "with too few readings, it says what's needed" {
  tab = second_look([(48, 32, "7"), (8, 32, "90")])
  expect tab.texts(css(".verdict"))
    == ["Nothing in March can be checked yet. That takes 3 readings on the same day."]
}

test "a catch after some blanks can be said to cover them, which one Undo reverses" {
  set_time_limit(2m)
  tab = open_page(rules.away("2 - - 18"))
  expect running_tags(tab).ends_with(" ≈30.0?")
  tab.click(second_look_tab)
  tab.click("It covers 3 days: Ann, Mar 4")
  expect tab.count(css(".surprise")) == 0 and running_tags(tab) == "2.0 ≈6.0 ≈12.0 20.0"
  expect tab.texts(anns_row) == ["Ann Unknown 20.0 mm 4 of 4 Too soon"]

  tab.click("One day")
  tab.click("Readings")
  expect tab.texts(css(".prediction")) == ["≈18.0", "≈8.0", "≈8.0", "≈8.0"]
  expect summary(tab) == "8.0 mm. 3 of 4 gauges read, and 1 more over several days."
  tab.click("Undo")
  expect tab.texts(css(".flag-count")) == ["1"]
}

test "only a one-day reading that's too wet, after blanks that follow a reading, has that offer" {
  set_time_limit(2m)
  ann = each("2 - - 0", "- - - 18", "2 4 6 18", "2 - - 180/2", "- 6/2 - 30")
  tab = open_page(rules.away(ann))
  tab.click(second_look_tab)
  expect tab.texts(css(".surprise button"))[3..]
    == if ann == "- 6/2 - 30" { ["It covers 2 days"] } else { [] }
}

test "a flagged long reading has one card, which leads to its last day" {
  set_time_limit(2m)
  tab = open_page(rules.away("2 - - 180/3"))
  tab.click(second_look_tab)
  expect tab.texts(css(".surprise p"))
    == ["Read 180.0 mm over 3 days, where the others predict 18.0. Did a decimal point slip?"]
  tab.click("Show me Ann, Mar 2 to Mar 4")
  expect tab.is_visible("Ann, unhooked from Mar 2 to Mar 4")
    and tab.value("Day of the month") == "4"
  expect summary(tab)
    == "It read 180.0 mm over 3 days. The others predict 18.0, and allow 7.5 to 28.5. That's surprisingly wet."
  tab.click("Hook it back")
  expect running_tags(tab) == "2.0 ≈42.0? ≈102.0? 182.0?"

  tab.click("It's right: Ann, Mar 2 to Mar 4")
  expect running_tags(tab) == "2.0 ≈42.0 ≈102.0 182.0"
  tab.click("Readings")
  enter_days(tab, "Ann", "2")
  expect running_tags(tab).ends_with(" ≈186.0?")
}

test "a catch on days that were dry all round is flagged in each total that has a share" {
  expect running_tags(open_page(rules.away("2 - - 18/3", others: "2 0 0 0")))
    == "2.0 ≈8.0? ≈14.0? 20.0?"
}

test "a reading over a month's end has a card in both, and either one confirms it" {
  set_time_limit(2m)
  card = "Ann, Feb 27 to Mar 1"
  tab = open_page(rules.away_over_the_months_end())
  tab.click("Previous month")
  expect tab.texts(anns_row) == ["Ann Unknown ≈12.0+? mm 2 of 28 Too soon"]
  tab.click(second_look_tab)
  expect tab.texts(css(".surprise h3")) == [card]
  tab.click("Correct {card}")
  expect tab.is_visible("Monday, March 1, 2027") and tab.value("Ann") == "24"
  expect tab.texts(css(".prediction.flagged")) == ["≈8.0"]
  tab.click("Month so far")
  expect tags(tab).starts_with("Ann: ≈12.0?,")

  tab.click(second_look_tab)
  in_february = each(false, true)
  if in_february { tab.click("Previous month") }
  tab.click("It's right: {card}")
  tab.click(if in_february { "Next month" } else { "Previous month" })
  expect tab.count(css(".surprise")) == 0 and not tab.has_text(anns_row, "?")
}

test "a card asks what might have gone wrong, going by how far off the reading is" {
  set_time_limit(2m)
  (ann, others, read, predicted, question) = each(
    ("3", "10", "3.0 mm", "10.0", "Did it spill, or was it read early?"),
    ("33", "10", "33.0 mm", "10.0", "A sprinkler, two days' rain, or a real cloudburst?"),
    ("34", "10", "34.0 mm", "10.0", "Did a decimal point slip?"),
    (
      "- 40/2",
      "10 10",
      "40.0 mm over 2 days",
      "20.0",
      "A sprinkler, still more days' rain, or a real cloudburst?",
    ),
  )

  tab = open_page(rules.away(ann, others))
  tab.click(second_look_tab)
  expect tab.texts(css(".surprise p"))
    == ["Read {read}, where the others predict {predicted}. {question}"]
}

fn open_with_ann_running_high(days: Int) -> BrowserTab {
  (ann, others) = ("13 ".repeat(days), "10 ".repeat(days))
  tab = open_page(rules.away(ann, others))
  tab.click(second_look_tab)
  tab
}

test "a gauge that runs high on five wet days has the only card" {
  tab = open_with_ann_running_high(5)
  expect tab.count(css(".flag-count")) == 0 and tab.texts(css(".pane li h3")) == ["Ann runs high"]
  expect tab.texts(css(".pane li p"))
    == ["Over 5 wet days, it typically caught 130% of its prediction. Does something drip into it?"]
}

test "four wet days are too soon to tell a habit" {
  tab = open_with_ann_running_high(4)
  expect tab.count(css(".pane li")) == 0
  expect tab.count(css(".month tbody tr", showing: "Too soon")) == 4
}
