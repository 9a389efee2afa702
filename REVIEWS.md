# Reviews

## 2027-01-09, of c166286

I built the page and drove it in Chromium, with real keys, clicks and files. I tried:

- Dry spells, totals and their `≈`, `+` and `?` against a model written for this review, in 25 drawn
  neighborhoods with blanks, long readings and a year's end. All 792 garden-days agreed.
- Odd numbers, names and CSVs, a saved CSV opened again, several files at once, and far time zones.
- Undo, a reload while typing, two tabs, and damaged or full storage.
- 60 gardens at 2,000 mm a day, eight years of readings, and a CSV with 69,240 changes. None was slow.
- The table and the lists at 320 to 1,400 pixels, with long names and 60 gardens.

I found nothing wrong in the tarp, the flags, the totals or the dry spells.

### Bugs, worst first

**1. Once "couldn't be saved" is dismissed, new readings are lost with no warning.**

- *Input:* With 60 gardens, open a CSV that gives each 5 mm on every day of 2019 to 2026, and then one
  for 2018, which doesn't fit. Press Dismiss on "Your changes couldn't be saved on this device." A minute
  later, type 7 for one garden today, and open a CSV with 8 for another. Reload. Any full storage will do.
- *Right answer:* The page says that the 7 and the 8 weren't saved. README.md says that everything is kept,
  and that when there's no room "the page says that it couldn't save".
- *What it did:* Both showed on the tarp, and the only message was "Added 1 reading, and changed 0."
  After the reload both were blank. The same happens if you first make room by removing a garden in a
  second tab: the first tab still shows that garden, and still saves nothing.

**2. Cancelling three CSVs with Escape hides which files were refused and which cells were skipped.**

- *Input:* Ann has 5, 0 and 0 on January 1 to 3, 2027, Bo is on the map, and Cy has `0 (3 days)` on
  January 4. Open these five together, by the button or by dropping them, each headed `Date (mm)` and a
  name. Press Escape at each of the three questions. It takes a real Chromium, and no click in between.

  | File | Garden | Rows |
  |-|-|-|
  | a.csv, b.csv, c.csv | Ann | `2027-01-01,9` in a, `2027-01-02,9` in b, and `2027-01-03,9` in c |
  | d.csv | Bo | `2027-01-08,6` and `2027-01-09,lots` |
  | e.csv | Cy | `2027-01-03,5` and `2027-01-09,6` |

- *Right answer:* a, b and c are named as cancelled, d as refused, and Cy's January 3 as skipped, as they
  are if you click Cancel. README.md says "Each file is taken in, or named as refused or cancelled", and
  that an overlapping cell is "skipped and named".
- *What it did:* The third Escape closed "Share and back up" too. The only message was "Added 1 reading,
  and changed 0.", and opening the dialog again showed none. Nothing says that Bo's readings are missing.

**3. A saved copy that's cancelled isn't named.** This one is small, and loses nothing.

- *Input:* In a neighborhood of your own, open a saved copy and a good CSV together, and press Cancel at
  "Replace this neighborhood?".
- *Right answer:* The copy is named as cancelled, as a CSV is, by the same sentence of README.md.
- *What it did:* The dialog closed as if both had been taken in, with "Added 1 reading, and changed 0."

### For the owner to decide

README.md names each of these, so they aren't bugs. I tried them, and they could hurt someone.

- **Real dry days go with the sample.** In the sample, open Walt's own CSV with 0 on October 1 and 5, 6 on
  October 2 and 2 on November 1, and tick its change. Both 0s become blanks, since the sample had 0 there
  too, and the page calls them made-up.
- **Damaged storage can't be got back.** With the last few bytes cut off, the page shows the sample and
  a warning. After one change the warning goes, and the page has no way to reach the old text.
- **A CSV's repeated date drops a reading in silence.** Two rows for January 8, with 3 and then 7, leave 7.
  That's what a mistyped date looks like.
- **Some large mistakes aren't flagged.** Neither is in a row of 100, 100, 10, 10, 10, 10, and nor is 60 mm
  over 31 days on which both neighbors read 0.
- **The dry spell is `Unknown` each morning** until that day's reading is in, which may be just when
  someone wants to water. This is README.md's first open question.

## 2027-01-09, a second review, of 9000c4a

The code is the same as above, so I looked where that review didn't. I drove the built page in Chromium,
and tried:

- Flags, habits and the captions' predictions and limits against a model written from README.md, in 30
  drawn neighborhoods with ties, blanks and long readings. It agreed on all 2,774 checks, with their 348
  flags and 24 habits.
- Pointing at the tarp from the side, playing the month, and unhooking each gauge in turn.
- Touch at 320 to 430 pixels: the top bar, the timeline, the strip, sketching and a second finger.
- Long runs of Undo, Ctrl+Z in a field, double clicks, and going Back after another tab's change.
- Blocked storage, five other locales, dark mode and high contrast.
- 23 odd names through a CSV and a saved copy, and copies that were cut short or edited by hand.
- 60 gardens side by side, half with 31-day readings. No step took a second.

### Bugs, worst first

They're numbered on from the three above.

**4. Undo stops after 100 steps, so a replaced neighborhood is lost while the page is still open.**

- *Input:* Start your own, add Ann, and give her a reading. Choose "Show the sample", and Replace. On the
  Map tab, press Okafors' move button, and hold → for 50 paces and ← for 50, which takes a few seconds.
  Press Undo until it's disabled.
- *Right answer:* Ann and her reading come back. The question said "Undo brings them back only until you
  close the page", and README.md says that Undo ends "at a reload, or at a change in another tab".
  Neither gives a limit.
- *What it did:* Undo stopped at the sample, and Ann was nowhere in storage. With 99 paces she comes back.
  A plain reload after Replace loses her too, which README.md says and that question doesn't.

**5. Pointing at the steep side of a wet pocket gives the rain of a far-off spot.**

- *Input:* Put gardens at (40, 50), (10, 10) and (80, 20), each with 3 mm, and one at (40, 58) with 30,
  as from a slipped decimal point. Spots are paces east and south, as in a saved copy. In the opening side
  view, in a 1,400 by 900 window, move the pointer down the cloth from the first one's hook to the 30's.
- *Right answer:* The amount climbs from 3 to 30. README.md says "point anywhere for the rain there".
- *What it did:* Going down the slope, it gave 9.8, nothing, 16.5, **3.5**, **3.6**, 23.1 and **3.8**.
  Where it said "About 3.5 mm here", the cloth under the pointer was deep blue, at about 18 mm, and the
  plumb line jumped to the map's north edge. The sample's gentler slope on October 14 gave no such amount.

**6. On a narrow phone, the title runs over Undo and Redo.**

- *Input:* At 320 or 360 pixels wide, with touch, enter a reading. Then tap the word "Neighborhood" in the
  title, just past its middle.
- *Right answer:* The title and the buttons are apart, and the tap does nothing.
- *What it did:* The word is printed across Undo's arrow, and at 320 across Redo's too. The tap undid the
  reading, whose field is off the screen. The word reaches Undo at 375 and 390 as well, and is clear at 412.

**7. Ctrl+Z after placing a garden takes away another garden's name.** This one is small.

- *Input:* Start your own, click the map, type Ann and press Enter. Click the map somewhere else, press
  Ctrl+Z, and click outside the list.
- *Right answer:* The new garden goes, or nothing happens, and Ann stays. "How it works" gives that key as
  Undo, and placing the garden was the last change.
- *What it did:* The new garden stayed, and Ann was renamed "Garden 1", and saved so.

### For the owner to decide

README.md names the first two, and says nothing of the third.

- **A decimal comma can give a neighbor a reading.** Under `Date (mm),Ann,Bo,Cy`, the row `2027-01-09,4,5`,
  meant as Ann's 4.5, gives Ann 4 and Bo 5. The row is a cell short, and nothing is asked.
- **A flagged mistake passes into a neighbor's total with no `?`.** Ann has a flagged 50, two far gauges
  have 5, and Bo, next door to her, is blank. Her total is `50.0?` and his is `≈49.9`.
- **In high contrast (forced colors),** the table's strips, the timeline's bars and the legend's colors
  are all invisible.
