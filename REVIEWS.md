# Reviews

## 2027-01-09, of c166286

I built the page and drove it in Chromium, with real keys, clicks and files. I tried:

- Dry spells, totals and their `≈`, `+` and `?` against a model written for this review, in 25 drawn
  neighborhoods with blanks, long readings and a year's end. All 792 garden-days agreed.
- Odd numbers, names and CSVs, a saved CSV opened again, several files at once, and far time zones.
- Undo, a reload while typing, two tabs, and damaged or full storage.
- 60 gardens at 2,000 mm a day, eight years of readings, and a CSV with 69,240 changes. None was slow.
- The table and the lists at 320 to 1,400 pixels, with long names and 60 gardens.

I found nothing wrong in the tarp, the flags, the totals or the dry spells.

### Bugs, worst first

**1. Once "couldn't be saved" is dismissed, new readings are lost with no warning.**

- *Input:* With 60 gardens, open a CSV that gives each 5 mm on every day of 2019 to 2026, and then one
  for 2018, which doesn't fit. Press Dismiss on "Your changes couldn't be saved on this device." A minute
  later, type 7 for one garden today, and open a CSV with 8 for another. Reload. Any full storage will do.
- *Right answer:* The page says that the 7 and the 8 weren't saved. README.md says that everything is kept,
  and that when there's no room "the page says that it couldn't save".
- *What it did:* Both showed on the tarp, and the only message was "Added 1 reading, and changed 0."
  After the reload both were blank. The same happens if you first make room by removing a garden in a
  second tab: the first tab still shows that garden, and still saves nothing.

**2. Cancelling three CSVs with Escape hides which files were refused and which cells were skipped.**

- *Input:* Ann has 5, 0 and 0 on January 1 to 3, 2027, Bo is on the map, and Cy has `0 (3 days)` on
  January 4. Open these five together, by the button or by dropping them, each headed `Date (mm)` and a
  name. Press Escape at each of the three questions. It takes a real Chromium, and no click in between.

  | File | Garden | Rows |
  |-|-|-|
  | a.csv, b.csv, c.csv | Ann | `2027-01-01,9` in a, `2027-01-02,9` in b, and `2027-01-03,9` in c |
  | d.csv | Bo | `2027-01-08,6` and `2027-01-09,lots` |
  | e.csv | Cy | `2027-01-03,5` and `2027-01-09,6` |

- *Right answer:* a, b and c are named as cancelled, d as refused, and Cy's January 3 as skipped, as they
  are if you click Cancel. README.md says "Each file is taken in, or named as refused or cancelled", and
  that an overlapping cell is "skipped and named".
- *What it did:* The third Escape closed "Share and back up" too. The only message was "Added 1 reading,
  and changed 0.", and opening the dialog again showed none. Nothing says that Bo's readings are missing.

**3. A saved copy that's cancelled isn't named.** This one is small, and loses nothing.

- *Input:* In a neighborhood of your own, open a saved copy and a good CSV together, and press Cancel at
  "Replace this neighborhood?".
- *Right answer:* The copy is named as cancelled, as a CSV is, by the same sentence of README.md.
- *What it did:* The dialog closed as if both had been taken in, with "Added 1 reading, and changed 0."

### For the owner to decide

README.md names each of these, so they aren't bugs. I tried them, and they could hurt someone.

- **Real dry days go with the sample.** In the sample, open Walt's own CSV with 0 on October 1 and 5, 6 on
  October 2 and 2 on November 1, and tick its change. Both 0s become blanks, since the sample had 0 there
  too, and the page calls them made-up.
- **Damaged storage can't be got back.** With the last few bytes cut off, the page shows the sample and
  a warning. After one change the warning goes, and the page has no way to reach the old text.
- **A CSV's repeated date drops a reading in silence.** Two rows for January 8, with 3 and then 7, leave 7.
  That's what a mistyped date looks like.
- **Some large mistakes aren't flagged.** Neither is in a row of 100, 100, 10, 10, 10, 10, and nor is 60 mm
  over 31 days on which both neighbors read 0.
- **The dry spell is `Unknown` each morning** until that day's reading is in, which may be just when
  someone wants to water. This is README.md's first open question.
