// Saving the neighborhood as a file.
import browser
import json
import ./rules/sheet/writing { write_sheet }
import ./store

pub fn download_readings() {
  // Without the byte-order mark, Excel garbles names that aren't ASCII.
  sheet = "\u{feff}" + write_sheet(store.gardens, store.unit)
  Files.download(File([sheet], "rain-readings.csv"))
}

pub fn download_notebook() {
  Files.download(File([json.encode(store.book)], "rain-tarp.json"))
}
