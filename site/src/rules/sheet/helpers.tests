import ../amount { Amount }
import ../helpers { march, street }
import ../neighborhood { Neighborhood }
import ./comparing { changes_in }
import ./merging { Merged, merge }

pub const pair = street([(10, 10, "5 - 0"), (20, 20, "- - 127")])
pub const unread = street([(10, 10, ""), (20, 20, "")])

// Merges a sheet with every change ticked.
pub fn merge_all(into: Neighborhood, text: Str) -> Merged {
  merge(into, text, Set.of(changes_in(into, text)))
}

// A sheet with these cells for the first garden, each on its day of March.
pub fn sheet_of(cells: [(Int, Str)]) -> Text {
  "Date (mm),Garden 1\n" + cells.map(((day, cell)) => "{march(day)},{cell}\n").join("")
}

// With so few days and amounts, a generated sheet often repeats a day or what's already known.
pub table Filling | written: Str | amount: Amount? {
  empty           | ""           | none
  spaces          | "  "         | none
  quoted          | "\"\""       | none
  dry             | "0"          | 0
  wet             | "5"          | 5000
  wetter          | " 7.25"      | 7250
}

pub type Day = Int where 1 <= it <= 4
pub data Line { day: Day, first: Filling, second: Filling, is_cut_short: Bool }
