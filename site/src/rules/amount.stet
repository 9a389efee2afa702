// Amounts of rain, and how people write them.

// Rain is counted in thousandths of a millimeter. That keeps both 0.1 mm and 0.01 in exact, and
// lets the rules work in whole numbers, where nothing is lost to a float's rounding.
pub const millimeter = 1000
pub const inch = 25_400

// The wettest day on record anywhere had 1,825 mm. A reading of several days has the same limit.
pub const most_in_a_reading = 2000 * millimeter

// What one gauge caught for one reading, over one day or several, or a day's share of that.
pub type Amount = Int where 0 <= it <= most_in_a_reading

// The rain of up to a month, such as a total or the sum of some days' predictions.
pub type Depth = Int where 0 <= it <= 31 * most_in_a_reading

pub table Unit | symbol: Str | word: Str     | size: Int  | places: Int {
  millimeters  | "mm"        | "Millimeters" | millimeter | 1
  inches       | "in"        | "Inches"      | inch       | 2
}

pub table Mistake | advice: Str {
  not_a_number    | "Write a number such as 4.5, with up to three decimals, or leave it blank."
  negative        | "Rain can't be less than 0."
  too_much        | "That's more than has ever fallen in a day."
}

type Thousandths = Decimal(3)

// Reads what someone wrote down for a gauge. A blank is no reading, which isn't the same as 0.
pub fn Unit.parse(self, text: Str) -> Amount? {
  claim text.is_blank() == (succeeds and result is none)

  if text.is_blank() { return none }
  number = Thousandths.read(text.trim().replace(",", ".")) else fail Mistake.not_a_number
  if number.units < 0 { fail Mistake.negative }
  if number.units > most_in_a_reading { fail Mistake.too_much }
  amount = Amount.of((number.units * @size + 500) / 1000) else fail Mistake.too_much
  amount
}

// The number with all the digits that `parse` takes, for a field or a file. A trace that's less
// than the last of them is rounded up, since 0 would be a dry day.
pub fn Unit.in_full(self, depth: Int) -> Text {
  if depth == 0 { return "0" }
  var text = @to_places(max(depth, @size / 1000), 3)
  while text.ends_with("0") { text.truncate(text.size - 1) }
  text.strip_suffix(".") else text
}

// The depth from one of a gauge's marks to the next.
pub fn Unit.mark(self) -> Int { @size / 10.pow(@places) }

// The number as a gauge is marked. A little rain is never rounded to look like none.
pub fn Unit.number(self, depth: Int) -> Text {
  if depth == 0 { return "0" }
  if 2 * depth < @mark() { return "<{@to_places(@mark(), @places)}" }
  @to_places(depth, @places)
}

pub fn Unit.show(self, depth: Int) -> Text { "{@number(depth)} {@symbol}" }

fn Unit.to_places(self, depth: Int, places: Int) -> Text {
  steps = 10.pow(places)
  rounded = (depth * steps + @size / 2) / @size
  "{rounded / steps}.{(rounded % steps).zero_pad(places)}"
}
