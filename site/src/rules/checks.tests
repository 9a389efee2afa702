import ./amount { Unit }
import ./helpers { away, away_over_the_months_end, cross, february, march, street }
import ./month { whole_month }
import ./opinions { allowed_by }
import ./spot { Spot }

fn verdicts(gardens: [Garden]) -> List<(Int, Verdict)> {
  check_all(gardens, [march(1)])
    .filter(made => made.is_flagged())
    .map(made => (made.garden_id, made.verdict()))
}

test "a reading is a surprise only once it's past the leeway" {
  round = ["10", "14", "10", "14"]
  expect verdicts(cross("21", round)) == [] and verdicts(cross("3", round)) == []
  expect verdicts(cross("22", round)) == [(1, :wetter)]
  expect verdicts(cross("2", round)) == [(1, :drier)]
}

test "a slipped decimal point is flagged, and the gardens round it aren't" {
  expect verdicts(cross("120", ["12", "12", "12", "12"])) == [(1, :wetter)]
}

test "a wild reading next door doesn't get a garden flagged" {
  next_door = street([(20, 30, "12"), (24, 30, "120"), (60, 10, "11"), (60, 50, "13")])
  expect verdicts(next_door.gardens) == [(2, :wetter)]
}

test "a 0 on a wet day is flagged, and a blank isn't" {
  expect verdicts(cross("0", ["12", "12", "12", "12"])) == [(1, :drier)]
  expect verdicts(cross("-", ["12", "12", "12", "12"])) == []
}

test "one other gauge isn't enough to judge by" {
  expect check_all(cross("90", ["1", "-", "-", "-"]), [march(1)]).is_empty()
  expect check_all([], [march(1)]).is_empty()
}

test "a confirmed reading is still a surprise, but isn't flagged" {
  var gardens = cross("120", ["12", "12", "12", "12"])
  gardens[0].set_confirmed(march(1), true)
  made = check(gardens, 0, march(1)) else panic("it has a reading and neighbors")
  expect made.is_surprise() and not made.is_flagged()
}

// On so small a grid, gardens are often equally near each other.
type Plot = Int where 0 <= it <= 8

fn on_plots(readings: Map<Plot, Amount>) -> List<Garden> {
  readings.map((plot, amount) => {
    var garden = Garden(plot, "", Spot { x: plot % 3 * 10, y: plot / 3 * 10 })
    garden.record(march(1), amount) catch _ { panic("the day is free") }
    garden
  })
}

test "the order in which gardens were added has no say in a prediction" (
  readings: Map<Plot, Amount>,
  turn: Plot,
) {
  gardens = on_plots(readings)
  cut = min(turn, gardens.size)
  shuffled = gardens[cut..].reversed() + gardens[..cut]
  expect check_all(shuffled, [march(1)]).sorted_by(made => made.garden_id)
    == check_all(gardens, [march(1)]).sorted_by(made => made.garden_id)
}

fn in_a_row(readings: [Str]) -> List<Garden> {
  street(List.filled_by(readings.size, i => (10 + 10 * i, 30, readings[i]))).gardens
}

test "a slipped decimal point doesn't hide a false 0" {
  var gardens = in_a_row(["100", "10", "0", "10", "10", "10"])
  expect verdicts(gardens) == [(1, :wetter), (3, :drier)]

  predicted = predict(gardens, 2, march(1)) else panic("five others were read")
  expect [predicted.depth, predicted.low, predicted.high].map(it => Unit.millimeters.number(it))
    == ["15.3", "5.5", "59.7"]

  gardens[2].record(march(1), 5500)
  expect verdicts(gardens) == [(1, :wetter)]
  gardens[2].record(march(1), 5400)
  expect verdicts(gardens) == [(1, :wetter), (3, :drier)]
}

test "the wettest gauge isn't set aside if there are only two, or if another is as wet" {
  expect verdicts(in_a_row(["100", "-", "0", "10", "-", "-"])) == [(1, :wetter)]
  expect verdicts(in_a_row(["100", "100", "10", "10", "10", "10"])) == []
  expect verdicts(in_a_row(["100", "10", "0", "10", "100", "10"])).all(it => it.0 != 3)
}

// Neighbors mostly agree, or nothing would ever be too dry.
type Usual = Int where 8000 <= it <= 12_000
type Drier = Int where 0 <= it <= 8000
type Wetter = Int where 12_001 <= it <= 200_000

test "whatever is under the range that the rest allow is flagged, however wet the wettest gauge" (
  usual: Map<Plot, Usual>,
  dry: (Plot, Drier),
  wet: (Plot, Wetter),
) {
  var readings = Map<Plot, Amount>()
  for plot, amount in usual { readings[plot] = amount }
  readings[dry.0] = dry.1
  readings.swap_remove(wet.0)
  without = on_plots(readings)
  readings[wet.0] = wet.1
  flagged = verdicts(on_plots(readings))
  for position, garden in without {
    others = hooks_without(without, position, march(1))
    allowed = allowed_by(others, garden.spot) else continue
    amount = garden.amount_on(march(1)) else panic("every plot was read")
    if others.size >= 2 and amount < allowed.low { expect flagged.has((garden.id, :drier)) }
  }
}

test "only the wettest gauge is set aside, and not the next wettest as well" {
  var readings = Map<Plot, Amount>()
  for (plot, amount) in [(3, 10_476), (0, 8000), (4, 8000), (2, 2366)] { readings[plot] = amount }
  expect verdicts(on_plots(readings)) == [(2, :drier)]

  without = on_plots(readings)
  readings[1] = 12_350
  expect verdicts(on_plots(readings)) == []
  expect predict(on_plots(readings), 3, march(1))?.low
    == allowed_by(hooks_without(without, 3, march(1)), without[3].spot)?.low
}

// Ann's prediction on the 4th, and her low and high limits.
fn range_of(gardens: [Garden]) -> List<Int> {
  predicted = check(gardens, 0, march(4))?.predicted else return []
  [predicted.depth, predicted.low, predicted.high]
}

test "a long reading's prediction and limits are the sums of its days', whatever it caught" {
  ann = "2 - - {each(0, 18, 2000)}/3"
  expect range_of(away(ann).gardens) == [18_000, 7500, 28_500]

  // The dry day's low limit is -2, which counts as 0.
  expect range_of(away(ann, others: "2 0 6 8").gardens) == [14_000, 6500, 23_500]
}

test "a long reading is flagged just outside its range, and has no say in the others'" {
  (amount, is_flagged) = each((7400, true), (7500, false), (28_500, false), (28_600, true))
  var place = away("2 - - 18/3")
  place.record(1, march(4), amount)
  expect check(place.gardens, 0, march(4))?.is_flagged() == is_flagged
  expect predict(place.gardens, 1, march(4)) == predict(away("2").gardens, 1, march(4))
}

test "a long reading isn't checked if any of its days has under two other one-day readings" {
  third = each("2 4 - 8", "2 - 10/2 8")
  gardens = street([(24, 30, "2 - - 900/3"), (20, 30, "2 4 6 8"), (60, 10, third)]).gardens
  expect check(gardens, 0, march(4)) is none
}

test "a long reading has one check in each month that it touches" {
  gardens = away_over_the_months_end().gardens
  own = check_all(gardens, whole_month(each(february(1), march(1)))).filter(it => it.garden_id == 1)
  expect own.map(it => (it.period.last, it.predicted.depth, it.is_flagged()))
    == [(march(1), 8000, true)]
}
