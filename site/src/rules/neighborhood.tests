import ./helpers { march, street }

test "two gardens can't share a spot" {
  var both = street([(10, 10, ""), (20, 20, "")])
  expect both.add_garden(Spot { x: 10, y: 10 }) fails Refusal.spot_taken
  expect both.move_garden(2, Spot { x: 10, y: 10 }) fails Refusal.spot_taken
  both.move_garden(2, Spot { x: 11, y: 10 })
  expect both.gardens.map(garden => garden.spot.x) == [10, 11]
}

test "each garden has a name of its own" {
  var both = street([(10, 10, ""), (20, 20, "")])
  both.rename_garden(1, " Garden 3 ")
  expect both.rename_garden(2, "garden 3") fails Refusal.name_taken
  expect both.rename_garden(2, " ") fails Refusal.name_blank
  expect both.rename_garden(2, "x".repeat(25)) fails Refusal.name_too_long
  _ = both.add_garden(Spot { x: 30, y: 30 })
  expect both.gardens.map(garden => garden.name) == ["Garden 3", "Garden 2", "Garden 4"]
}

test "a confirmation lasts until the amount changes" {
  var one = street([(10, 10, "5")])
  one.set_confirmed(1, march(1), true)
  one.record(1, march(1), 5000)
  expect one.gardens[0].is_confirmed_on(march(1))
  one.record(1, march(1), 6000)
  expect not one.gardens[0].is_confirmed_on(march(1))
}

test "a change to a garden that's gone does nothing" {
  var both = street([(10, 10, "5"), (20, 20, "7")])
  both.remove_garden(1)
  both.remove_garden(1)
  both.record(1, march(1), 9000)
  expect both.gardens.map(garden => (garden.id, garden.amount_on(march(1)))) == [(2, some(7000))]
}

test "what's saved reads back, unless it has been edited to break a rule" {
  both = street([(10, 10, "5 - 0"), (20, 10, "7")])
  saved = json.encode(both)
  expect json.try_decode<Neighborhood>(saved) == both
  expect json.try_decode<Neighborhood>(saved.replace(`"x":20`, `"x":10`)) is none
  expect json.try_decode<Neighborhood>(saved.replace("7000", "-7000")) is none
  expect json.try_decode<Neighborhood>(saved.replace(`"x":20`, `"x":97`)) is none
  expect json.try_decode<Neighborhood>(saved.replace(`"id":2`, `"id":1`)) is none
}

test "a map is full at 60 gardens, and a copy that has more is refused" {
  var full = street(List.filled_by(60, i => (i, 10, "")))
  expect full.add_garden(Spot { x: 90, y: 60 }) fails Refusal.full
  extra = json.encode(Garden(99, "One more", Spot { x: 90, y: 60 }))
  with_extra = json.encode(full).replace(`"gardens":[`, "\"gardens\":[{extra},")
  expect json.try_decode<Neighborhood>(with_extra) is none

  full.remove_garden(1)
  with_room = json.encode(full).replace(`"gardens":[`, "\"gardens\":[{extra},")
  expect json.try_decode<Neighborhood>(with_room)?.gardens.size == 60
}

test "readings stay with their gardens as others are moved, renamed, removed and added" {
  var three = street([(10, 10, "1 -"), (20, 20, "2 0"), (30, 30, "- 3")])
  three.move_garden(2, Spot { x: 5, y: 5 })
  three.rename_garden(2, "Garden 9")
  three.remove_garden(1)
  _ = three.add_garden(Spot { x: 10, y: 10 })
  expect three.gardens.map(it => (it.name[..], it.amount_on(march(1)), it.amount_on(march(2)))) == [
    ("Garden 9", some(2000), some(0)),
    ("Garden 3", none, some(3000)),
    ("Garden 4", none, none),
  ]
}

test "a garden can be added to an opened copy, whatever ids it has" {
  id = each(Int.max_value(), Int.min_value(), 0, 3, 4)
  edited = json.encode(street([(10, 10, ""), (20, 20, "")])).replace(`"id":2`, "\"id\":{id}")
  var opened = json.try_decode<Neighborhood>(edited) else panic("any two ids are allowed")
  added = opened.add_garden(Spot { x: 30, y: 30 })
  expect opened.gardens.map(garden => garden.id) == [1, id, added] and added != 1 and added != id
}
