import ./helpers { street }

const names = [
  "Ann",
  "ann",
  " Ann ",
  "Bo",
  "",
  " ",
  "\u{a0}",
  "Zoë",
  "Zoe\u{308}",
  "éééééééééééééééééééééééé",
  "éééééééééééééééééééééééée",
]

test "a copy opens just if its names could have been typed on the map" {
  chosen = [each(names), each(names), each(names)]
  var typed = street([(10, 10, "1"), (20, 20, "2"), (30, 30, "3")]), are_accepted = true
  var text = json.encode(Notebook { ..Notebook(), neighborhood: typed })
  for i, name in chosen {
    text = text.replace("Garden {i + 1}", name)
    typed.rename_garden(i + 1, name) catch _ { are_accepted = false }
  }

  if are_accepted {
    expect read_copy(text).neighborhood.gardens.map(it => it.name[..]) == chosen
  } else {
    expect read_copy(text) fails CopyProblem { .. }
  }
}
