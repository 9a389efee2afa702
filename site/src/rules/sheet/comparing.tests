import ./helpers { pair }

test "a later row that agrees with what's here leaves nothing to ask" {
  expect changes_in(pair, "Date (in),Garden 1\n2027-03-01,2\n2027-03-01,0.197\n").is_empty()
}
