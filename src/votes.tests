fn tag(id: Int, cousin: Str, name: Str) -> Tag { Tag { id, cousin, name, key: name.lower_ascii() } }

expect tally([]).is_empty()

test "a name with one vote is kept beside the majority's" {
  names = tally([tag(1, "Ann", "Rose"), tag(2, "Bo", "ROSE"), tag(3, "Cy", "Lily")])
  expect names.values().map(each => (each.name, each.voters.size)) == [("Rose", 2), ("Lily", 1)]
}

test "naming a face alike on two scans is one vote" {
  names = tally([tag(1, "Ann", "Rose"), tag(2, "Ann", "Rose")])
  expect names["rose"].voters.keys() == ["Ann"] and names["rose"].earlier.is_empty()
}

test "a cousin who disagrees with themselves votes for their latest name, and both are kept" {
  names = tally([tag(2, "Ann", "Lily"), tag(1, "Ann", "Rose")])
  expect names["lily"].voters.keys() == ["Ann"] and names["lily"].earlier.is_empty()
  expect names["rose"].voters.is_empty() and names["rose"].earlier.keys() == ["Ann"]
}

test "a cousin who went back to their first name is only a voter for it" {
  names = tally([tag(1, "Ann", "Rose"), tag(2, "Ann", "Lily"), tag(3, "Ann", "Rose")])
  expect names["rose"].voters.keys() == ["Ann"] and names["rose"].earlier.is_empty()
  expect names["lily"].voters.is_empty()
}
