type Count = Size where it <= 2

test "the cycles that had each of two changes often enough are those that a search finds" (
  counts: List<(Count, Count)>,
) {
  (first_needed, second_needed) = (each(1, 2), each(1, 2))
  var (first, second) = (Tally {}, Tally {})
  var expected = List<Size>()
  for cycle, (one, other) in counts {
    for _ in 0..one { first.add(cycle) }
    for _ in 0..other { second.add(cycle) }
    if one >= first_needed and other >= second_needed { expected.push(cycle) }
  }

  found = second.narrow(first.narrow(Selection.first(counts.size), first_needed), second_needed)
  expect List.filled_by(found.size, rank => found.at(rank)) == expected
}

test "a regular change takes no more room as the log grows" {
  var twice = Tally {}
  for at in 0..1000 { twice.add(at / 2) }
  expect twice.runs.size == 2
}
