import ./fixtures { day, days_on, north, south }

test "a machine's entries are those of the span, by date and then as they were recorded" {
  history = [(2, "d"), (3, "late"), (0, "b"), (-1, "early"), (0, "a"), (1, "c")].map(
    ((offset, text)) => Entry { day: days_on(offset), machine: north.id, modules: [], text }
  ) + [Entry { day, machine: south.id, modules: [], text: "elsewhere" }]

  span = Span { first: day, last: days_on(2) }
  expect entries_in(span, north.id, history).map(entry => entry.text) == ["b", "a", "c", "d"]
}
