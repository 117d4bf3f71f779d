test "a shelf matches a count that's kept for each day" (at_first: i8, changes: List<(u8, i8)>) {
  var shelf = Shelf(at_first), counts = List.filled(8, i128(at_first))
  for (day, units) in changes {
    shelf.add_from(day % 8, units)
    for edit count in counts[day % 8..] { count += units }
  }

  for day, count in counts {
    expect shelf.on(day) == count and shelf.lowest_from(day) == counts[day..].min()
  }
}
