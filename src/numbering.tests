test "the ranks at both ends of each group start in that group" {
  groups = [
    Group { search: 0, length: 7, count: 2 },
    Group { search: 0, length: 8, count: 0 },
    Group { search: 1, length: 7, count: 1 << 62 },
    Group { search: 1, length: 9, count: 1 },
  ]
  var descents = List.filled(2, List<Descent>())
  picks = start_descents(groups, [(1 << 62) + 2, 0, 2, 1, (1 << 62) + 1], edit descents)
  expect picks.map(pick => {
    start = descents[pick.search][pick.descent]
    (Int(pick.search), start.length_left, Int(start.rank))
  }) == [(1, 9, 0), (0, 7, 0), (1, 7, 0), (0, 7, 1), (1, 7, (1 << 62) - 1)]
}
