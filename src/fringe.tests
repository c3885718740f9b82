test "every shape has a grade of its own, and a higher grade has more states" {
  for size in 0..frontier.slot_count {
    for fours in 0..=size {
      grade = grade_of(u8(16 * size + fours))
      expect grade != no_move and shapes_by_grade[grade] == 16 * size + fours
      expect states_by_grade[grade] == Int(3).pow(size - fours) * Int(4).pow(fours)
    }
  }

  expect states_by_grade.is_sorted()
}
