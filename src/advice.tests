test "lines are listed once each" {
  (size, count) = each((2, 21), (3, 35))
  lines = lines_of(1, size)
  expect lines.size == count and Set.of(lines).size == count
  expect lines.all(line => line.script == 1 and line.size() == size)
}
