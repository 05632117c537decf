import system { FakeStdout }

test "two hundred offers are said in four lines" {
  var stdout = FakeStdout.new()
  code = with Console = edit stdout { main() }
  expect code == 0
  expect stdout.out.utf8_lossy().lines() == [
    "200 offers in 4 lines:",
    "$20: size XS..L; color red, green, blue, black; warehouse 1..10; except (M, green, 7)",
    "$9: size M; color green; warehouse 7",
    "$24: size XL; color red, green, blue, black; warehouse 1..8",
    "$27: size XL; color red, green, blue, black; warehouse 9, 10",
  ]
}
