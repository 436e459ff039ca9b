test "an accent adds no width, however it's written" {
  expect width(each("Zoë", "Zoe\u{308}")) == width("Zoe")
}

test "a line's width or its height can limit its size" {
  expect size_to_fit("山田太郎", vec2(20.0, 14.0)) == 5.0
  expect size_to_fit("Åsa", vec2(90.0, 14.0)) == 10.0
  expect size_to_fit("e" + "\u{308}".repeat(9), vec2(90.0, 14.0)) < 3.0
}

// Chromium measures this letter as 1.17 ems above its baseline.
test "a line has room for two accents on a capital" {
  expect height("Ễ") / 2.0 + baseline_drop > 1.17
}
