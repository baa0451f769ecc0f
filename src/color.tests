fn is_near(found: Lab, l: F64, a: F64, b: F64) -> Bool {
  (found.l - l).abs() < 0.01 and (found.a - a).abs() < 0.01 and (found.b - b).abs() < 0.01
}

test "screen colors have their published CIELAB values" {
  expect is_near(from_screen(colors.rgb(0, 0, 0)), 0.0, 0.0, 0.0)
  expect is_near(from_screen(colors.rgb(255, 255, 255)), 100.0, 0.0, 0.0)
  expect is_near(from_screen(colors.rgb(128, 128, 128)), 53.585, 0.0, 0.0)
  expect is_near(from_screen(colors.rgb(10, 10, 10)), 2.742, 0.0, 0.0)
  expect is_near(from_screen(colors.rgb(255, 0, 0)), 53.241, 80.092, 67.203)
  expect is_near(from_screen(colors.rgb(0, 255, 0)), 87.735, -86.183, 83.179)
  expect is_near(from_screen(colors.rgb(0, 0, 255)), 32.297, 79.188, -107.86)
}

test "every screen color converts" (red: u8, green: u8, blue: u8) {
  lab = from_screen(colors.rgb(red, green, blue))
  expect difference(lab, lab) == 0
}
