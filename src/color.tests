fn is_near(found: Lab, l: F64, a: F64, b: F64) -> Bool {
  (found.l - l).abs() < 0.01 and (found.a - a).abs() < 0.01 and (found.b - b).abs() < 0.01
}

test "screen colors have their published CIELAB values" {
  expect is_near(from_screen(colors.rgb(0, 0, 0)), 0.0, 0.0, 0.0)
  expect is_near(from_screen(colors.rgb(255, 255, 255)), 100.0, 0.0, 0.0)
  expect is_near(from_screen(colors.rgb(128, 128, 128)), 53.585, 0.0, 0.0)
  expect is_near(from_screen(colors.rgb(10, 10, 10)), 2.742, 0.0, 0.0)
  expect is_near(from_screen(colors.rgb(255, 0, 0)), 53.241, 80.092, 67.203)
  expect is_near(from_screen(colors.rgb(0, 255, 0)), 87.735, -86.183, 83.179)
  expect is_near(from_screen(colors.rgb(0, 0, 255)), 32.297, 79.188, -107.86)
}

test "every screen color converts" (red: u8, green: u8, blue: u8) {
  found = from_screen(colors.rgb(red, green, blue))
  expect difference(found, found) == 0 and ciede2000(found, found) == 0.0
}

fn lab(l: F64, a: F64, b: F64) -> Lab { Lab { l, a, b } }

// These pairs are from the test data of Sharma, Wu and Dalal.
test "differences agree with CIEDE2000's published values" {
  (one, other, published) = each(
    (lab(50.0, 2.6772, -79.7751), lab(50.0, 0.0, -82.7485), 2.0425),
    (lab(50.0, 2.8361, -74.02), lab(50.0, 0.0, -82.7485), 3.4412),
    (lab(50.0, -1.3802, -84.2814), lab(50.0, 0.0, -82.7485), 1.0),
    (lab(50.0, 0.0, 0.0), lab(50.0, -1.0, 2.0), 2.3669),
    (lab(50.0, 2.49, -0.001), lab(50.0, -2.49, 0.0009), 7.1792),
    (lab(50.0, 2.49, -0.001), lab(50.0, -2.49, 0.0011), 7.2195),
    (lab(50.0, -0.001, 2.49), lab(50.0, 0.0009, -2.49), 4.8045),
    (lab(50.0, -0.001, 2.49), lab(50.0, 0.0011, -2.49), 4.7461),
    (lab(50.0, 2.5, 0.0), lab(50.0, 0.0, -2.5), 4.3065),
    (lab(50.0, 2.5, 0.0), lab(73.0, 25.0, -18.0), 27.1492),
    (lab(50.0, 2.5, 0.0), lab(61.0, -5.0, 29.0), 22.8977),
    (lab(50.0, 2.5, 0.0), lab(56.0, -27.0, -3.0), 31.903),
    (lab(50.0, 2.5, 0.0), lab(58.0, 24.0, 15.0), 19.4535),
    (lab(60.2574, -34.0099, 36.2677), lab(60.4626, -34.1751, 39.4387), 1.2644),
    (lab(63.0109, -31.0961, -5.8663), lab(62.8187, -29.7946, -4.0864), 1.263),
    (lab(22.7233, 20.0904, -46.694), lab(23.0331, 14.973, -42.5619), 2.0373),
    (lab(90.8027, -2.0831, 1.441), lab(91.1528, -1.6435, 0.0447), 1.4441),
    (lab(2.0776, 0.0795, -1.135), lab(0.9033, -0.0636, -0.5514), 0.9082),
  )
  expect (ciede2000(one, other) - published).abs() < 0.0001
  expect (ciede2000(other, one) - published).abs() < 0.0001
}

test "a difference is rounded down" {
  expect difference(lab(50.0, 2.5, 0.0), lab(73.0, 25.0, -18.0)) == 27.14
  expect difference(lab(0.0, 0.0, 0.0), lab(100.0, 0.0, 0.0)) == 100
}

test "any two colors have a difference, which is the same both ways" (one: Lab, other: Lab) {
  expect difference(one, other) == difference(other, one)
}

test "the most extreme colors have a difference" {
  one = lab(each(0.0, 100.0), each(-200.0, 0.0, 200.0), each(-200.0, 0.0, 200.0))
  other = lab(0.0, each(-200.0, 0.0, 200.0), each(-200.0, 0.0, 200.0))
  expect (difference(one, other) == 0) == (one == other)
}
