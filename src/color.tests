import random

fn is_near(found: Lab, l: F64, a: F64, b: F64) -> Bool {
  (found.l - l).abs() < 0.01 and (found.a - a).abs() < 0.01 and (found.b - b).abs() < 0.01
}

test "screen colors have their published CIELAB values" {
  expect is_near(from_screen(colors.rgb(0, 0, 0)), 0.0, 0.0, 0.0)
  expect is_near(from_screen(colors.rgb(255, 255, 255)), 100.0, 0.0, 0.0)
  expect is_near(from_screen(colors.rgb(128, 128, 128)), 53.585, 0.0, 0.0)
  expect is_near(from_screen(colors.rgb(10, 10, 10)), 2.742, 0.0, 0.0)
  expect is_near(from_screen(colors.rgb(255, 0, 0)), 53.241, 80.092, 67.203)
  expect is_near(from_screen(colors.rgb(0, 255, 0)), 87.735, -86.183, 83.179)
  expect is_near(from_screen(colors.rgb(0, 0, 255)), 32.297, 79.188, -107.86)
}

test "every screen color converts" (red: u8, green: u8, blue: u8) {
  found = from_screen(colors.rgb(red, green, blue))
  expect difference(found, found) == 0 and ciede2000(found, found) == 0.0
}

fn lab(l: F64, a: F64, b: F64) -> Lab { Lab { l, a, b } }

// These pairs are from the test data of Sharma, Wu and Dalal.
test "differences agree with CIEDE2000's published values" {
  (one, other, published) = each(
    (lab(50.0, 2.6772, -79.7751), lab(50.0, 0.0, -82.7485), 2.0425),
    (lab(50.0, 2.8361, -74.02), lab(50.0, 0.0, -82.7485), 3.4412),
    (lab(50.0, -1.3802, -84.2814), lab(50.0, 0.0, -82.7485), 1.0),
    (lab(50.0, 0.0, 0.0), lab(50.0, -1.0, 2.0), 2.3669),
    (lab(50.0, 2.49, -0.001), lab(50.0, -2.49, 0.0009), 7.1792),
    (lab(50.0, 2.49, -0.001), lab(50.0, -2.49, 0.001), 7.1792),
    (lab(50.0, 2.49, -0.001), lab(50.0, -2.49, 0.0011), 7.2195),
    (lab(50.0, -0.001, 2.49), lab(50.0, 0.0009, -2.49), 4.8045),
    (lab(50.0, -0.001, 2.49), lab(50.0, 0.001, -2.49), 4.8045),
    (lab(50.0, -0.001, 2.49), lab(50.0, 0.0011, -2.49), 4.7461),
    (lab(50.0, 2.5, 0.0), lab(50.0, 0.0, -2.5), 4.3065),
    (lab(50.0, 2.5, 0.0), lab(73.0, 25.0, -18.0), 27.1492),
    (lab(50.0, 2.5, 0.0), lab(61.0, -5.0, 29.0), 22.8977),
    (lab(50.0, 2.5, 0.0), lab(56.0, -27.0, -3.0), 31.903),
    (lab(50.0, 2.5, 0.0), lab(58.0, 24.0, 15.0), 19.4535),
    (lab(60.2574, -34.0099, 36.2677), lab(60.4626, -34.1751, 39.4387), 1.2644),
    (lab(63.0109, -31.0961, -5.8663), lab(62.8187, -29.7946, -4.0864), 1.263),
    (lab(22.7233, 20.0904, -46.694), lab(23.0331, 14.973, -42.5619), 2.0373),
    (lab(90.8027, -2.0831, 1.441), lab(91.1528, -1.6435, 0.0447), 1.4441),
    (lab(2.0776, 0.0795, -1.135), lab(0.9033, -0.0636, -0.5514), 0.9082),
  )
  expect (ciede2000(one, other) - published).abs() < 0.0001
  expect (ciede2000(other, one) - published).abs() < 0.0001
}

test "a difference is rounded down" {
  expect difference(lab(50.0, 2.5, 0.0), lab(73.0, 25.0, -18.0)) == 27.14
  expect difference(lab(0.0, 0.0, 0.0), lab(100.0, 0.0, 0.0)) == 100
}

test "any two colors have a difference, which is the same both ways" (one: Lab, other: Lab) {
  expect difference(one, other) == difference(other, one)
}

test "the most extreme colors have a difference" {
  (darkest, lightest, edge) = each((0.0, 100.0, 200.0), (-100.0, 200.0, 1000.0))
  one = lab(each(darkest, lightest), each(-edge, 0.0, edge), each(-edge, 0.0, edge))
  other = lab(darkest, each(-edge, 0.0, edge), each(-edge, 0.0, edge))
  expect (difference(one, other) == 0) == (one == other)
}

// The formula is largest for opposite hues, and varies with which ones they are.
test "the most extreme colors of any two hues have a difference" {
  rim = List
    .filled_by(101, at => F64(20 * at - 1000))
    .flat_map(part => [(part, -1000.0), (part, 1000.0), (-1000.0, part), (1000.0, part)])
  for (a, b) in rim {
    expect rim.all(other => difference(lab(-100.0, a, b), lab(200.0, other.0, other.1)) < 500)
  }
}

// A color as a chart gives it, in whole hundredths, so that hues can be compared exactly.
data Measured { l: Int, a: Int, b: Int }

fn Measured.to_lab(self) -> Lab { lab(F64(@l) / 100.0, F64(@a) / 100.0, F64(@b) / 100.0) }
fn Measured.is_gray(self) -> Bool { @a == 0 and @b == 0 }
fn Measured.has_hue_under_180(self) -> Bool { @b > 0 or @b == 0 and @a > 0 }

// Whether `high`'s hue is over 180 degrees more than `low`'s.
fn is_past_opposite(low: Measured, high: Measured) -> Bool {
  low.has_hue_under_180() and not high.has_hue_under_180() and low.a * high.b < low.b * high.a
}

// Equations 2 to 22 of Sharma, Wu and Dalal, case by case. It shares no code with `ciede2000`, and
// rounding has no say in which way it goes around the circle of hues.
fn by_the_paper(first: Measured, second: Measured) -> F64 {
  one = first.to_lab()
  other = second.to_lab()
  c_ab = (one.a.hypot(one.b) + other.a.hypot(other.b)) / 2.0
  g = 0.5 * (1.0 - (c_ab.powi(7) / (c_ab.powi(7) + 6_103_515_625.0)).sqrt())
  c_1 = ((1.0 + g) * one.a).hypot(one.b)
  c_2 = ((1.0 + g) * other.a).hypot(other.b)
  h_1 = one.b.atan2((1.0 + g) * one.a).to_degrees() + if first.b < 0 { 360.0 } else { 0.0 }
  h_2 = other.b.atan2((1.0 + g) * other.a).to_degrees() + if second.b < 0 { 360.0 } else { 0.0 }

  wrapped_mean = (h_1 + h_2 + if h_1 + h_2 < 360.0 { 360.0 } else { -360.0 }) / 2.0
  (delta_h, h) = if first.is_gray() or second.is_gray() {
    (0.0, h_1 + h_2)
  } else if is_past_opposite(first, second) {
    (h_2 - h_1 - 360.0, wrapped_mean)
  } else if is_past_opposite(second, first) {
    (h_2 - h_1 + 360.0, wrapped_mean)
  } else {
    (h_2 - h_1, (h_1 + h_2) / 2.0)
  }

  l = (one.l + other.l) / 2.0
  c = (c_1 + c_2) / 2.0
  t = 1.0
    - 0.17 * (h - 30.0).to_radians().cos()
    + 0.24 * (2.0 * h).to_radians().cos()
    + 0.32 * (3.0 * h + 6.0).to_radians().cos()
    - 0.2 * (4.0 * h - 63.0).to_radians().cos()
  theta = 30.0 * (-((h - 275.0) / 25.0).powi(2)).exp()
  r_c = 2.0 * (c.powi(7) / (c.powi(7) + 6_103_515_625.0)).sqrt()
  r_t = -(2.0 * theta).to_radians().sin() * r_c
  s_l = 1.0 + 0.015 * (l - 50.0).powi(2) / (20.0 + (l - 50.0).powi(2)).sqrt()
  by_l = (other.l - one.l) / s_l
  by_c = (c_2 - c_1) / (1.0 + 0.045 * c)
  by_h = 2.0 * (c_1 * c_2).sqrt() * (delta_h / 2.0).to_radians().sin() / (1.0 + 0.015 * c * t)
  (by_l * by_l + by_c * by_c + by_h * by_h + r_t * by_c * by_h).sqrt()
}

// With few steps, two colors are often gray, on an axis, or of equal or opposite hues.
fn random_measured(edit rng: random.Rng, steps: Int) -> Measured {
  step = 1 + rng.below(20_000 / steps)
  Measured {
    l: rng.below(10_001),
    a: step * (rng.below(2 * steps + 1) - steps),
    b: step * (rng.below(2 * steps + 1) - steps),
  }
}

test "the difference between any two measured colors is the paper's" {
  steps = each(1, 3, 10, 100, 20_000)
  var rng = random.new(steps)
  for _ in 0..20_000 {
    one = random_measured(edit rng, steps)
    other = random_measured(edit rng, steps)

    // The formula itself jumps by under 0.001 where the mean hue passes 360.
    expect (ciede2000(one.to_lab(), other.to_lab()) - by_the_paper(one, other)).abs() < 0.001
  }
}
