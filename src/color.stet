// Colors as a spectrophotometer measures them, and how different two of them look.
import colors

// A color in CIELAB, under D65 daylight. These ranges go well past any real color, as CSS can.
// Within them, any two colors' difference fits its type.
pub data Lab { l: F64, a: F64, b: F64 } where is_measurable(l, a, b)

fn is_measurable(l: F64, a: F64, b: F64) -> Bool {
  -100.0 <= l <= 200.0 and -1000.0 <= a <= 1000.0 and -1000.0 <= b <= 1000.0
}

// How different two colors look. About 1 is just noticeable, and black and white are 100 apart.
pub type DeltaE = Decimal(2)
pub type Difference = DeltaE where 0 <= it <= 600

// Converts a color on the screen, which is 8 bits of sRGB.
//
// This has the customary seven-digit matrix and white, by which such colors' CIELAB values are
// published. css_color.stet has CSS's own for `color(srgb …)`, which differ in their later digits.
// Merging the two would change answers: `#003366` is 6.34 from the sample's Navy, and the same
// color as `color(srgb 0 0.2 0.4)` is 6.33 from it.
pub fn from_screen(color: colors.Color) -> Lab {
  red = light(color.red())
  green = light(color.green())
  blue = light(color.blue())

  lab = from_shares(
    (0.4124564 * red + 0.3575761 * green + 0.1804375 * blue) / 0.95047,
    0.2126729 * red + 0.7151521 * green + 0.072175 * blue,
    (0.0193339 * red + 0.119192 * green + 0.9503041 * blue) / 1.08883,
  ) else panic("a screen's colors are real")

  // Rounding can leave black or white a hair outside its lightness.
  Lab { ..lab, l: lab.l.clamp(0.0, 100.0) }
}

// Converts CIE's X, Y and Z, each as a share of white's. Returns none if the color is too extreme.
pub fn from_shares(x: F64, y: F64, z: F64) -> Lab? {
  l = 116.0 * perceived(y) - 16.0
  a = 500.0 * (perceived(x) - perceived(y))
  b = 200.0 * (perceived(y) - perceived(z))
  if is_measurable(l, a, b) { Lab { l, a, b } } else { none }
}

fn light(channel: u8) -> F64 { colors.srgb_to_linear(F64(channel) / 255.0) }

// CIELAB's curve from an amount of light to how bright it looks.
fn perceived(share: F64) -> F64 {
  if share > 216.0 / 24389.0 { share.cbrt() } else { (24389.0 / 27.0 * share + 16.0) / 116.0 }
}

// Rounds down, so that two threads are never credited with more contrast than they have.
pub fn difference(one: Lab, other: Lab) -> Difference {
  // The formula is symmetric, and a fixed order keeps its rounding errors symmetric too. Equal
  // colors have no order, though their zeros may have different signs.
  if one == other { return 0 }
  is_in_order = (one.l, one.a, one.b) <= (other.l, other.a, other.b)
  distance = if is_in_order { ciede2000(one, other) } else { ciede2000(other, one) }
  DeltaE.from_float(distance, :down) else panic("two colors are a finite distance apart")
}

// `difference` as the claims use it. Nothing proves that the formula's floats stay in range, and a
// proof reads a call that panics as none.
pub fn known_difference(one: Lab, other: Lab) -> Difference? { difference(one, other) }

pub proof fn is_symmetric(one: Lab, other: Lab) {
  claim known_difference(one, other) == known_difference(other, one)
}

// The formula jumps once two hues are over 180 degrees apart. Opposite hues aren't, but rounding
// can make them seem so by about 1e-13.
const half_turn = 180.0 + 1e-11

// The CIE's color difference, as set out by Sharma, Wu and Dalal (2005). Hues are in degrees.
fn ciede2000(one: Lab, other: Lab) -> F64 {
  stretch = 1.5 - 0.5 * vividness((one.a.hypot(one.b) + other.a.hypot(other.b)) / 2.0)
  (chroma_1, hue_1) = chroma_and_hue(one.a * stretch, one.b)
  (chroma_2, hue_2) = chroma_and_hue(other.a * stretch, other.b)

  // The hues are compared the short way around the circle. A gray has no hue, but its chroma of 0
  // then cancels every term that depends on one.
  gap = hue_2 - hue_1
  turn = if gap > half_turn { gap - 360.0 } else if gap < -half_turn { gap + 360.0 } else { gap }
  mean_hue = on_circle(hue_1 + turn / 2.0)
  mean_chroma = (chroma_1 + chroma_2) / 2.0
  from_mid_gray = ((one.l + other.l) / 2.0 - 50.0).powi(2)

  lightness = (other.l - one.l) / (1.0 + 0.015 * from_mid_gray / (20.0 + from_mid_gray).sqrt())
  chroma = (chroma_2 - chroma_1) / (1.0 + 0.045 * mean_chroma)
  hue_chord = 2.0 * (chroma_1 * chroma_2).sqrt() * sine(turn / 2.0)
  hue = hue_chord / (1.0 + 0.015 * mean_chroma * hue_tolerance(mean_hue))

  // Among the blues, chroma and hue aren't seen independently.
  blueness = (-((mean_hue - 275.0) / 25.0).powi(2)).exp()
  rotation = -2.0 * vividness(mean_chroma) * sine(60.0 * blueness)
  (lightness.powi(2) + chroma.powi(2) + hue.powi(2) + rotation * chroma * hue).sqrt()
}

// Rises from 0 for a gray to nearly 1 for a strong color.
fn vividness(chroma: F64) -> F64 { (chroma.powi(7) / (chroma.powi(7) + F64(25).powi(7))).sqrt() }

fn chroma_and_hue(a: F64, b: F64) -> (F64, F64) { (a.hypot(b), on_circle(b.atan2(a).to_degrees())) }

fn hue_tolerance(hue: F64) -> F64 {
  1.0
    - 0.17 * cosine(hue - 30.0)
    + 0.24 * cosine(2.0 * hue)
    + 0.32 * cosine(3.0 * hue + 6.0)
    - 0.2 * cosine(4.0 * hue - 63.0)
}

fn on_circle(degrees: F64) -> F64 { degrees - 360.0 * (degrees / 360.0).floor() }
fn sine(degrees: F64) -> F64 { degrees.to_radians().sin() }
fn cosine(degrees: F64) -> F64 { degrees.to_radians().cos() }
