// Colors as a spectrophotometer measures them, and how different two of them look.
import colors

// A color in CIELAB, under D65 daylight. No real color is outside these ranges.
pub data Lab { l: F64, a: F64, b: F64 }
  where 0.0 <= l <= 100.0, -200.0 <= a <= 200.0, -200.0 <= b <= 200.0

// How different two colors look. About 1 is just noticeable, and black and white are 100 apart.
pub type DeltaE = Decimal(2)
pub type Difference = DeltaE where 0 <= it <= 600

// Converts a color on the screen, which is in sRGB.
pub fn from_screen(color: colors.Color) -> Lab {
  red = light(color.red())
  green = light(color.green())
  blue = light(color.blue())

  // These are CIE's X, Y and Z, each as a share of white's.
  x = perceived((0.4124564 * red + 0.3575761 * green + 0.1804375 * blue) / 0.95047)
  y = perceived(0.2126729 * red + 0.7151521 * green + 0.072175 * blue)
  z = perceived((0.0193339 * red + 0.119192 * green + 0.9503041 * blue) / 1.08883)

  // Rounding can leave black or white a hair outside the range.
  Lab { l: (116.0 * y - 16.0).clamp(0.0, 100.0), a: 500.0 * (x - y), b: 200.0 * (y - z) }
}

fn light(channel: u8) -> F64 { colors.srgb_to_linear(F64(channel) / 255.0) }

// CIELAB's curve from an amount of light to how bright it looks.
fn perceived(share: F64) -> F64 {
  if share > 216.0 / 24389.0 { share.cbrt() } else { (24389.0 / 27.0 * share + 16.0) / 116.0 }
}

// Rounds down, so that two threads are never credited with more contrast than they have.
pub fn difference(one: Lab, other: Lab) -> Difference {
  distance =
    ((one.l - other.l).powi(2) + (one.a - other.a).powi(2) + (one.b - other.b).powi(2)).sqrt()
  DeltaE.from_float(distance, :down) else panic("two colors are a finite distance apart")
}
