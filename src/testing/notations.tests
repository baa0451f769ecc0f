// Writes a known color in each of CSS's notations. It goes the other way from the server, and from
// each space's definition, so it shares none of the server's matrices.
import colors
import ../color { Lab }

type Triple = [F64; 3]

fn from_chromaticity(x: F64, y: F64) -> Triple { [x / y, 1.0, (1.0 - x - y) / y] }

const d65 = from_chromaticity(0.3127, 0.329)
const d50 = from_chromaticity(0.3457, 0.3585)

fn map_three<T, R>(items: [T; 3], convert: fn(T) -> R) -> [R; 3] {
  [convert(items[0]), convert(items[1]), convert(items[2])]
}

fn dot(one: Triple, other: Triple) -> F64 {
  one[0] * other[0] + one[1] * other[1] + one[2] * other[2]
}

fn volume(a: Triple, b: Triple, c: Triple) -> F64 {
  dot(a, [b[1] * c[2] - b[2] * c[1], b[2] * c[0] - b[0] * c[2], b[0] * c[1] - b[1] * c[0]])
}

// Returns how much of each part adds up to `sum`, by Cramer's rule.
fn mix(parts: [Triple; 3], sum: Triple) -> Triple {
  [a, b, c] = parts
  whole = volume(a, b, c)
  [volume(sum, b, c) / whole, volume(a, sum, c) / whole, volume(a, b, sum) / whole]
}

fn over(one: Triple, other: Triple) -> Triple {
  [one[0] / other[0], one[1] / other[1], one[2] / other[2]]
}

fn xyz_of(lab: Lab) -> Triple {
  y = (lab.l + 16.0) / 116.0
  shares = map_three([y + lab.a / 500.0, y, y - lab.b / 200.0], part => {
    if part > 6.0 / 29.0 { part.powi(3) } else { (part - 4.0 / 29.0) * 108.0 / 841.0 }
  })

  [shares[0] * d65[0], shares[1], shares[2] * d65[2]]
}

// Bradford's adaptation scales what each kind of cone sees.
fn under_d50(xyz: Triple) -> Triple {
  cones: [Triple; 3] = [
    [0.8951, 0.2664, -0.1614],
    [-0.7502, 1.7135, 0.0367],
    [0.0389, -0.0685, 1.0296],
  ]
  seen = map_three(cones, cone => dot(cone, xyz) * dot(cone, d50) / dot(cone, d65))
  mix(map_three([0, 1, 2], at => [cones[0][at], cones[1][at], cones[2][at]]), seen)
}

fn css_lab(xyz: Triple) -> Triple {
  [x, y, z] = map_three(over(under_d50(xyz), d50), share => {
    if share > 216.0 / 24389.0 { share.cbrt() } else { share * 841.0 / 108.0 + 4.0 / 29.0 }
  })

  [116.0 * y - 16.0, 500.0 * (x - y), 200.0 * (y - z)]
}

fn css_oklab(xyz: Triple) -> Triple {
  cones = [
    dot([0.819022437996703, 0.3619062600528904, -0.1288737815209879], xyz).cbrt(),
    dot([0.0329836539323885, 0.9292868615863434, 0.0361446663506424], xyz).cbrt(),
    dot([0.0481771893596242, 0.2642395317527308, 0.6335478284694309], xyz).cbrt(),
  ]

  [
    dot([0.210454268309314, 0.7936177747023054, -0.0040720430116193], cones),
    dot([1.9779985324311684, -2.4285922420485799, 0.450593709617411], cones),
    dot([0.0259040424655478, 0.7827717124575296, -0.8086757549230774], cones),
  ]
}

fn polar(lab: Triple) -> Triple {
  [lab[0], lab[1].hypot(lab[2]), lab[2].atan2(lab[1]).to_degrees()]
}

// An RGB space is defined by its three primaries, its white and its curve.
fn rgb(xyz: Triple, primaries: [(F64, F64); 3], white: Triple, curve: fn(F64) -> F64) -> Triple {
  parts = map_three(primaries, ((x, y)) => from_chromaticity(x, y))
  map_three(over(mix(parts, xyz), mix(parts, white)), light => curve(light.abs()).copysign(light))
}

// Returns every way to write this color, other than those that are only for a screen.
pub fn spellings(lab: Lab) -> List<Text> {
  xyz = xyz_of(lab)
  srgb = [(0.64, 0.33), (0.3, 0.6), (0.15, 0.06)]
  p3 = [(0.68, 0.32), (0.265, 0.69), (0.15, 0.06)]
  a98 = [(0.64, 0.33), (0.21, 0.71), (0.15, 0.06)]
  prophoto = [(0.734699, 0.265301), (0.159597, 0.840403), (0.036598, 0.000105)]
  rec2020 = [(0.708, 0.292), (0.17, 0.797), (0.131, 0.046)]
  forms: List<(Str, Triple)> = [
    ("lab(", css_lab(xyz)),
    ("lch(", polar(css_lab(xyz))),
    ("oklab(", css_oklab(xyz)),
    ("oklch(", polar(css_oklab(xyz))),
    ("color(xyz ", xyz),
    ("color(xyz-d65 ", xyz),
    ("color(xyz-d50 ", under_d50(xyz)),
    ("color(srgb ", rgb(xyz, srgb, d65, colors.linear_to_srgb)),
    ("color(srgb-linear ", rgb(xyz, srgb, d65, light => light)),
    ("color(display-p3 ", rgb(xyz, p3, d65, colors.linear_to_srgb)),
    ("color(display-p3-linear ", rgb(xyz, p3, d65, light => light)),
    ("color(a98-rgb ", rgb(xyz, a98, d65, light => light.pow(256.0 / 563.0))),
    (
      "color(prophoto-rgb ",
      rgb(under_d50(xyz), prophoto, d50, light => {
        if light < 1.0 / 512.0 { 16.0 * light } else { light.pow(1.0 / 1.8) }
      }),
    ),
    (
      "color(rec2020 ",
      rgb(xyz, rec2020, d65, light => {
        if light < 0.018053968510807 { return 4.5 * light }
        1.09929682680944 * light.pow(0.45) - 0.09929682680944
      }),
    ),
  ]

  forms.map(((start, parts)) => "{start}{parts[0]} {parts[1]} {parts[2]})")
}
