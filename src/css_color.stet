// A color as a request writes it, and its measurement. The library reads any CSS color into 8 bits
// of sRGB, which would dull a vivid one. So the notations that reach further are measured here, by
// CSS Color 4's formulas.
import colors
import ./color { Difference, Lab }

pub type CssColor {
  written: Text,
  pub readonly is_opaque: Bool,
  pub readonly measured: Lab?,  // none if it's too extreme
}

pub CssColor is Shown, FromText {
  misfit = "must be a color, such as #3366cc"

  fn text(self) -> Text { @written }

  fn read(text: Str) -> CssColor? {
    on_screen = try colors.parse(text)
    CssColor {
      written: text,
      is_opaque: on_screen.alpha() == 255,
      measured: measure(text, on_screen),
    }
  }
}

pub fn CssColor.lab(self) -> Lab { @measured else panic("a request's colors can be measured") }

// How far a thread is from this color, as the claims use it (see `color.known_difference`).
pub fn CssColor.known_miss(self, thread: Lab) -> Difference? { color.difference(@lab(), thread) }

// The library has checked how `text` is spelled, and has read it as `on_screen`.
fn measure(text: Str, on_screen: colors.Color) -> Lab? {
  lower = text.lower_ascii()
  (notation, rest) = lower.cut('(')
  words = (rest else "").trim_suffix(")").cut('/').0.words().list()
  [x, y, z] = match notation {
    "lab" => from_lab(try number(words[0], 100.0), try on_axes(words, 125.0))
    "lch" => from_lab(try number(words[0], 100.0), try on_wheel(words, 150.0))
    "oklab" => from_oklab(try number(words[0], 1.0), try on_axes(words, 0.4))
    "oklch" => from_oklab(try number(words[0], 1.0), try on_wheel(words, 0.4))
    "color" => try from_space(words[0], [
      try number(words[1], 1.0),
      try number(words[2], 1.0),
      try number(words[3], 1.0),
    ])
    else => return color.from_screen(on_screen)
  }

  color.from_shares(x / d65[0], y / d65[1], z / d65[2])
}

// CSS's `none` counts as 0.
fn plain_number(word: Str) -> F64? {
  if word == "none" { 0.0 } else { word.to_float() }
}

// Reads a number or a percentage. `full` is what 100% stands for.
fn number(word: Str, full: F64) -> F64? {
  percent = word.strip_suffix("%") else return plain_number(word)
  (try percent.to_float()) / 100.0 * full
}

// Returns a and b, from the words of lab() or oklab().
fn on_axes(words: [Str], full: F64) -> (F64, F64)? {
  (try number(words[1], full), try number(words[2], full))
}

// The same, from the chroma and hue of lch() or oklch().
fn on_wheel(words: [Str], full: F64) -> (F64, F64)? {
  chroma = max(try number(words[1], full), 0.0)
  hue = try degrees(words[2])
  if hue.abs() > max_hue { return none }
  (chroma * hue.to_radians().cos(), chroma * hue.to_radians().sin())
}

const max_hue = 1e9  // Far beyond this, a float can't tell where on the circle an angle ends.

// A hue can't be a percentage, and the library has refused any that is.
fn degrees(word: Str) -> F64? {
  if word.strip_suffix("grad") is some(grads) { return (try grads.to_float()) * 0.9 }
  if word.strip_suffix("rad") is some(radians) { return radians.to_float()?.to_degrees() }
  if word.strip_suffix("turn") is some(turns) { return (try turns.to_float()) * 360.0 }
  plain_number(word.trim_suffix("deg"))
}

// The functions below return CIE's X, Y and Z under D65 daylight, which is the chart's.
type Triple = [F64; 3]
type Matrix = [Triple; 3]

// CSS's whites. `color.from_screen` has a slightly different D65, and says why.
const d65: Triple = [0.3127 / 0.329, 1.0, 0.3583 / 0.329]
const d50: Triple = [0.3457 / 0.3585, 1.0, 0.2958 / 0.3585]

fn map_three<T>(items: [T; 3], convert: fn(T) -> F64) -> Triple {
  [convert(items[0]), convert(items[1]), convert(items[2])]
}

fn times(matrix: Matrix, parts: Triple) -> Triple {
  map_three(matrix, row => row[0] * parts[0] + row[1] * parts[1] + row[2] * parts[2])
}

// CSS's CIELAB is under D50. CSS clamps its lightness, and Oklab's too.
fn from_lab(lightness: F64, axes: (F64, F64)) -> Triple {
  middle = (lightness.clamp(0.0, 100.0) + 16.0) / 116.0
  [x, y, z] = map_three([middle + axes.0 / 500.0, middle, middle - axes.1 / 200.0], part => {
    if part > 6.0 / 29.0 { part.powi(3) } else { (116.0 * part - 16.0) * 27.0 / 24389.0 }
  })

  times(d50_to_d65, [x * d50[0], y * d50[1], z * d50[2]])
}

fn from_oklab(lightness: F64, axes: (F64, F64)) -> Triple {
  roots = times(oklab_to_cones, [lightness.clamp(0.0, 1.0), axes.0, axes.1])
  times(cones_to_xyz, map_three(roots, root => root.powi(3)))
}

// A channel may be outside 0 to 1, and a negative one mirrors a positive one.
fn from_space(space: Str, channels: Triple) -> Triple? {
  match space {
    "srgb" => times(srgb_to_xyz, map_three(channels, colors.srgb_to_linear))
    "srgb-linear" => times(srgb_to_xyz, channels)
    "display-p3" => times(p3_to_xyz, map_three(channels, colors.srgb_to_linear))
    "display-p3-linear" => times(p3_to_xyz, channels)
    "a98-rgb" => times(a98_to_xyz, map_three(channels, a98_light))
    "prophoto-rgb" => times(d50_to_d65, times(prophoto_to_d50, map_three(channels, prophoto_light)))
    "rec2020" => times(rec2020_to_xyz, map_three(channels, rec2020_light))
    "xyz" | "xyz-d65" => channels
    "xyz-d50" => times(d50_to_d65, channels)
    else => none
  }
}

fn a98_light(channel: F64) -> F64 { channel.abs().pow(563.0 / 256.0).copysign(channel) }

fn prophoto_light(channel: F64) -> F64 {
  if channel.abs() <= 1.0 / 32.0 {
    channel / 16.0
  } else {
    channel.abs().pow(1.8).copysign(channel)
  }
}

// This is BT.2020's own curve, and not the plain gamma of 2.4 that some drafts of CSS have.
fn rec2020_light(channel: F64) -> F64 {
  if channel.abs() < 4.5 * 0.018053968510807 { return channel / 4.5 }
  ((channel.abs() + 0.09929682680944) / 1.09929682680944).pow(1.0 / 0.45).copysign(channel)
}

const d50_to_d65: Matrix = [
  [0.955473421488075, -0.02309845494876471, 0.06325924320057072],
  [-0.0283697093338637, 1.0099953980813041, 0.021041441191917323],
  [0.012314014864481998, -0.020507649298898964, 1.330365926242124],
]

const oklab_to_cones: Matrix = [
  [1.0, 0.3963377773761749, 0.2158037573099136],
  [1.0, -0.1055613458156586, -0.0638541728258133],
  [1.0, -0.0894841775298119, -1.2914855480194092],
]

const cones_to_xyz: Matrix = [
  [1.2268798758459243, -0.5578149944602171, 0.2813910456659647],
  [-0.0405757452148008, 1.112286803280317, -0.0717110580655164],
  [-0.0763729366746601, -0.4214933324022432, 1.5869240198367816],
]

// This is CSS's own matrix. Don't merge it with the one in `color.from_screen`, which says why.
const srgb_to_xyz: Matrix = [
  [506752.0 / 1228815.0, 87881.0 / 245763.0, 12673.0 / 70218.0],
  [87098.0 / 409605.0, 175762.0 / 245763.0, 12673.0 / 175545.0],
  [7918.0 / 409605.0, 87881.0 / 737289.0, 1001167.0 / 1053270.0],
]

const p3_to_xyz: Matrix = [
  [608311.0 / 1250200.0, 189793.0 / 714400.0, 198249.0 / 1000160.0],
  [35783.0 / 156275.0, 247089.0 / 357200.0, 198249.0 / 2500400.0],
  [0.0, 32229.0 / 714400.0, 5220557.0 / 5000800.0],
]

const a98_to_xyz: Matrix = [
  [573536.0 / 994567.0, 263643.0 / 1420810.0, 187206.0 / 994567.0],
  [591459.0 / 1989134.0, 6239551.0 / 9945670.0, 374412.0 / 4972835.0],
  [53769.0 / 1989134.0, 351524.0 / 4972835.0, 4929758.0 / 4972835.0],
]

const prophoto_to_d50: Matrix = [
  [0.7977666449006423, 0.13518129740053308, 0.0313477341283922],
  [0.2880748288194013, 0.711835234241873, 0.00008993693872564],
  [0.0, 0.0, 0.8251046025104602],
]

const rec2020_to_xyz: Matrix = [
  [63426534.0 / 99577255.0, 20160776.0 / 139408157.0, 47086771.0 / 278816314.0],
  [26158966.0 / 99577255.0, 472592308.0 / 697040785.0, 8267143.0 / 139408157.0],
  [0.0, 19567812.0 / 697040785.0, 295819943.0 / 278816314.0],
]
