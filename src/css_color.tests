import random
import ./messages { Match, Matched }
import ./testing/examples { design_in, gray_chart, sample_chart }
import ./testing/notations { spellings }
import ./testing/replies { codes, match_of, matched, poor, refusal, reply }

fn measured(text: Str) -> Lab? { CssColor.read(text)?.measured }

fn are_same(one: Str, other: Str) -> Bool {
  measured(one) is some(first)
    and measured(other) is some(second)
    and color.difference(first, second) == 0
}

test "numbers mean what they do in CSS" {
  (one, other) = each(
    ("lab(50% -80% 100%)", "lab(50 -100 125)"),
    ("lch(50% 100% 30)", "lch(50 150 30)"),
    ("oklab(50% -100% 50%)", "oklab(0.5 -0.4 0.2)"),
    ("oklch(50% 100% 30)", "oklch(0.5 0.4 30)"),
    ("color(display-p3 100% -10% 50%)", "color(display-p3 1 -0.1 0.5)"),
    ("lch(50 120 180deg)", "lab(50 -120 0)"),
    ("lch(50 120 200grad)", "lab(50 -120 0)"),
    ("lch(50 120 3.14159265rad)", "lab(50 -120 0)"),
    ("lch(50 120 -2.5turn)", "lab(50 -120 0)"),
    ("lch(50 120 none)", "lab(50 120 none)"),
    ("lch(50 120 nonedeg)", "lab(50 120 0)"),  // CSS has no such hue, but the library reads it.
    ("lab(+.5e2 -1E2 0)", "lab(50 -100 0)"),
    ("OKLCH( 0.5\t0.3\n90DEG/100% )", "oklab(0.5 0 0.3)"),
    ("Color( Display-P3 0 1 0 / 1)", "color(display-p3 0 1 0)"),
  )
  expect are_same(one, other)
}

test "a hue can't be a percentage" {
  expect CssColor.read(each("lch(50 30 50%)", "oklch(0.5 0.1 0%)", "lch(50 30 5%deg)")) is none
}

test "CSS clamps a lightness and a negative chroma, and nothing else" {
  expect are_same("lab(150 -90 0)", "lab(100 -90 0)") and are_same("lch(-5 90 0)", "lch(0 90 0)")
  expect are_same("oklab(2 0.3 0)", "oklab(1 0.3 0)") and are_same("lch(50 -90 0)", "lab(50 0 0)")
  expect not are_same("lab(50 150 0)", "lab(50 125 0)")
  expect not are_same("color(srgb 1.2 1.2 1.2)", "color(srgb 1 1 1)")
}

test "the notations of a screen are measured in 8 bits of sRGB" {
  text = each("#1b2950", "Teal", "rgb(300 -20 0.4)", "hsla(210, 100%, 50%, 1)", "hwb(90 10% 20%)")
  expect measured(text) == colors.parse(text).map(color.from_screen)
}

const spaces = [
  "srgb", "srgb-linear", "display-p3", "display-p3-linear", "a98-rgb", "prophoto-rgb", "rec2020",
  "xyz", "xyz-d50", "xyz-d65",
]

// The library has its own formulas, and only rounds a color that's inside sRGB.
test "a color that a screen can show is measured as the screen shows it" {
  starts = spaces.map(space => "color({space} ") + ["lab(", "lch(", "oklab(", "oklch("]
  start = starts[each(0..14)]
  var rng = random.new(1), shown = 0
  for _ in 0..2000 {
    unit = if start.contains("lch") { "grad" } else { "%" }
    text = "{start}{rng.below(100)}% {rng.below(100)}% {rng.below(100)}{unit})"
    on_screen = colors.parse(text) else panic("it's a color")
    if [on_screen.red(), on_screen.green(), on_screen.blue()].any(part => part is 0 | 255) {
      continue
    }

    expect measured(text) is some(found)
      and color.difference(found, color.from_screen(on_screen)) < 1
    shown += 1
  }

  expect shown >= 100
}

test "every color within CSS's usual ranges can be measured" {
  for first in 0..=100 by 10 {
    for second in 0..=100 by 10 {
      for third in 0..=100 by 5 {
        for space in spaces {
          expect measured("color({space} {first}% {second}% {third}%)") is not none
        }

        for prefix in ["", "ok"] {
          axes = "{2 * second - 100}% {2 * third - 100}%"
          expect measured("{prefix}lab({first}% {axes})") is not none
          expect measured("{prefix}lch({first}% {second}% {4 * third}grad)") is not none
        }
      }
    }
  }
}

test "a value that's too extreme has no measurement" {
  text = each(
    "lab(50 1200 0)",
    "lab(50 1e300 -1e300)",
    "lch(50 1e308% 0)",
    "oklch(0.5 3 0)",
    "lch(50 30 1.1e9)",
    "lch(50 30 1e308turn)",
    "color(srgb 3 3 3)",
    "color(rec2020 1e300 -1e300 0)",
    "color(xyz -0.2 -0.2 -0.2)",
  )
  expect CssColor.read(text) is some(found) and found.measured is none
}

test "whatever the library reads as one of these notations is measured, if its numbers are small" {
  starts = ["lab(", "lch(", "oklab(", "oklch(", "color("] + spaces.map(space => "color({space} ")
  words = ["0", ".2", "-1e-1", "+9%", "none", "9deg", "1turn", "0.", "x", ""]
  gaps = [" ", " ", " ", " ", "\n ", "/", " / ", ",", ""]
  var rng = random.new(1), accepted = 0
  for _ in 0..100_000 {
    var text = starts[rng.below(starts.size)] + words[rng.below(words.size)]
    for _ in 0..rng.below(5) {
      text += gaps[rng.below(gaps.size)] + words[rng.below(words.size)]
    }

    found = CssColor.read(text + ")") else continue
    expect found.measured is not none
    accepted += 1
  }

  expect accepted >= 1000
}

// The rest go from a request to its reply.

test "an rgb() outside sRGB is brought into it, and an oklch() outside it is still matched" {
  expect reply(design_in("rgb(300 -20 0)"), gray_chart) == reply(design_in("#f00"), gray_chart)
  expect codes(design_in("oklch(0.6 0.4 29)"), gray_chart) == ["D"]
}

test "a vivid color is flagged if its thread is far from the color as it's written" {
  request = design_in(each("lab(45.8 -45 -22)", "lch(45.8 50.09 206.05)"))
  set = matched(request)
  expect set.matches == [Match { color: "a", thread: "130", difference: 7.36 }]
  expect set.poor == ["a"]
}

test "a thread that stands out from a vivid cloth isn't lost on it" {
  request = `{"needles":1,"contrast":6,"colors":[{"name":"a","color":"#2b7880","pin":"130"}],`
    + `"fabrics":[{"name":"teal","color":"lab(45.8 -45 -22)"}]}`
  :matched(Matched { colorways: some([only]), .. }) = reply(request) else panic("it wasn't matched")
  expect only.matches == [Match { color: "a", thread: "130", difference: 1.66, contrast: 7.36 }]
  expect refusal(request.replace(`"contrast":6`, `"contrast":8`)).reason == :lost_on_fabric
}

// Most of these are outside sRGB.
fn random_lab(edit rng: random.Rng) -> Lab {
  Lab {
    l: 15.0 + 70.0 * rng.float(),
    a: 200.0 * rng.float() - 100.0,
    b: 200.0 * rng.float() - 100.0,
  }
}

test "the thread, the difference and the flag are true of a color however it's written" {
  stock = sample_chart.threads.filter(thread => thread.is_in_stock)
  var rng = random.new(1)
  for _ in 0..200 {
    lab = random_lab(edit rng)
    nearest = stock.min_by(thread => color.difference(lab, thread.color)) else panic("no stock")
    difference = color.difference(lab, nearest.color)
    for written in spellings(lab) {
      set = matched(design_in(written))
      expect set.matches == [Match { color: "a", thread: nearest.code, difference }]
      expect set.poor?.has("a") == (difference > 5)
    }
  }
}

test "a pin is lost on a cloth just when it lacks the contrast, however the cloth is written" {
  stock = sample_chart.threads.filter(thread => thread.is_in_stock)
  var rng = random.new(2)
  for _ in 0..100 {
    lab = random_lab(edit rng)
    pin = stock[rng.below(stock.size)]
    contrast = color.difference(lab, pin.color)
    for written in spellings(lab) {
      order = `"needles":1,"colors":[{"name":"a","color":"red","pin":"`
        + "{pin.code}\"}],\"fabrics\":[\{\"name\":\"f\",\"color\":\"{written}\"}]}"
      expect reply("\{\"contrast\":{contrast},{order}")
          is :matched(Matched { colorways: some([only]), .. })
        and only.matches[0].contrast == contrast
      expect reply("\{\"contrast\":{contrast + 0.01},{order}") is :no_match(_)
    }
  }
}

test "8 bits of sRGB and color(srgb) each keep their own conversion" {
  expect match_of(design_in("#003366"), "a") == ("136", 6.34)
  expect match_of(design_in("color(srgb 0 0.2 0.4)"), "a") == ("136", 6.33)
}

test "rec2020 has BT.2020's own curve" {
  request = design_in("color(rec2020 0.5 0.5 0.5)")
  expect match_of(request, "a") == ("104", 5.28) and poor(request) == ["a"]
}

test "an alpha that rounds to 255 out of 255 is opaque" {
  expect match_of(design_in("lab(45.8 -45 -22 / 0.999)"), "a") == ("130", 7.36)
  expect reply(design_in("lab(45.8 -45 -22 / 0.99)")) is :invalid(problem)
    and problem.message.ends_with("can't be transparent")
}
