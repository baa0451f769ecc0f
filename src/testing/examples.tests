// The charts that the tests' examples use, and the pieces that their requests are built from.
import ../chart

pub const sample_order_file: Str = embed "../../sample/order.json"
pub const sample_chart_file: Str = embed "../../sample/chart.csv"
pub const sample_chart = chart.parse(sample_chart_file)

// Most of these differ only in lightness, so it's easy to see which is nearest to a color.
const gray_file = """
  code,name,L,a,b,spools
  K,Black,0,0,0,1
  G50,Gray,50,0,0,1
  G51,Smoke,51.5,0,0,1
  G55,Ash,55,0,0,1
  G70,Silver,70,0,0,1
  W,White,100,0,0,1
  R,Red,53.24,80.09,67.2,0
  D,Dark red,40,65,50,1
  """

pub const gray_chart = chart.parse(gray_file)
pub const sold_out_chart = chart.parse("code,name,L,a,b,spools\nK,Black,0,0,0,0\n")

// In the gray chart, #777777 is almost exactly G50, and #7a7a7a is nearest to G51.
pub const grays = `"colors":[{"name":"a","color":"#777777"},{"name":"b","color":"#7a7a7a"}]`

pub const logo = `"colors":[{"name":"text","color":"#1b2950"},{"name":"shield","color":"#c8202f"},`
  + `{"name":"star","color":"#ffffff"}],"distinct":[["shield","star"]]`

pub const shirts =
  `"fabrics":[{"name":"white","color":"#f5f5f2"},{"name":"navy","color":"#1c2748"}]`

pub const on_fabric = `"on_fabric":["text","shield"]`
pub const on_shirts = "{on_fabric},{shirts}"
pub const black_and_white = `"keep":["107","101"]`

// The same order as the sample file, in a form that the functions below can change.
pub const sample_order = logo_with(on_shirts, 6)

pub fn logo_with(members: Str, needles: Int = 10) -> Text {
  "\{\"needles\":{needles},{logo},{members}}"
}

// A design of one color, which is named a.
pub fn design_in(written: Str) -> Text {
  "\{\"needles\":1,\"colors\":[\{\"name\":\"a\",\"color\":\"{written}\"}]}"
}

// The request has to begin with its needles.
pub fn with_needles(request: Str, needles: Int) -> Text {
  require request.starts_with(`{"needles":`)

  "\{\"needles\":{needles},{request.cut(',').1 else panic("it has other members")}"
}

// Adds a member to the color or the fabric that has this name.
pub fn with_member(request: Str, name: Str, member: Str) -> Text {
  request.replace("\"name\":\"{name}\"", "\"name\":\"{name}\",{member}")
}

pub fn with_pin(request: Str, color: Str, thread: Str) -> Text {
  with_member(request, color, "\"pin\":\"{thread}\"")
}

pub fn with_pins_on(request: Str, fabric: Str, pins: [(Str, Str)]) -> Text {
  items = pins.map(((color, thread)) => "\{\"color\":\"{color}\",\"thread\":\"{thread}\"}")
  with_member(request, fabric, "\"pins\":[{items.join(",")}]")
}
