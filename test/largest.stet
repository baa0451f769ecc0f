// Runs the built server on real sockets, with the largest chart, requests and replies, and a flood.
import json
import net
import random
import ./harness { receive }

const chart_size = 4096
const design_size = 100
const kept_count = 6

// Returns a text that JSON doubles in size, and that's different for each number.
fn awkward(number: Int, size: Int) -> Text {
  number.to_radix(2, size).replace("0", `\`).replace("1", `"`)
}

fn chart_file(edit rng: random.Rng) -> Text {
  var text = "code,name,L,a,b,spools\n"
  for at in 0..chart_size {
    code = awkward(at, 32).replace(`"`, `""`)
    name = awkward(at, 64).replace(`"`, `""`)
    text.add(
      "\"{code}\",\"{name}\",{rng.below(101)},{rng.between(-80, 80)},{rng.between(-80, 80)},1\n"
    )
  }

  text
}

// As many spools as may be kept, none of which the largest replies' colors are pinned to.
fn spare_spools() -> Text {
  codes = List.filled_by(kept_count, at => json.quote(awkward(design_size + at, 32)))
  "\"keep\":[{codes.join(",")}]"
}

// Makes a request keep those spools, and gives it as many more needles.
fn with_kept(request: Str, needles: Int) -> Text {
  request.replace("\"needles\":{needles},", "\"needles\":{needles + kept_count},{spare_spools()},")
}

// Every color has the longest name, a thread of its own and a flag.
fn request_for_largest_reply() -> Text {
  colors = List.filled_by(design_size, at => {
    "\{\"name\":{json.quote(awkward(at, 64))},\"color\":\"#0f0\",\"pin\":{json.quote(awkward(at, 32))}}"
  })

  "\{\"id\":{json.quote(awkward(0, 64))},\"needles\":100,\"tolerance\":0,\"colors\":[{colors.join(",")}]}"
}

// The same for an order, where every match has a contrast too.
fn order_for_largest_reply() -> Text {
  colors = List.filled_by(10, at => "\{\"name\":{json.quote(awkward(at, 64))},\"color\":\"#0f0\"}")
  fabrics = List.filled_by(10, fabric => {
    pins = List.filled_by(10, at => {
      thread = awkward(fabric * 10 + at, 32)
      "\{\"color\":{json.quote(awkward(at, 64))},\"thread\":{json.quote(thread)}}"
    })

    "\{\"name\":{json.quote(awkward(fabric, 64))},\"color\":\"#0f0\",\"pins\":[{pins.join(",")}]}"
  })

  members = "\"colors\":[{colors.join(",")}],\"fabrics\":[{fabrics.join(",")}]"
  "\{\"id\":{json.quote(awkward(0, 64))},\"needles\":100,\"tolerance\":0,\"contrast\":0,{members}}"
}

fn random_hex(edit rng: random.Rng) -> Text { "#{rng.below(1 << 24).hex(6)}" }
fn named(number: Int, color: Str) -> Text { "\{\"name\":\"{number}\",\"color\":\"{color}\"}" }
fn pair(one: Int, other: Int) -> Text { "[\"{one}\",\"{other}\"]" }

// Pairs each of `count` colors with the `reach` colors before it.
fn pairs_within(count: Int, reach: Int) -> Text {
  var pairs = List<Text>()
  for at in 0..count {
    for earlier in max(at - reach, 0)..at { pairs.push(pair(earlier, at)) }
  }

  pairs.join(",")
}

// An order of ten colors on ten fabrics. `draw` returns a color and a cloth.
fn ten_by_ten(needles: Int, distinct: Str, draw: fn() -> (Text, Text)) -> Text {
  var colors = List<Text>(), fabrics = List<Text>()
  for at in 0..10 {
    (color, cloth) = draw()
    colors.push(named(at, color))
    fabrics.push(named(at, cloth))
  }

  members = "\"colors\":[{colors.join(",")}],\"fabrics\":[{fabrics.join(",")}]"
  "\{\"needles\":{needles},\"distinct\":[{distinct}],{members}}"
}

// The colors are all distinct, and there are only two needles to spare.
fn hard_order(edit rng: random.Rng) -> Text {
  ten_by_ten(12, pairs_within(10, 10), () => (random_hex(edit rng), random_hex(edit rng)))
}

// The colors are vivid, each is distinct from the next, and there's one needle.
fn chain_order(edit rng: random.Rng) -> Text {
  ring = List.filled_by(10, at => pair(at, (at + 1) % 10)).join(",")
  ten_by_ten(1, ring, () => ("oklch(0.6 0.3 {rng.below(360)})", "lch(50 120 {rng.below(360)})"))
}

// Each color is distinct from the `reach` colors before it. The request is padded to `size` bytes.
fn hard_request(edit rng: random.Rng, needles: Int, reach: Int, size: Int = 0) -> Text {
  colors = List.filled_by(design_size, at => named(at, random_hex(edit rng)))
  members = "\"colors\":[{colors.join(",")}],\"distinct\":[{pairs_within(design_size, reach)}]"
  "\{\"needles\":{needles},\"contrast\":8,{members}}".pad_end(size)
}

fn send(port: net.Port, request: Str) -> net.Socket {
  :ok(socket) = Udp.connect("127.0.0.1", port) else panic("there's no socket to spare")
  if Udp.write(socket, request) is not :sent { panic("the request wasn't sent") }
  socket
}

fn check_size(reply: json.Doc, list: Str, size: Int) {
  if reply.at(list).items().count() != size { panic("the reply doesn't have {size} {list}") }
}

fn main() {
  var rng = random.new(1)
  threads = chart_file(edit rng)
  harness.with_server(threads, port => {
    send_largest(edit rng, port)
    send_flood(edit rng, port)
  })
}

fn send_largest(edit rng: random.Rng, port: net.Port) {
  largest = receive(send(port, request_for_largest_reply()))
  for list in ["matches", "threads", "poor"] { check_size(largest, list, design_size) }

  // Every color is distinct from every other, in the most bytes that IPv4 carries.
  densest = receive(send(port, hard_request(edit rng, 100, 100, size: 65_507)))
  check_size(densest, "threads", design_size)

  largest_order = receive(send(port, order_for_largest_reply()))
  check_size(largest_order, "colorways", 10)
  check_size(largest_order, "threads", design_size)
  check_size(receive(send(port, hard_order(edit rng))), "colorways", 10)

  // Kept spools that no color uses make the replies larger still.
  for request in [request_for_largest_reply(), order_for_largest_reply()] {
    check_size(receive(send(port, with_kept(request, 100))), "threads", design_size + kept_count)
  }

  check_size(receive(send(port, with_kept(hard_order(edit rng), 12))), "colorways", 10)

  // The kept spools leave one needle free, so every thread of the chart is tried on it.
  last_needle = receive(send(port, with_kept(chain_order(edit rng), 1)))
  check_size(last_needle, "colorways", 10)
  check_size(last_needle, "threads", 1 + kept_count)

  // No search can find a set for this, or show that there's none, so each uses all of its steps.
  hopeless = hard_order(edit rng).replace(`"needles":12,`, `"needles":12,"contrast":45,`)
  if receive(send(port, hopeless)).at("reason").text() != "gave_up" { panic("it didn't give up") }
}

// Everyone hears back, and the work isn't spread so thin that none of it finishes.
fn send_flood(edit rng: random.Rng, port: net.Port) {
  var clients = List<net.Socket>(), matched = 0
  for _ in 0..30 { clients.push(send(port, hard_request(edit rng, 6, 1))) }

  for client in clients {
    match receive(client).at("status").text() {
      "matched" => matched += 1
      "busy" => {}
      else => panic("a request in the flood failed")
    }
  }

  if matched < 2 { panic("the flood stopped the server's work") }
}
