// Runs the built server on real sockets, while one machine sends it far more than it can search.
import net
import random
import ./harness

// A ring of five can't be sewn with two needles, and the search spends all of its steps on it.
const hard_request = `{"needles":2,"colors":[{"name":"a","color":"red"},{"name":"b","color":"red"},`
  + `{"name":"c","color":"red"},{"name":"d","color":"red"},{"name":"e","color":"red"}],`
  + `"touching":[["a","b"],["b","c"],["c","d"],["d","e"],["e","a"]]}`

const easy_request = `{"needles":1,"colors":[{"name":"a","color":"red"}]}`

fn chart_file() -> Text {
  var rng = random.new(1), text = "code,name,L,a,b,spools\n"
  for at in 0..400 {
    text.add("{at},Thread,{rng.below(101)},{rng.between(-80, 80)},{rng.between(-80, 80)},1\n")
  }

  text
}

// Each loopback address stands for a machine.
fn machine(address: net.Host) -> net.Socket {
  :ok(socket) = Udp.listen(address, 0) else panic("there's no socket to spare")
  socket
}

fn send(socket: net.Socket, port: net.Port, request: Str) {
  if Udp.send(socket, "127.0.0.1", port, request) is not :sent { panic("the request wasn't sent") }
}

fn main() { harness.with_server(chart_file(), port => crowd(port)) }

fn crowd(port: net.Port) {
  // These are few enough to fit in the socket's buffer, so none is lost.
  crowder = machine("127.0.0.2")
  for _ in 0..150 { send(crowder, port, hard_request) }

  neighbor = machine("127.0.0.3")
  send(neighbor, port, easy_request)
  status = harness.receive(neighbor).at("status").text()
  if status != "matched" { panic("another machine's request wasn't matched") }
}
