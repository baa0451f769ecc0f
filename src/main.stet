// thread-matcher --listen HOST:PORT --chart FILE [--allow NETWORK]...
//
// A UDP server that matches a design's colors to the threads in a chart. It keeps nothing between
// requests, so a client whose request or reply is lost just asks again.

import addr
import cli
import cores
import io
import json
import net
import serving
import tasks
import ./chart { Chart }
import ./messages { Reply }
import ./protocol
import ./senders { Senders }
import ./turns { Searches }

// Whatever is sent has to meet the claims on handle_request.
claim never uses Udp.reply except [handle_request]
claim never uses Udp.send
claim never uses Udp.write

const max_datagram_size = 65_535

data Options is cli.Cli {
  listen: net.Address,    // where design tools send their requests
  chart: cli.File,        // the shop's measured threads, as CSV
  allow: List<addr.Net>,  // a network to answer, in place of the local ones
}

data Datagram { sender: net.Peer, bytes: List<u8> }

fn is_allowed(senders: Senders, sender: net.Peer) -> Bool {
  sender.endpoint() is some(endpoint) and senders.has(endpoint.address)
}

fn machine_of(sender: net.Peer) -> addr.Addr {
  sender.endpoint()?.address else panic("an allowed sender has an address")
}

fn next_request(socket: net.Socket, senders: Senders) -> tasks.Next<Datagram> {
  claim if result is :ok(request) {
    is_allowed(senders, request.sender) and protocol.is_request(request.bytes)
  }

  var bytes = List<u8>()
  match Udp.receive(socket, edit bytes, max_datagram_size) {
    :ok(_, sender) if is_allowed(senders, sender) and protocol.is_request(bytes) =>
      :ok(Datagram { sender, bytes })
    :ok(_, _) | :refused | :timed_out => :not_yet
    :closed | :canceled | :malformed => :done
  }
}

// The search runs on another thread, so that a hard design doesn't hold up the other requests.
// Returns none if no turn comes in time.
fn search_in_turn(chart: Chart, machine: addr.Addr, request: [u8]) -> Reply? {
  claim if result is some(reply) { protocol.is_reply_to(chart, request, reply) }

  turns.in_turn(machine, () => cores.compute(() => protocol.reply_to(chart, request)))
}

fn work_out(chart: Chart, machine: addr.Addr, request: [u8]) -> Reply {
  claim result is :busy(_) | :failed(_) or protocol.is_reply_to(chart, request, result)

  reply = tasks.isolated(
    () => search_in_turn(chart, machine, request)
  ) catch tasks.StopReport(report) {
    Log.line("a request was stopped: {report}")
    return :failed(protocol.problem(request, "the server failed on this request"))
  }

  reply else :busy(protocol.problem(request, "the server is too busy, so ask again later"))
}

fn handle_request(socket: net.Socket, chart: Chart, request: Datagram) {
  claim Udp.reply.calls.size == 1
  claim never uses Udp.reply except [Udp.reply]  // This rules out its other forms.
  claim before Udp.reply(_, to, bytes) {
    to == request.sender and any json.encode<Reply>(encoded) returned text {
      text == bytes and any reply: Reply {
        identical(reply, encoded)
          and (reply is :busy(_) | :failed(_) or protocol.is_reply_to(chart, request.bytes, reply))
      }
    }
  }

  answer = work_out(chart, machine_of(request.sender), request.bytes)
  _ = Udp.reply(socket, request.sender, json.encode(answer))
}

// Returns true if it was canceled, and false if the socket failed.
fn serve(socket: net.Socket, senders: Senders, chart: Chart) -> Bool {
  with Searches = turns.all_free() {
    tasks.workers<Datagram>(
      max_tasks: turns.max_requests,
      limits: tasks.request_limits,
      () => next_request(socket, senders),
      request => handle_request(socket, chart, request),
    )
  }

  tasks.is_canceled()
}

fn main() -> u8 {
  options = cli.read<Options>("thread-matcher") catch e { return cli.report(e) }
  threads = chart.parse(io.read_text(options.chart.path())) catch e {
    return io.report(2, "thread-matcher: can't use the chart: {e}")
  }

  _serving = serving.begin()
  socket = net.listen_udp(options.listen.host, options.listen.port) catch e {
    return io.report(1, "thread-matcher: {e}")
  }

  port = LocalPort.of_socket(socket) else panic("a socket that listens has a port")
  Console.line("listening on {options.listen.line_with_port(port)}")
  was_told_to_stop = tasks.cancel_when(
    () => serve(socket, Senders(options.allow), threads),
    () => { _ = Signal.wait_for_term() },
  )
  if was_told_to_stop { 0 } else { io.report(1, "thread-matcher: the socket failed") }
}
