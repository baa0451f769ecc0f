// What the scripts in this folder share: running the built server, and waiting for its replies.
import exec
import io
import json
import net
import settings
import tasks

// Starts the server on this chart, passes its port to `work`, and then stops it.
pub fn with_server<E>(chart_file: Str, work: fn(net.Port) fails E) {
  program = Env.get("PROGRAM") else panic("PROGRAM isn't set")
  port = settings.port("PORT") else panic("PORT isn't set")
  io.save("chart.csv", chart_file)
  command = exec.any_program(program, ["--listen", "127.0.0.1:{port}", "--chart", "chart.csv"])
  :started(server) = exec.start(command, exec.Start { output: :pipe, error: :inherit })
    else panic("the server didn't start")
  if Exec.stream(server, :output)?.next() is none { panic("the server didn't start") }

  work(port)
  if exec.stop(server, :term, 10s) is not :exited(0) { panic("the server didn't stop cleanly") }
}

pub fn receive(socket: net.Socket) -> json.Doc {
  var bytes = List<u8>()
  received = tasks.limit_waits(60s, () => Udp.receive(socket, edit bytes, 65_535))
  if received is not :ok(_, _) { panic("no reply came") }
  json.parse(bytes) catch _ { panic("the reply isn't JSON") }
}
