// These tests run the real main on a simulated network and clock.
import semaphore
import sim
import server/scenarios { checkpoint, send_sigterm, udp_connect_to, write_bytes }
import ./testing/examples { sample_chart_file, sample_order_file }

with scenarios

const server_port: net.Port = 8090
const settings: List<Str> = ["--listen", "127.0.0.1:8090", "--chart", "chart.csv"]
const chart_file = "code,name,L,a,b,spools\nK,Black,0,0,0,1\nW,White,100,0,0,1\n"

fn with_server(scenario: fn()) {
  scenarios.run(main, settings: settings, files: [("chart.csv", chart_file)], scenario)
}

// Sends a datagram, and returns the reply, which is empty if none comes within a second.
fn ask(client: Str, request: [u8]) -> Text {
  udp_connect_to(client, server_port)
  write_bytes(client, request, 1s).bytes().utf8_lossy()
}

test "a request gets its threads" {
  with_server(() => {
    expect ask("tool", `{"needles":1,"colors":[{"name":"ink","color":"#000000"}]}`)
      == `{"status":"matched","matches":[{"color":"ink","thread":"K","difference":0.00}],`
        + `"threads":[{"code":"K","name":"Black","loaded":false}],"poor":[]}`
  })
}

test "tools that ask at once each get their own reply, and the same one if they ask again" {
  with_server(() => {
    requests = [0, 1, 2].map(at => {
      `{"needles":1,"id":"`
        + "{at}"
        + `","colors":[{"name":"a","color":"`
        + ["black", "white", "red"][at]
        + `"}]}`
    })

    replies = simulate(only: [], () => tasks.map_index(3, at => ask("tool-{at}", requests[at])))
    for at, reply in replies {
      expect json.parse(reply).at("id").text() == "{at}"
      expect reply.contains(`"thread":"` + ["K", "W", "W"][at])
      expect ask("tool-{at}", requests[at]) == reply
    }
  })
}

test "a broken request is refused, but a reply or another protocol gets no answer" {
  with_server(() => {
    complaint = ask("tool", `{"colors":`)
    expect complaint.starts_with(`{"status":"invalid",`)
    expect ask("tool", complaint) == ""
    expect ask("tool", [0, 1, 0, 0, 0x21, 0x12, 0xa4, 0x42]) == ""
  })
}

test "a sender outside the allowed networks gets no answer" {
  scenarios.run(
    main,
    settings: settings + ["--allow", "203.0.113.0/24"],
    files: [("chart.csv", chart_file)],
    () => {
      expect ask("tool", `{"needles":1,"colors":[{"name":"ink","color":"#000000"}]}`) == ""
    },
  )
}

test "the server stops promptly when it's told to" {
  with_server(() => {
    since = checkpoint()
    send_sigterm()
    expect since.exit_codes() == [0] and checkpoint().at - since.at < 1000
  })
}

test "the server doesn't start with a bad chart, and says why" {
  bad_file = "{chart_file}G,Gray,fifty,0,0,1\n"
  scenarios.run(main, autostart: false, files: [("chart.csv", bad_file)], () => {
    result = scenarios.run_command(settings.join(" "))
    expect result.exit_code == 2 and result.stderr.contains("L: must be a number, on line 4")
  })
}

test "a request whose turn doesn't come is told that the server is busy"
    with Searches = semaphore.Semaphore.new(0) {
  reply = work_out(
    chart.parse(chart_file),
    addr.parse("10.0.0.1") else panic("it's an address"),
    `{"id":"7","needles":1,"colors":[{"name":"a","color":"red"}]}`,
  )
  expect json.encode(reply).starts_with(`{"status":"busy","id":"7",`)
}

const grays_file = "code,name,L,a,b,spools\nG,Gray,50,0,0,1\nS,Smoke,52,0,0,1\n"

// The server's own loop, on a chart that main couldn't have read.
fn serve_damaged(damaged: Chart) -> u8 {
  socket = net.listen_udp("127.0.0.1", server_port) catch _ { panic("the port is free") }
  _ = tasks.cancel_when(
    () => serve(socket, Senders([]), damaged),
    () => { _ = Signal.wait_for_term() },
  )
  0
}

// Only a request with a distinct pair meets the damage.
fn grays_request(id: Str, pairs: Str) -> Text {
  "\{\"id\":\"{id}\",\"needles\":2,\"distinct\":[{pairs}],"
    + `"colors":[{"name":"a","color":"gray"},{"name":"b","color":"gray"}]}`
}

test "a request that meets a bug is told so, and the server goes on answering others" {
  run_as_written()  // A damaged request would only meet the planted bug more often.
  grays = chart.parse(grays_file)
  damaged = each(chart.with_inflated_contrasts(grays), chart.without_contrasts(grays))

  // There are more failures than turns to search, so a turn that wasn't given back would show.
  rounds = 2 * cores.count() + 1
  sim.allow_panics(rounds)
  scenarios.run(
    () => serve_damaged(damaged),
    () => {
      for round in 0..rounds {
        since = checkpoint()
        (unlucky, bystander) = tasks.all(
          () => ask("unlucky", grays_request("bad-{round}", `["a","b"]`)),
          () => ask("bystander", grays_request("good-{round}", "")),
        )
        expect unlucky
          == "\{\"status\":\"failed\",\"id\":\"bad-{round}\","
            + `"message":"the server failed on this request"}`
        expect bystander.starts_with("\{\"status\":\"matched\",\"id\":\"good-{round}\",")
        expect since.was_logged("a request was stopped") and since.exit_codes() == []
      }

      expect ask("unlucky", grays_request("after", "")).starts_with(`{"status":"matched",`)
    },
  )
}

test "a bad option exits with 2, and a port that can't be opened with 1" {
  with_server(() => {
    expect scenarios.run_command("--listen 127.0.0.1:8091").exit_code == 2
    expect scenarios.run_command("--listen 127.0.0.1:8091 --chart missing.csv").exit_code == 2
    expect scenarios.run_command(settings.join(" ") + " --allow everyone").exit_code == 2
    expect scenarios.run_command(settings.join(" ")).exit_code == 1
  })
}

const sample_badge: [u8] = embed "../sample/badge.json"

test "the sample badge gets the reply that the README shows" {
  scenarios.run(main, settings: settings, files: [("chart.csv", sample_chart_file)], () => {
    expect ask("tool", sample_badge)
      == `{"status":"matched","id":"badge","matches":[`
        + `{"color":"field","thread":"136","difference":0.62},`
        + `{"color":"letter","thread":"135","difference":8.30},`
        + `{"color":"border","thread":"119","difference":2.91},`
        + `{"color":"star","thread":"119","difference":4.54},`
        + `{"color":"moon","thread":"101","difference":4.80}],`
        + `"threads":[{"code":"136","name":"Navy","loaded":true},`
        + `{"code":"135","name":"Royal","loaded":false},`
        + `{"code":"119","name":"Gold","loaded":false},`
        + `{"code":"101","name":"White","loaded":true}],"poor":["letter"]}`
  })
}

test "the sample order gets the reply that the README shows" {
  scenarios.run(main, settings: settings, files: [("chart.csv", sample_chart_file)], () => {
    expect ask("tool", sample_order_file)
      == `{"status":"matched","colorways":[{"fabric":"white","matches":[`
        + `{"color":"text","thread":"136","difference":0.62,"contrast":74.50},`
        + `{"color":"shield","thread":"111","difference":3.50,"contrast":48.26},`
        + `{"color":"star","thread":"101","difference":3.19}],"poor":[]},`
        + `{"fabric":"navy","matches":[`
        + `{"color":"text","thread":"135","difference":13.84,"contrast":15.44},`
        + `{"color":"shield","thread":"111","difference":3.50,"contrast":43.10},`
        + `{"color":"star","thread":"101","difference":3.19}],"poor":["text"]}],`
        + `"threads":[{"code":"136","name":"Navy","loaded":false},`
        + `{"code":"111","name":"Scarlet","loaded":false},`
        + `{"code":"101","name":"White","loaded":false},`
        + `{"code":"135","name":"Royal","loaded":false}]}`
  })
}
