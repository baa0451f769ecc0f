import random

with Searches = all_free()

fn machine(number: Int) -> addr.Addr { addr.parse("10.0.0.{number}") else panic("it's an address") }

data Arrival { machine: Int, at: Duration, search_time: Duration }

// `waited` is the time until the search began, or until the request was turned away.
data Outcome { was_searched: Bool, waited: Duration }

// Takes the requests in order, with as many under way as the server allows.
fn outcomes_of(arrivals: [Arrival]) -> List<Outcome> {
  start = Clock.monotonic()
  tasks.map(arrivals, max_tasks: max_requests, arrival => {
    arrived = start + arrival.at
    _ = tasks.sleep(arrived - Clock.monotonic())
    began = in_turn(machine(arrival.machine), () => {
      now = Clock.monotonic()
      _ = tasks.sleep(arrival.search_time)
      some(now)
    })

    Outcome { was_searched: began is not none, waited: (began else Clock.monotonic()) - arrived }
  })
}

const longest_search = 1500ms

test "whatever other machines send, a machine that asks for one design soon has its turn" {
  set_time_limit(120s)
  crowders = each(1, 2, 3)
  size = each(20, 200, 2000, 5000)
  var rng = random.new(size + crowders)
  span = each(1, 3000)
  var arrivals = List.filled_by(size, _ => Arrival {
    machine: 1 + rng.below(crowders),
    at: Duration.from_ms(rng.below(span)),
    search_time: longest_search - Duration.from_ms(rng.below(1000)),
  })

  arrivals.push(Arrival {
    machine: 0,
    at: Duration.from_ms(span + rng.below(2000)),
    search_time: 0s,
  })

  arrivals.sort_by(arrival => arrival.at)

  outcomes = outcomes_of(arrivals)
  quiet = outcomes.last() else panic("it arrived last")
  expect quiet.was_searched and quiet.waited <= if crowders == 1 { 0s } else { longest_search }

  // The simulated clock moves on by a millisecond while thousands of tasks start or wake.
  expect outcomes.all(outcome => outcome.waited <= 5s + 5ms)
}

test "a machine's batch of a thousand quick designs is all searched, on every core" {
  outcomes = outcomes_of(List.filled(1000, Arrival { machine: 1, at: 0s, search_time: 4ms }))
  expect outcomes.all(outcome => outcome.was_searched)
  expect outcomes.count(outcome => outcome.waited == 0s) >= cores.count()
}
