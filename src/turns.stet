// Decides when each request gets its turn to search. One machine may use every core, but it can't
// take all of the turns, or all of the places in line.
import addr
import cores
import semaphore
import tasks
import server/slots

const places = slots.Limit { name: "places", max_per_key: 1024 }  // for each machine's requests

// While this many are under way, others wait in the socket's buffer.
pub const max_requests = 4 * places.max_per_key
const max_wait = 5s

// Only a few searches run at once. If a flood of them all advanced together, none would finish.
pub shared port Searches = semaphore.Semaphore

pub fn all_free() -> semaphore.Semaphore { semaphore.Semaphore.new(2 * cores.count()) }

// Returns none, without searching, if the machine has no place left or no turn comes in time.
pub fn in_turn<R>(machine: addr.Addr, search: fn() -> R?) -> R? {
  deadline = Clock.monotonic() + max_wait
  try slots.try_run(places, "{machine}", () => {
    // A request waits behind its own machine's before it joins the line that all machines share.
    try slots.run_when_free("turns of {machine}", () => cores.count(), max_wait, () => {
      time_left = max(deadline - Clock.monotonic(), 0s)
      semaphore.with_permit(Searches, time_left, search) catch tasks.CancelReason(_) { none }
    })
  })
}
