// Decides when each request gets its turn to search.
import addr
import cores
import semaphore
import tasks

pub const max_requests = 1024  // While this many are under way, others wait in the socket's buffer.
const max_wait = 5s

// Only a few searches run at once. If a flood of them all advanced together, none would finish.
pub shared port Searches = semaphore.Semaphore

pub fn all_free() -> semaphore.Semaphore { semaphore.Semaphore.new(2 * cores.count()) }

// Returns none, without searching, if no turn comes in time.
pub fn in_turn<R>(_machine: addr.Addr, search: fn() -> R?) -> R? {
  semaphore.with_permit(Searches, max_wait, search) catch tasks.CancelReason(_) { none }
}
