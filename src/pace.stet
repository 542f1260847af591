// Keeps a long repair from holding up the health check, and the other requests on its core.

import error
import server/db { Tx }

// Rebuilding a whole tree of the largest size takes seconds, and a contrived one can take longer.
pub const longest_repair = 20s

// The health check fails if a core is held for a second. A call-out's request on the same core can
// be held up this long at each of its few dozen statements.
const longest_stretch = 10ms

pub type Pace { resumed: MonotonicTime, worked: Duration = 0s }

pub fn Pace.new() -> Pace { Pace { resumed: Clock.monotonic() } }

// Gives other requests a turn if one is due. They run only while this one waits, and the only wait
// that a transaction may make is for its database, so this sends a statement that does nothing.
pub fn Pace.pause(edit self, edit tx: Tx) {
  stretch = Clock.monotonic() - @resumed
  if stretch < longest_stretch { return }

  // The library's limit on CPU time starts again at each wait, so the total is kept here.
  @worked += stretch
  if @worked > longest_repair { fail error.new(500, "the repair took over {longest_repair}") }
  _ = tx.one<Int>("select 1")
  @resumed = Clock.monotonic()
}
