// A change holds a database connection while it waits for its lock, so those that queue behind a
// long one could take them all. Only a few are let in for each lock, and the others wait here.

import error
import server/http { Arrived, OrderSteps, Response }
import server/slots
import ./access { Login }

pub const max_body = 65_536

// It's as long as a request may take.
const longest_wait = 30s

// With fewer, a long change would have the only one that transactions may use.
pub const fewest_connections = 4

pub type Queue { most_per_lock: Int }

// Two connections are never used for transactions. A third of the others leaves some free, even
// while the tree and a call-out both have a queue.
pub fn Queue.new(connections: Int) -> Queue {
  Queue { most_per_lock: max((connections - 2) / 3, 1) }
}

pub Queue is http.Order<Login> {
  fn answer(self, edit arrived: Arrived<Login>, steps: OrderSteps<Login>) -> Response {
    arrived.require_path()
    route = arrived.require_route()
    if not route.writes or arrived.caller() is none { return arrived.run(steps, route) }

    // A slow client mustn't hold a place. If the body is refused, `run` says so in its usual order.
    arrived.read_body(steps, max_body) catch _ { return arrived.run(steps, route) }

    // Each call-out has a lock of its own, and every other change takes the tree's. Its reports and
    // undos share a queue, so that together they hold no more connections than either would.
    is_callout = arrived.pattern(route).starts_with("/callouts")
    lock: Text = if is_callout {
      arrived.request().path.replace("/undo", "/reports")
    } else {
      "tree"
    }

    reply = slots.run_when_free(lock, () => @most_per_lock, longest_wait, () => {
      arrived.run(steps, route)
    })

    reply else fail error.new(503, "a change waited {longest_wait} for its turn")
  }
}
