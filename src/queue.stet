// A change holds a database connection while it waits for its lock, so those that queue behind a
// long one could take them all. Only a few are let in for each lock, and the others wait here.

import error
import server/http { Arrived, OrderSteps, Response }
import server/slots
import ./access { Login }

pub const max_body = 65_536

// It's as long as a request may take.
const longest_wait = 30s

// With fewer, a long change would have the only one that transactions may use.
pub const fewest_connections = 4

pub type Queue { most_per_lock: Int }

// Two connections are never used for transactions. A third of the others leaves some free, even
// while the tree and a call-out both have a queue.
pub fn Queue.new(connections: Int) -> Queue {
  Queue { most_per_lock: max((connections - 2) / 3, 1) }
}

pub Queue is http.Order<Login> {
  fn answer(self, edit arrived: Arrived<Login>, steps: OrderSteps<Login>) -> Response {
    arrived.require_path()
    route = arrived.require_route()
    if not route.writes or arrived.caller() is none { return arrived.run(steps, route) }

    // A slow client mustn't hold a place. If the body is refused, `run` says so in its usual order.
    arrived.read_body(steps, max_body) catch _ { return arrived.run(steps, route) }

    name = queue_name(arrived.pattern(route), arrived.values(route))
    reply = slots.run_when_free(name, () => @most_per_lock, longest_wait, () => {
      arrived.run(steps, route)
    })

    reply else fail error.new(503, "a change waited {longest_wait} for its turn")
  }
}

// Which queue a change waits in, by its route's pattern and the values in its path. Each call-out
// has a lock of its own, and every other change takes the tree's.
fn queue_name(pattern: Str, values: [(Str, Str)]) -> Text {
  if not pattern.starts_with("/callouts") { return "tree" }
  [(_, id)] = values else return "new call-outs"
  match pattern {
    // They share a queue, so that together they hold no more connections than either would.
    "/callouts/:id/reports" | "/callouts/:id/undo" => "reports and undos in {id}"
    else => "{pattern} in {id}"
  }
}

test queue_name {
  "/contacts/:id", [("id", "7")]         => "tree"
  "/callouts", []                        => "new call-outs"
  "/callouts/:id/reports", [("id", "7")] => "reports and undos in 7"
  "/callouts/:id/undo", [("id", "7")]    => "reports and undos in 7"
  "/callouts/:id/close", [("id", "7")]   => "/callouts/:id/close in 7"
}
