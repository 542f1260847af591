// The health check.

import tasks
import server/scenarios { PeerResponse, anonymous, becomes_true, set_peer, wait }
import /src/main
import ./support/coasts { with_two_anas }
import ./support/requests { admin }
import ./support/rows { hold }

with main

// A monitor that gets no answer within ten seconds fails the test.
fn health() -> Int { anonymous().with_timeout(10s).get("/healthz").status() }

test "the health check fails while the database is down, and passes once it's back" {
  with_two_anas(_ => {
    sheets = admin().get("/call-sheets").body
    set_peer("sql", :down)
    expect health() == 503

    set_peer("sql", :ok)
    wait(1s)
    expect health() == 200 and admin().get("/call-sheets").body == sheets
  })
}

test "however the database is lost, the health check says whether an officer can get sheets" {
  (outage, length) = (each(PeerResponse.down, :stall, :drop), each(0s, 1m, 10m))
  with_two_anas(_ => {
    expect health() == 200
    set_peer("sql", outage)
    wait(length + 1s)
    expect tasks.map_index(3, _ => health()) == [503, 503, 503]
    expect admin().get("/call-sheets").end is not :status(200)

    set_peer("sql", :ok)
    expect becomes_true(10s, () => health() == 200)
    expect admin().get("/call-sheets").status() == 200
  })
}

// The changes that wait for their turn are more than the server has connections.
test "the health check neither waits for a change nor fails because of one" {
  with_two_anas(ids => {
    (_, statuses) = tasks.all(
      () => hold(:tree, () => {
        for _ in 0..4 {
          wait(500ms)
          expect anonymous().with_timeout(100ms).get("/healthz").status() == 200
        }
      }),
      () => {
        wait(100ms)
        tasks.map_index(20, _ => admin().patch("/contacts/{ids.ana}", `{"name":"Anna"}`).status())
      },
    )

    expect statuses.all(status => status == 200)
  })
}
