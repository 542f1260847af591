// Requests that wait for their turn, and those that mustn't have to.

import tasks
import server/scenarios { anonymous, wait }
import /src/main
import ./support/coasts { with_callout }
import ./support/replies { calls, column, refusal }
import ./support/requests { admin, field, report, undo }
import ./support/rows { hold, stored_callout }

with main

// The changes that wait for their turn are more than the server has connections.
test "a call-out waits neither for a long change, nor for those that queue behind it" {
  with_callout((officer, ids) => {
    (_, statuses) = tasks.all(
      () => hold(:tree, () => {
        wait(1s)
        for client in [officer.with_timeout(1s), admin().with_timeout(1s)] {
          started =
            client.with_header("idempotency-key", "k").post("/callouts", `{"name":"Warning"}`)
          id = started.int_at("id")
          expect report(client, ids.ana, "no_answer", id).status() == 200
          expect undo(client, ids.ana, id).status() == 200
          expect client.get("/callouts/{id}").int_at("revision") == 13
          expect client.get("/callouts").int_at("items.0.id") == id
          expect client.post("/callouts/{id}/close", "").status() == 200
        }
      }),
      () => {
        wait(100ms)
        tasks.map_index(20, at => match at {
          0 => admin().post("/accounts/2/token", "").status()
          else => admin().patch("/contacts/{ids.ana}", `{"name":"Anna"}`).status()
        })
      },
    )

    expect statuses.all(status => status is 200 | 201)
  })
}

test "reports that queue in one call-out hold up no other call-out, read or change" {
  with_callout((officer, ids) => {
    _ = officer.post("/callouts", `{"name":"Warning"}`)
    (_, statuses) = tasks.all(
      () => hold(:callout(1), () => {
        wait(1s)
        expect report(officer.with_timeout(1s), ids.ana, "warned", callout_id: 2).status() == 200
        expect officer.with_timeout(1s).get("/callouts/1").status() == 200
        expect admin().with_timeout(1s).delete("/contacts/{ids.ben}").status() == 200
      }),
      () => {
        wait(100ms)
        tasks.map_index(20, at => report(officer, 1 + at % 6, "warned").status())
      },
    )

    expect statuses.all(status => status == 200)
    expect column(officer.get("/callouts/1"), "contacts", "state").count("warned") == 6
  })
}

// If undos had a queue of their own, these would hold every connection.
test "reports and undos that queue in two call-outs don't hold up a third" {
  with_callout((officer, ids) => {
    for _ in 0..2 { _ = officer.post("/callouts", `{"name":"Warning"}`) }

    (_, statuses) = tasks.all(
      () => hold(:callout(1), () => hold(:callout(2), () => {
        wait(1s)
        expect report(officer.with_timeout(1s), ids.ana, "warned", callout_id: 3).status() == 200
        expect calls(undo(officer.with_timeout(1s), ids.ana, callout_id: 3)) == "center:Ana,Ben"
      })),
      () => {
        wait(100ms)
        tasks.map_index(20, at => {
          id = 1 + at % 2
          (if at < 10 {
            report(officer, ids.ben, "warned", id)
          } else {
            undo(officer, ids.ana, id)
          }).status()
        })
      },
    )

    expect statuses.all(status => status == 200)
  })
}

test "a body that's too large is refused after the caller's checks, as it would be with no queue" {
  with_callout((officer, _) => {
    body = field("name", "x".repeat(70_000))
    statuses =
      [anonymous(), officer, admin()].map(client => client.post("/districts", body).status())
    expect statuses == [401, 403, 413]
  })
}

test "a report that's waiting for its turn is refused if its token ends meanwhile" {
  with_callout((officer, ids) => {
    before = stored_callout(1)
    (_, reply) = tasks.all(
      () => hold(:callout(1), () => {
        wait(1s)
        expect admin().delete("/accounts/2").status() == 204
      }),
      () => {
        wait(100ms)
        report(officer, ids.ana, "warned")
      },
    )

    expect refusal(reply) == "401 token_ended" and stored_callout(1) == before
  })
}
