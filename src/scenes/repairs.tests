// Whom the repair serves when a call crosses a border, or when calls are scarce.

import /src/main
import /src/samples { center, nobody }
import ./support/coasts { add_contact, bay, cove, point, west, with_coast }
import ./support/replies { calls, column, cut_off, gaps, links, moved, moves }
import ./support/requests { admin, field, report }

with main

// ## Borders

test "a border through ten calls delays nobody by more than two rounds" {
  (path, body) = each(
    ("/villages/{point}/transfer", field("district_id", west)),
    ("/villages/{bay}/transfer", field("district_id", west)),
    ("/villages/{point}/merge", field("into", cove)),
  )
  with_coast("en", 1, cove_in: west, () => {
    _ = add_contact("Ana", "en", 10)
    for number in 1..=10 { _ = add_contact("P{number}", "en", 3, point) }
    _ = add_contact("Sina", "en", 0, cove)
    ten_calls = List.filled_by(10, at => "P{at + 1}<Ana").join(", ")
    expect links() == "Ana<center, {ten_calls}, Sina<P1"

    expect cut_off(admin().post(path, body)) == []
    contacts = admin().get("/contacts")
    for at in 1..=10 { expect contacts.int_at("items.{at}.round") <= 4 }
    expect contacts.int_at("items.11.round") <= 5
    expect links().count("<Ana") < 10
  })
}

// Rua's local caller frees Hemi's call, which makes room for Luc.
test "a move that closes a gap may delay someone by more than two rounds" {
  with_coast("en fr mi", 3, cove_in: west, () => {
    tom = add_contact("Tom", "en", 0)
    _ = add_contact("Ana", "en", 1)
    sina = add_contact("Sina", "mi", 1, cove)
    _ = add_contact("Ben", "en", 1)
    hemi = add_contact("Hemi", "en mi", 1)
    rua = add_contact("Rua", "mi", 0, point)
    luc = add_contact("Luc", "fr", 0)
    expect links() == "Tom<center, Ana<center, Sina<center, Ben<Ana, Hemi<Ben, Rua<Hemi, Luc<nobody"
    expect admin().get("/contacts/{tom}").int_at("round") == 1

    reply = admin().post("/villages/{point}/transfer", field("district_id", west))
    expect moves(reply) == [
      moved(tom, from: center, to: hemi),
      moved(rua, from: hemi, to: sina),
      moved(luc, from: nobody, to: center),
    ]
    expect cut_off(reply) == [] and admin().get("/contacts/{tom}").int_at("round") == 4
  })
}

// ## Ties between those who were reached and the gap list

test "a call that a removal frees goes to someone who was reached, before the gap list" {
  (village_id, has_luc) = (each(point, bay), each(false, true))
  with_coast("en", 2, () => {
    _ = add_contact("Ana", "en", 0)
    ben = add_contact("Ben", "en", 1)
    hemi = add_contact("Hemi", "en", 0, village_id)
    _ = add_contact("Tom", "en", 0)
    if has_luc { _ = add_contact("Luc", "fr", 0) }

    reply = admin().delete("/contacts/{ben}")
    expect moves(reply) == [moved(hemi, from: ben, to: center)]
    expect cut_off(reply) == [] and links().starts_with("Ana<center, Hemi<center, Tom<nobody")
  })
}

test "it goes to the gap list only if more people are reached that way" {
  has_zoe = each(true, false)
  with_coast("en fr", 2, () => {
    _ = add_contact("Ana", "en", 0)
    ben = add_contact("Ben", "en", 1)
    hemi = add_contact("Hemi", "en", 0, point)
    _ = add_contact("Luc", "fr", 1)
    if has_zoe { _ = add_contact("Zoe", "fr", 0) }

    expect cut_off(admin().delete("/contacts/{ben}")) == if has_zoe { [hemi] } else { [] }
    expect links()
      == if has_zoe {
        "Ana<center, Hemi<nobody, Luc<center, Zoe<Luc"
      } else {
        "Ana<center, Hemi<center, Luc<nobody"
      }
  })
}

test "those who were reached come first, though each side would pass the warning on" {
  with_coast("en fr", 1, () => {
    ben = add_contact("Ben", "en", 2)
    _ = add_contact("Hemi", "en", 1)
    _ = add_contact("Rua", "en", 0)
    _ = add_contact("Luc", "fr", 2)
    _ = add_contact("Zoe", "fr", 0)
    expect links() == "Ben<center, Hemi<Ben, Rua<Ben, Luc<nobody, Zoe<nobody"
    expect cut_off(admin().delete("/contacts/{ben}")) == []
    expect links() == "Hemi<center, Rua<Hemi, Luc<nobody, Zoe<nobody"
  })
}

// ## Ties between villages

test "a caller whose limit is lowered keeps a village's only contact" {
  with_coast("en", 1, () => {
    ana = add_contact("Ana", "en", 2)
    ben = add_contact("Ben", "en", 0)
    _ = add_contact("Hemi", "en", 0, point)

    reply = admin().patch("/contacts/{ana}", `{"call_limit":1}`)
    expect moves(reply) == [moved(ben, from: ana, to: nobody)]
    expect cut_off(reply) == [ben]
    expect column(admin().get("/villages"), "items", "rounds") == "1 2"
  })
}

test "the last free call goes to a village's only contact, in a call-out as after a removal" {
  is_tom_first = each(true, false)
  with_coast("en", 2, () => {
    _ = add_contact("Ana", "en", 0)
    ben = add_contact("Ben", "en", 2)
    if not is_tom_first { _ = add_contact("Hemi", "en", 0, point) }
    tom = add_contact("Tom", "en", 0)
    if is_tom_first { _ = add_contact("Hemi", "en", 0, point) }

    _ = admin().post("/callouts", `{"name":"Drill"}`)
    reported = report(admin(), ben, "no_answer")
    expect calls(reported) == "center:Ana,Hemi" and cut_off(reported) == [tom]
    expect gaps(admin().get("/callouts/1")) == "Ben:no_answer Tom:no_free_call"

    removed = admin().delete("/contacts/{ben}")
    expect removed.json_at("reassigned") == reported.json_at("reassigned")
    expect cut_off(removed) == [tom]
    expect admin().get("/gaps").json_at("villages") == "[]"
  })
}
