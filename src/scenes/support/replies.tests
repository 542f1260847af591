// Short ways to read what the server says.

import json
import server/scenarios { Reply }
import /src/samples { center, nobody }
import ./requests { admin }

pub fn refusal(reply: Reply) -> Text { "{reply.status()} {reply.text_at("code")}" }

// One field of each item in a reply's list, as JSON.
pub fn column(reply: Reply, list: Str, field: Str) -> Text {
  size = reply.int_at("{list}.size")
  List.filled_by(size, at => reply.json_at("{list}.{at}.{field}")).join(" ")
}

// Each contact with their caller, in order of their ids, as in "Ana<center, Ben<Ana, Cai<nobody".
pub fn links() -> Text {
  listed = json.parse(admin().get("/contacts").body)
  contacts = listed.at("items").items()
  var names = Map<Int, Text>()
  for contact in contacts { names[contact.at("id").int()] = contact.at("name").text() }

  contacts
    .map(contact => {
      caller = contact.at("caller")
      "{contact.at("name").text()}<{caller.as_text() else names[caller.at("contact").int()]}"
    })
    .join(", ")
}

// Each sheet's holder and calls, as in "center:Ana,Ben Ana:Rua".
pub fn calls(reply: Reply) -> Text {
  json.parse(reply.body)
    .at("sheets")
    .items()
    .map(sheet => {
      callees = sheet.at("calls").items().map(call => copy call.at("name").text())
      "{sheet.at("name").opt_text() else "center"}:{callees.join(",")}"
    })
    .join(" ")
}

// Each contact on a call-out's gap list with their reason, and then each village, as in
// "Hemi:no_answer Cove".
pub fn gaps(reply: Reply) -> Text {
  view = json.parse(reply.body)
  (contacts, villages) = (view.at("gaps").at("contacts"), view.at("gaps").at("villages"))
  entries = contacts.items().map(gap => "{gap.at("name").text()}:{gap.at("reason").text()}")
    + villages.items().map(gap => copy gap.at("name").text())
  entries.join(" ")
}

// One field of a contact in a call-out's view, as JSON.
pub fn contact_field(view: Reply, id: Int, field: Str) -> Text {
  view.json_at("{place_in(view, "contacts", id)}.{field}")
}

pub fn state_of(view: Reply, id: Int) -> Text {
  view.text_at("{place_in(view, "contacts", id)}.state")
}

pub fn rounds_left_in(view: Reply, village_id: Int) -> Int {
  view.int_at("{place_in(view, "villages", village_id)}.rounds_left")
}

fn place_in(reply: Reply, list: Str, id: Int) -> Text {
  for at in 0..reply.int_at("{list}.size") {
    if reply.int_at("{list}.{at}.id") == id { return "{list}.{at}" }
  }

  panic("the list doesn't have that id")
}

// ## What a change, a report or an undo did

pub fn cut_off(reply: Reply) -> List<Int> {
  List.filled_by(reply.int_at("cut_off.size"), at => reply.int_at("cut_off.{at}"))
}

// A caller is a contact's id, or else samples.center or samples.nobody.
pub data Move { contact_id: Int, from: Int, to: Int }

pub fn moved(contact_id: Int, from: Int, to: Int) -> Move { Move { contact_id, from, to } }

pub fn moves(reply: Reply) -> List<Move> {
  List.filled_by(reply.int_at("reassigned.size"), at => Move {
    contact_id: reply.int_at("reassigned.{at}.contact_id"),
    from: caller_at(reply, "reassigned.{at}.from"),
    to: caller_at(reply, "reassigned.{at}.to"),
  })
}

// A list of callers, such as `revised_sheets`.
pub fn callers(reply: Reply, list: Str) -> List<Int> {
  List.filled_by(reply.int_at("{list}.size"), at => caller_at(reply, "{list}.{at}"))
}

fn caller_at(reply: Reply, path: Str) -> Int {
  match reply.json_at(path) {
    `"center"` => center
    `"nobody"` => nobody
    else => reply.int_at("{path}.contact")
  }
}

pub const no_changes: Str = `{"reassigned":[],"cut_off":[],"sheets":[]}`
