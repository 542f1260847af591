// Short ways to read what the server says.

import json
import server/scenarios { Reply }
import ./requests { admin }

pub fn refusal(reply: Reply) -> Text { "{reply.status()} {reply.text_at("code")}" }

// One field of each item in a reply's list, as JSON.
pub fn column(reply: Reply, list: Str, field: Str) -> Text {
  size = reply.int_at("{list}.size")
  List.filled_by(size, at => reply.json_at("{list}.{at}.{field}")).join(" ")
}

// Each contact with their caller, in order of their ids, as in "Ana<center, Ben<Ana, Cai<nobody".
pub fn links() -> Text {
  listed = json.parse(admin().get("/contacts").body)
  contacts = listed.at("items").items()
  var names = Map<Int, Text>()
  for contact in contacts { names[contact.at("id").int()] = contact.at("name").text() }

  contacts
    .map(contact => {
      caller = contact.at("caller")
      "{contact.at("name").text()}<{caller.as_text() else names[caller.at("contact").int()]}"
    })
    .join(", ")
}

// Each sheet's holder and calls, as in "center:Ana,Ben Ana:Rua".
pub fn calls(reply: Reply) -> Text {
  json.parse(reply.body)
    .at("sheets")
    .items()
    .map(sheet => {
      callees = sheet.at("calls").items().map(call => copy call.at("name").text())
      "{sheet.at("name").opt_text() else "center"}:{callees.join(",")}"
    })
    .join(" ")
}

// Each contact on a call-out's gap list with their reason, and then each village, as in
// "Hemi:no_answer Cove".
pub fn gaps(reply: Reply) -> Text {
  view = json.parse(reply.body)
  (contacts, villages) = (view.at("gaps").at("contacts"), view.at("gaps").at("villages"))
  entries = contacts.items().map(gap => "{gap.at("name").text()}:{gap.at("reason").text()}")
    + villages.items().map(gap => copy gap.at("name").text())
  entries.join(" ")
}

pub const no_changes: Str = `{"reassigned":[],"cut_off":[],"sheets":[]}`
