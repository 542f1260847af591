// Short ways to read what the server says.

import json
import server/scenarios { Reply }
import ./requests { admin }

pub fn refusal(reply: Reply) -> Text { "{reply.status()} {reply.text_at("code")}" }

// One field of each item in a reply's list, as JSON.
pub fn column(reply: Reply, list: Str, field: Str) -> Text {
  size = reply.int_at("{list}.size")
  List.filled_by(size, at => reply.json_at("{list}.{at}.{field}")).join(" ")
}

// Each contact with their caller, as in "1<center 2<1 3<nobody".
pub fn links() -> Text {
  listed = json.parse(admin().get("/contacts").body)
  listed.at("items")
    .items()
    .map(item => {
      caller = item.at("caller")
      "{item.at("id").int()}<{caller.as_text() else "{caller.at("contact").int()}"}"
    })
    .join(" ")
}

// Each sheet's holder and calls, as in "center:Ana,Ben Ana:Rua".
pub fn calls(reply: Reply) -> Text {
  json.parse(reply.body)
    .at("sheets")
    .items()
    .map(sheet => {
      callees = sheet.at("calls").items().map(call => copy call.at("name").text())
      "{sheet.at("name").opt_text() else "center"}:{callees.join(",")}"
    })
    .join(" ")
}

// Each contact on the gap list with their reason, as in "3:no_answer", and then each village.
pub fn gaps(reply: Reply) -> Text {
  view = json.parse(reply.body)
  contacts = view
    .at("gaps")
    .at("contacts")
    .items()
    .map(gap => "{gap.at("id").int()}:{gap.at("reason").text()}")
  (contacts + view.at("gaps").at("villages").items().map(gap => copy gap.at("name").text())).join(
    " "
  )
}

pub const no_changes: Str = `{"reassigned":[],"cut_off":[],"sheets":[]}`
