// Generated histories of edits. Each edit is sent to the server, and also made to a tree in memory
// that never meets the database.

import json { Json }
import random { Rng }
import tasks
import server/scenarios { Reply, TestClient }
import /src/edits { Corrections, Edit, Reach }
import /src/main
import /src/repair
import /src/sheets { Sheet }
import /src/store
import /src/tree {
  Caller, Center, ContactId, Details, District, DistrictId, Language, Name, Phone, Tree, Village,
  VillageId,
}
import ./support/choices { Seed, one_of }
import ./support/coasts { east, with_four_contacts }
import ./support/requests { add_coordinator, add_duty_officer, admin, field }
import ./support/rows { stored }

with main

// Some of these mean something else in SQL, in an array's text or in JSON.
const names: List<Name> = ["Ana", "NULL", `O'Neil "Jo", \N {x}`, " Māhoe 🌊 ", "007"]
const phones: List<Phone> = ["111", "+111", "0111", "+00000000000000000000"]
const tags: List<Language> = ["en", "null", "--", "00"]

// They're in any order, and may repeat.
fn some_of<T: Copy>(edit rng: Rng, items: [T]) -> List<T> {
  List.filled_by(rng.between(1, 3), _ => one_of(edit rng, items))
}

fn maybe<T: Owned>(edit rng: Rng, take value: T) -> T? {
  if rng.chance(0.4) { value } else { none }
}

// The server chooses a new record's id, so that's 0 here.
fn draw_edit(edit rng: Rng, tree: Tree, kind: Int) -> Edit {
  district_id = one_of(edit rng, tree.districts.keys())
  village_id = one_of(edit rng, tree.villages.keys())
  (id, other) = (one_of(edit rng, tree.contacts.keys()), one_of(edit rng, tree.contacts.keys()))
  name = one_of(edit rng, names)
  details = Details {
    name,
    phones: some_of(edit rng, phones),
    village_id,
    languages: some_of(edit rng, tags),
    call_limit: rng.below(4),
  }

  match kind {
    0 => :set_center(Center { languages: rng.sample(tags, rng.below(5)), call_limit: rng.below(4) })
    1 => :add_district(DistrictId(0), District { name })
    2 => :merge_districts(district_id, one_of(edit rng, tree.districts.keys()))
    3 => :add_village(VillageId(0), Village { name, district_id })
    4 => :rename_village(village_id, name)
    5 => :transfer_village(village_id, district_id)
    6 => :remove_village(village_id)
    7 => :remove_contact(id)
    8 => :replace_contact(id, ContactId(0), Details {
      ..details,
      village_id: tree.contacts[id].details.village_id,
    })
    9 => :merge_contacts(id, other)
    10 => :assign_caller(id, if id == other { :center } else { :contact(other) })
    11 | 12 => :update_contact(id, Corrections {
      name: maybe(edit rng, name),
      phones: maybe(edit rng, details.phones),
      village_id: maybe(edit rng, village_id),
      languages: maybe(edit rng, details.languages),
      call_limit: maybe(edit rng, details.call_limit),
    })
    13 => :merge_villages(village_id, one_of(edit rng, tree.villages.keys()))
    else => :add_contact(ContactId(0), details)
  }
}

fn send(client: TestClient, change: Edit) -> Reply {
  match change {
    :set_center(center) => client.put("/center", json.encode(center))
    :add_district(_, district) => client.post("/districts", json.encode(district))
    :merge_districts(id, into) => client.post("/districts/{Int(id)}/merge", field("into", into))
    :add_village(_, village) => client.post("/villages", json.encode(village))
    :rename_village(id, name) => client.patch("/villages/{Int(id)}", field("name", name))
    :transfer_village(id, to) =>
      client.post("/villages/{Int(id)}/transfer", field("district_id", to))
    :remove_village(id) => client.delete("/villages/{Int(id)}")
    :merge_villages(id, into) => client.post("/villages/{Int(id)}/merge", field("into", into))
    :add_contact(_, details) => client.post("/contacts", json.encode(details))
    :update_contact(id, corrections) =>
      client.patch("/contacts/{Int(id)}", json.encode(corrections))
    :remove_contact(id) => client.delete("/contacts/{Int(id)}")
    :replace_contact(id, _, details) =>
      client.post("/contacts/{Int(id)}/replace", json.encode(details))
    :merge_contacts(id, into) => client.post("/contacts/{Int(id)}/merge", field("into", into))
    :assign_caller(id, caller) => client.put("/contacts/{Int(id)}/caller", field("caller", caller))
  }
}

fn with_new_id(change: Edit, id: Int) -> Edit {
  match change {
    :add_district(_, district) => :add_district(DistrictId(id), district)
    :add_village(_, village) => :add_village(VillageId(id), village)
    :add_contact(_, details) => :add_contact(ContactId(id), details)
    :replace_contact(leaver, _, details) => :replace_contact(leaver, ContactId(id), details)
    else => change
  }
}

// Returns the tree that the server should now have, or none if it rightly refused.
fn make_in_both(client: TestClient, reach: Reach, before: Tree, change: Edit) -> Tree? {
  reply = send(client, change)
  var edited = copy before
  edits.apply(
    edit edited,
    reach,
    with_new_id(change, if reply.status() == 201 { reply.int_at("id") } else { 0 }),
  ) catch refusal {
    // The router turns a coordinator away from that one route, in its own words.
    is_admins_route = change is :merge_districts(_, _) and reach is :district(_)
    expect reply.status() == refusal.status
    expect is_admins_route or reply.text_at("code") == "{refusal}"
    return none
  }

  var after = repair.mend(before, edited)
  reached = after.rounds()
  lost = before.rounds().count((id, _) => after.contacts.has(id) and not reached.has(id))
  if change is :merge_contacts(_, _) and lost > 0 {
    expect reply.status() == 409 and reply.text_at("code") == "would_cut_off"
    expect reply.contains("cut off {lost.with_noun("person", "people")}.")
    return none
  }

  expect reply.status() is 200 | 201

  // The repair breaks ties by this order, which is the one that the server loads.
  after.contacts = Map.of(after.contacts.keys().sorted(), id => (id, copy after.contacts[id]))
  after
}

data SheetReply is Json { revision: Int, sheets: List<Sheet>, withdrawn: List<Caller> }

// What an officer holds after applying a reply to the sheets that they had.
fn updated(take held: Map<Caller, Sheet>, reply: Reply) -> Map<Caller, Sheet> {
  update = json.decode<SheetReply>(reply.body)
  for sheet in update.sheets { held[sheet.caller] = sheet }
  for caller in update.withdrawn { held.swap_remove(caller) }

  held
}

test "a history is stored as it was made, and any revision's sheets can catch up" (seed: Seed) {
  set_time_limit(5m)
  with_four_contacts(_ => {
    (coordinator, officer) = (add_coordinator("nia", east), add_duty_officer("olga"))
    store.Saved { revision: first, tree: start } = stored()
    var rng = random.new(u64(seed)), history: List<Tree> = [start], own = DistrictId(east)
    for step in 0..72 {
      before = copy history[history.size - 1]
      change = draw_edit(edit rng, before, step % 17)
      made = if rng.chance(0.3) {
        make_in_both(coordinator, :district(own), before, change)
      } else {
        make_in_both(admin(), :everywhere, before, change)
      }

      if made is some(after) {
        history.push(after)
        if change is :merge_districts(closed, survivor) and closed == own { own = survivor }
      }

      today = history[history.size - 1]
      expect stored() == store.Saved { revision: first + history.size - 1, tree: today }
      if step % 8 != 7 { continue }

      current = sheets.sheets_of(today)
      expect updated(Map(), officer.get("/call-sheets")) == current
      expect updated(Map(), officer.get("/call-sheets?since=0")) == current
      for at, earlier in history {
        expect updated(sheets.sheets_of(earlier), officer.get("/call-sheets?since={first + at}"))
          == current
      }
    }
  })
}

test "an officer who looks while changes are being saved misses none of them" {
  with_four_contacts(ids => {
    officer = add_duty_officer("olga")
    held = updated(Map(), officer.get("/call-sheets"))
    replies = simulate(only: [], () => tasks.map_index(3, at => match at {
      0 => officer.get("/call-sheets?since=10")
      1 => admin().delete("/contacts/{ids.ana}")
      else => admin().patch("/contacts/{ids.dee}", `{"phones":["111"]}`)
    }))

    expect replies.all(reply => reply.status() == 200)
    path = "/call-sheets?since={replies[0].int_at("revision")}"
    expect updated(updated(held, replies[0]), officer.get(path)) == sheets.sheets_of(stored().tree)
  })
}
