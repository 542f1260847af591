// The trees that scenes begin with, which are entered through the API.

import json
import server/scenarios { Reply, TestClient }
import /src/main { with_server }
import ./replies { links }
import ./requests { add_duty_officer, admin, assign, field, new_id, set_center, words }

// Every coast has its districts and villages in this order.
pub const east = 1
pub const west = 2
pub const bay = 1
pub const point = 2
pub const cove = 3

// A center and some villages, with no contacts yet. Bay and Point are in East. Cove is there only
// if it's given a district, and West only if Cove is in it.
pub fn with_coast(center_languages: Str, center_limit: Int, cove_in: Int? = none, scene: fn()) {
  with_server(() => {
    expect set_center(center_languages, center_limit).status() == 200
    expect add_district("East") == east
    if cove_in == west { expect add_district("West") == west }

    expect add_village("Bay", east) == bay and add_village("Point", east) == point
    if cove_in is some(district_id) { expect add_village("Cove", district_id) == cove }

    scene()
  })
}

pub fn add_district(name: Str) -> Int { new_id(admin().post("/districts", field("name", name))) }

pub fn village_json(name: Str, district_id: Int) -> Text {
  json.object().put("name", name).put("district_id", district_id).finish()
}

pub fn add_village(name: Str, district_id: Int) -> Int {
  new_id(admin().post("/villages", village_json(name, district_id)))
}

pub fn contact_json(name: Str, languages: Str, call_limit: Int, village_id: Int = bay) -> Text {
  json.object()
    .put("name", name)
    .put("phones", words("+64555"))
    .put("village_id", village_id)
    .put("languages", words(languages))
    .put("call_limit", call_limit)
    .finish()
}

pub fn post_contact(name: Str, languages: Str, call_limit: Int, village_id: Int = bay) -> Reply {
  admin().post("/contacts", contact_json(name, languages, call_limit, village_id))
}

pub fn add_contact(name: Str, languages: Str, call_limit: Int, village_id: Int = bay) -> Int {
  new_id(post_contact(name, languages, call_limit, village_id))
}

// ## Trees that many scenes share
// Each hands its scene the ids that its contacts were given.

pub data FourContacts { ana: Int, ben: Int, cai: Int, dee: Int }

// The tree is at revision 10.
pub fn with_four_contacts(scene: fn(FourContacts)) {
  with_coast("en", 1, cove_in: west, () => {
    ids = FourContacts {
      ana: add_contact("Ana", "en mi", 2),
      ben: add_contact("Ben", "en sm", 2),
      cai: add_contact("Cai", "en", 1, point),
      dee: add_contact("Dee", "sm", 0),
    }

    expect links() == "Ana<center, Ben<Ana, Cai<Ana, Dee<Ben"
    scene(ids)
  })
}

pub data TwoAnas { ana: Int, ana_t: Int, sina: Int, hemi: Int, rua: Int, tai: Int }

// Ana was entered twice, and Point depends on her second record. The tree is at revision 10.
pub fn with_two_anas(scene: fn(TwoAnas)) {
  with_coast("en", 2, () => {
    ids = TwoAnas {
      ana: add_contact("Ana", "en sm", 1),
      ana_t: add_contact("Ana T", "en mi", 1),
      sina: add_contact("Sina", "sm", 0),
      hemi: add_contact("Hemi", "mi", 3, point),
      rua: add_contact("Rua", "mi", 0, point),
      tai: add_contact("Tai", "mi", 0, point),
    }

    expect links() == "Ana<center, Ana T<center, Sina<Ana, Hemi<Ana T, Rua<Hemi, Tai<Hemi"
    scene(ids)
  })
}

pub data SixContacts { ana: Int, ben: Int, hemi: Int, rua: Int, sina: Int, tai: Int }

// A duty officer has started call-out 1, at revision 13.
pub fn with_callout(scene: fn(TestClient, SixContacts)) {
  with_coast("en", 2, cove_in: east, () => {
    ids = SixContacts {
      ana: add_contact("Ana", "en mi", 2),
      ben: add_contact("Ben", "en mi", 1),
      hemi: add_contact("Hemi", "mi sm", 2, point),
      rua: add_contact("Rua", "mi", 0, point),
      sina: add_contact("Sina", "sm", 1, cove),
      tai: add_contact("Tai", "sm", 0, cove),
    }

    _ = (assign(admin(), ids.rua, ids.ana), assign(admin(), ids.tai, ids.sina))
    expect links() == "Ana<center, Ben<center, Hemi<Ana, Rua<Ana, Sina<Hemi, Tai<Sina"
    scene(start_drill(), ids)
  })
}

// Returns the duty officer who has started call-out 1.
pub fn start_drill() -> TestClient {
  officer = add_duty_officer("olga")
  expect new_id(officer.post("/callouts", `{"name":"Drill"}`)) == 1
  officer
}
