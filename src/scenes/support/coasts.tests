// The trees that scenes begin with, which are entered through the API.

import json
import server/scenarios { Reply, TestClient }
import /src/main { with_server }
import ./replies { links }
import ./requests { add_duty_officer, admin, assign, field, new_id, set_center, words }

// Every coast has its districts and villages in this order.
pub const east = 1
pub const west = 2
pub const bay = 1
pub const point = 2
pub const cove = 3

// A center and some villages, with no contacts yet. Bay and Point are in East. Cove is there only
// if it's given a district, and West only if Cove is in it.
pub fn with_coast(center_languages: Str, center_limit: Int, cove_in: Int? = none, scene: fn()) {
  with_server(() => {
    expect set_center(center_languages, center_limit).status() == 200
    expect add_district("East") == east
    if cove_in == west { expect add_district("West") == west }

    expect add_village("Bay", east) == bay and add_village("Point", east) == point
    if cove_in is some(district_id) { expect add_village("Cove", district_id) == cove }

    scene()
  })
}

pub fn add_district(name: Str) -> Int { new_id(admin().post("/districts", field("name", name))) }

pub fn village_json(name: Str, district_id: Int) -> Text {
  json.object().put("name", name).put("district_id", district_id).finish()
}

pub fn add_village(name: Str, district_id: Int) -> Int {
  new_id(admin().post("/villages", village_json(name, district_id)))
}

pub fn contact_json(name: Str, languages: Str, call_limit: Int, village_id: Int = bay) -> Text {
  json.object()
    .put("name", name)
    .put("phones", words("+64555"))
    .put("village_id", village_id)
    .put("languages", words(languages))
    .put("call_limit", call_limit)
    .finish()
}

pub fn add_contact(name: Str, languages: Str, call_limit: Int, village_id: Int = bay) -> Reply {
  admin().post("/contacts", contact_json(name, languages, call_limit, village_id))
}

// ## Trees that many scenes share

// Ana calls Ben and Cai, and Ben calls Dee. Only Cai lives in Point.
pub fn with_four_contacts(scene: fn()) {
  with_coast("en", 1, cove_in: west, () => {
    _ = (add_contact("Ana", "en mi", 2), add_contact("Ben", "en sm", 2))
    _ = (add_contact("Cai", "en", 1, point), add_contact("Dee", "sm", 0))
    expect links() == "Ana<center, Ben<Ana, Cai<Ana, Dee<Ben"
    scene()
  })
}

// At revision 10, the center calls Ana and Ana T. Ana calls Sina, and Ana T calls Hemi, who calls
// Rua and Tai. The first three live in Bay, and the others in Point.
pub fn with_two_anas(scene: fn()) {
  with_coast("en", 2, () => {
    _ = (add_contact("Ana", "en sm", 1), add_contact("Ana T", "en mi", 1))
    _ = (add_contact("Sina", "sm", 0), add_contact("Hemi", "mi", 3, point))
    _ = (add_contact("Rua", "mi", 0, point), add_contact("Tai", "mi", 0, point))
    expect links() == "Ana<center, Ana T<center, Sina<Ana, Hemi<Ana T, Rua<Hemi, Tai<Hemi"
    scene()
  })
}

pub const ana = 1
pub const ben = 2
pub const hemi = 3
pub const rua = 4
pub const sina = 5
pub const tai = 6

// A duty officer has started call-out 1, at revision 13. Ana and Ben live in Bay, Hemi and Rua in
// Point, and Sina and Tai in Cove.
pub fn with_callout(scene: fn(TestClient)) {
  with_coast("en", 2, cove_in: east, () => {
    _ = (add_contact("Ana", "en mi", 2), add_contact("Ben", "en mi", 1))
    _ = (add_contact("Hemi", "mi sm", 2, point), add_contact("Rua", "mi", 0, point))
    _ = (add_contact("Sina", "sm", 1, cove), add_contact("Tai", "sm", 0, cove))
    _ = (assign(admin(), rua, ana), assign(admin(), tai, sina))
    expect links() == "Ana<center, Ben<center, Hemi<Ana, Rua<Ana, Sina<Hemi, Tai<Sina"

    officer = add_duty_officer("olga")
    started = officer.post("/callouts", `{"name":"Drill"}`)
    expect started.status() == 201 and started.int_at("id") == 1
    scene(officer)
  })
}
