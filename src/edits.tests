import ./drawn_trees { Drawn, Few }
import ./repair
import ./samples { callers, center, details, nobody, person, tree_of }

fn merged(tree: Tree, duplicate: Int, survivor: Int) -> List<Int> {
  var edited = copy tree
  apply(edit edited, :everywhere, :merge_contacts(ContactId(duplicate), ContactId(survivor)))
  callers(repair.mend(tree, edited))
}

test "merging two people on one chain makes no circle, even in a branch that's cut off" {
  (language, top) = each(("en", center), ("sm", nobody))
  line = [top, 1, 2, 3].map(by => person(language, 2, by))
  expect merged(tree_of("en", 1, line), 1, 3) == [3, top, 3]
  expect merged(tree_of("en", 1, line), 3, 1) == [top, 1, 1]
}

test "a survivor takes the duplicate's caller only if that's sooner" {
  tree = tree_of("en", 2, [center, center, 1, 2].map(by => person("en", 1, by)))
  expect merged(tree, 2, 3) == [center, center, 3]
  expect merged(tree, 4, 3) == [center, center, 1]
}

test "a survivor keeps their own callees before the duplicate's" {
  tree = tree_of("en", 2, [center, center, 1, 2].map(by => person("en", 1, by)))
  expect merged(tree, 1, 2) == [center, center, 2]
}

test "but not if their own were cut off, and the duplicate's were reached" {
  reached = [person("en", 1, center), person("en", 0, 1)]
  tree = tree_of("en", 1, reached + [person("mi", 1, nobody), person("mi", 0, 3)])
  expect merged(tree, 1, 3) == [3, center, nobody]
}

test "a merge that would lose a phone number is refused" {
  var tree = tree_of("en", 2, [person("en", 1, center), person("en", 1, center)])
  tree.contacts[ContactId(1)].details.phones = List.filled_by(10, at => "10{at}")
  expect merged(tree, 1, 2) fails Refusal.too_much_to_merge
}

// Village 2 goes from district 1 to district 2, which has village 3.
fn transferred(contacts: [Contact]) -> List<Int> {
  tree = tree_of("en", contacts.count(contact => contact.caller is :center), contacts)
  var edited = copy tree
  apply(edit edited, :everywhere, :transfer_village(VillageId(2), DistrictId(2)))
  callers(repair.mend(tree, edited))
}

test "a transfer moves the calls that it splits, in both directions" {
  heads = [person("en", 1, center), person("en", 1, center, village: 3)]
  expect transferred(heads + [person("en", 1, 1, village: 2), person("en", 0, 3)])
    == [center, center, 2, 1]
}

test "a split call stays if no local caller is free, understood and soon enough" {
  start = [person("en", 1, center), person("en", 5, 1, village: 2), person("en", 5, 2, village: 2)]
  expect transferred(start + [person("en", 0, center, village: 3)]) == [center, 1, 2, center]

  south = [center, 4, 5].map(by => person("en mi", 1, by, village: 3))
  expect transferred(start + south)[1] == 6
  expect transferred(start + south + [person("en", 1, 6, village: 3)])[1] == 1
  expect transferred(start + [south[0], person("mi", 1, 4, village: 3)])[1] == 1
}

test "a transfer leaves alone a call that already crossed a border" {
  contacts = [
    person("en", 1, center),
    person("en", 1, center, village: 3),
    person("en", 0, 1, village: 3),
  ]
  expect transferred(contacts) == [center, center, 1]
}

test "a full tree takes a replacement, but no more contacts" {
  var tree = tree_of("en", 0, List.filled(quota, person("en", 0, nobody)))
  apply(edit tree, :everywhere, :replace_contact(ContactId(1), ContactId(-1), details("en", 0)))
  expect apply(
    edit tree,
    :everywhere,
    :add_contact(ContactId(-2), details("en", 0)),
  ) fails Refusal.over_quota
}

// ## Generated histories

// A u8 picks one of the contacts that there are.
type Step =
  | set_center(Drawn)
  | add(Drawn)
  | update(u8, Drawn)
  | remove(u8)
  | replace(u8, Drawn)
  | merge(u8, u8)
  | assign(u8, u8)
  | transfer(Few, Bool)

fn pick(tree: Tree, choice: u8) -> ContactId {
  tree.contacts.key_at(Int(choice) % tree.contacts.size)
}

fn Step.as_edit(self, tree: Tree, new_id: ContactId) -> Edit {
  match self {
    :set_center(drawn) =>
      :set_center(Center { languages: drawn.details().languages, call_limit: drawn.call_limit })
    :add(drawn) => :add_contact(new_id, drawn.details())
    :update(who, drawn) => {
      Details { languages, call_limit, village_id, .. } = drawn.details()
      :update_contact(pick(tree, who), Corrections { languages, call_limit, village_id })
    }
    :remove(who) => :remove_contact(pick(tree, who))
    :replace(who, drawn) => :replace_contact(pick(tree, who), new_id, drawn.details())
    :merge(who, into) => :merge_contacts(pick(tree, who), pick(tree, into))
    :assign(who, caller) => :assign_caller(pick(tree, who), :contact(pick(tree, caller)))
    :transfer(village, is_south) =>
      :transfer_village(VillageId(village + 1), DistrictId(if is_south { 2 } else { 1 }))
  }
}

test "every edit that's accepted can be mended" (first: [Drawn; 8], steps: List<Step>) {
  var tree = tree_of("en", 2, [])
  for at, step in first.map(drawn => Step.add(drawn)) + steps {
    var edited = copy tree
    apply(edit edited, :everywhere, step.as_edit(tree, ContactId(at + 1))) catch _ { continue }
    mended = repair.mend(tree, edited)
    expect rules.is_sound(mended)

    // These take no caller or call away, so they can't cost anyone their warning.
    if step is :add(_) | :transfer(_, _) | :assign(_, _) {
      rounds = mended.rounds()
      expect tree.rounds().all((id, _) => rounds.has(id))
    }

    tree = mended
  }
}
