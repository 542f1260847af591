import ./rules
import ./samples { callers, center, nobody, person, tree_of }
import ./tree { ContactId }

fn mended(tree: Tree) -> List<Int> { callers(mend(tree, tree)) }

test "a branch that's cut off gets one new caller, and keeps its own calls" {
  tree = tree_of("en", 1, [person("en", 1, 99), person("en", 2, 1), person("en", 0, 2)])
  expect mended(tree) == [center, 1, 2]
}

test "a new caller shares a language and has a free call" {
  reached = [person("en", 5, center), person("en mi", 0, center), person("en mi", 1, 1)]
  expect mended(tree_of("en", 3, reached + [person("mi", 0, nobody)]))[3] == 3
  expect mended(tree_of("en", 3, reached + [person("sm", 0, nobody)]))[3] == nobody
}

test "a local caller is chosen, unless an outsider is more than two rounds sooner" {
  outsider = person("en", 5, center, village: 3)
  line = [outsider, person("en", 1, center), person("en", 1, 2), person("en", 1, 3)]
  expect mended(tree_of("en", 2, line + [person("en", 0, nobody)]))[4] == 4
  expect mended(tree_of("en", 2, line + [person("en", 1, 4), person("en", 0, nobody)]))[5] == 1
}

test "among local callers, the earliest is chosen, and then the least busy" {
  reached = [person("en", 3, center), person("en", 3, center), person("en", 3, 1)]
  expect mended(tree_of("en", 2, reached + [person("en", 0, nobody)]))[3] == 2
}

test "the last free call goes to the largest branch" {
  tree = tree_of("en", 1, [person("en", 0, nobody), person("en mi", 1, nobody), person("mi", 0, 2)])
  expect mended(tree) == [nobody, center, 2]
}

test "a caller past their limit keeps the largest branch" {
  contacts = [person("en", 0, center), person("en", 1, center), person("en", 1, 2)]
  expect mended(tree_of("en", 1, contacts)) == [3, center, 2]
}

test "a branch whose head can't be reached is entered lower down" {
  contacts = [person("mi", 2, nobody), person("en mi", 1, 1), person("mi", 0, 1)]
  expect mended(tree_of("en", 1, contacts)) == [2, center, 1]
}

// ## Generated trees
// They may break any rule that an edit can: a caller may be missing, overloaded or not understood.

table Tongues | words: Str {
  en          | "en"
  mi          | "mi"
  sm          | "sm"
  en_mi       | "en mi"
  mi_sm       | "mi sm"
  en_sm       | "en sm"
}

type Few = Int where 0 <= it <= 3
data Drawn { tongues: Tongues, call_limit: Few, village: Few, caller: u8 }
type SeveralDrawn = List<Drawn> where it.size <= 9
data World { tongues: Tongues, call_limit: Few, contacts: SeveralDrawn }

fn World.tree(self) -> Tree {
  var contacts = List<tree.Contact>()
  for at, drawn in @contacts {
    called_by = Int(drawn.caller) % (at + 3) - 2  // A missing contact, nobody, the center or an id.
    contacts.push(person(drawn.tongues.words, drawn.call_limit, called_by, drawn.village + 1))
  }

  tree_of(@tongues.words, @call_limit, contacts)
}

test "a mended tree is sound, and mending it again changes nothing" (world: World) {
  tree = mend(world.tree(), world.tree())
  expect rules.is_sound(tree)
  expect mend(tree, tree) == tree
}

// Whether every call on the way from the center has a shared language and a caller within limits.
fn has_working_chain(tree: Tree, id: ContactId) -> Bool {
  contact = tree.contacts[id]
  (languages, call_limit) = match contact.caller {
    :nobody => return false
    :center => (copy tree.center.languages, tree.center.call_limit)
    :contact(above) => {
      if not tree.contacts.has(above) or not has_working_chain(tree, above) { return false }
      (copy tree.contacts[above].details.languages, tree.contacts[above].details.call_limit)
    }
  }

  languages.any(language => contact.details.languages.has(language))
    and tree.contacts.count((_, other) => other.caller == contact.caller) <= call_limit
}

test "nobody whose chain still works is cut off" (world: World) {
  tree = world.tree()
  rounds = mend(tree, tree).rounds()
  for id, _ in tree.contacts {
    if has_working_chain(tree, id) { expect rounds.has(id) }
  }
}
