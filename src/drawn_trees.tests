// The generated trees that tests use. Each shape brings out a different part of the repair, and all
// have the villages and districts of `samples.tree_of`.

import random { Rng }
import ./repair { mend }
import ./rules
import ./samples { details, nobody, person, tree_of }
import ./tree { Contact, ContactId, Details, Tree }

// What a drawn person speaks. There are few languages, so that pairs often share one and often
// don't.
pub table Tongues | words: Str {
  en              | "en"
  mi              | "mi"
  sm              | "sm"
  en_mi           | "en mi"
  mi_sm           | "mi sm"
  en_sm           | "en sm"
}

// ## As a test's parameters
// These are small, and Stet shrinks one that fails.

pub type Few = Int where 0 <= it <= 3
pub data Drawn { tongues: Tongues, call_limit: Few, village: Few }

pub fn Drawn.details(self) -> Details { details(@tongues.words, @call_limit, @village + 1) }

// Each contact comes with a number that picks their caller.
pub type SeveralDrawn = List<(Drawn, u8)> where it.size <= 9

// A tree that isn't mended yet, and may break any rule that an edit can: a caller may be missing,
// overloaded or not understood.
pub data World { tongues: Tongues, call_limit: Few, contacts: SeveralDrawn }

pub fn World.tree(self) -> Tree {
  var contacts = List<Contact>()
  for at, (drawn, choice) in @contacts {
    called_by = Int(choice) % (at + 3) - 2  // A missing contact, nobody, the center or an id.
    contacts.push(Contact { details: drawn.details(), caller: samples.caller(called_by) })
  }

  tree_of(@tongues.words, @call_limit, contacts)
}

// ## From a seed
// These are mended already.

pub fn draw_languages(edit rng: Rng, choices: [Tongues] = Tongues.all) -> Text {
  copy choices[rng.below(choices.size)].words
}

// For call-outs. It has up to ten contacts, few calls to spare, and often some gaps.
pub fn draw_small_tree(edit rng: Rng) -> Tree {
  contacts = List.filled_by(rng.between(1, 10), at => {
    person(draw_languages(edit rng), rng.below(4), rng.below(at + 1), village: rng.between(1, 4))
  })

  tree = tree_of(draw_languages(edit rng), rng.below(4), contacts)
  mend(tree, tree)
}

// For scarce calls. It has a dozen contacts, and often whole branches on the gap list.
pub fn draw_strained_tree(edit rng: Rng, has_villages: Bool = false) -> Tree {
  var tree = tree_of(draw_languages(edit rng), rng.between(1, 2), [])
  for at in 1..=12 {
    id = ContactId(at)
    village = if has_villages and rng.chance(0.4) { rng.between(2, 4) } else { 1 }
    tree.contacts[id] = person(draw_languages(edit rng), rng.below(3), nobody, village)
    for _ in 0..4 {
      tree.contacts[id].caller = samples.caller(rng.below(at))
      if rules.is_sound(tree) { break }
      tree.contacts[id].caller = :nobody
    }
  }

  mend(tree, tree)
}

// For borders. Each village's contacts are added together, so a caller often has several in one
// village.
pub fn draw_coast(edit rng: Rng) -> Tree {
  var tree = tree_of("en mi", rng.between(1, 3), [])
  spoken = Tongues.all[..rng.between(1, 6)]
  for _ in 0..rng.between(3, 8) {
    village = rng.between(1, 4)
    for _ in 0..rng.between(1, 6) {
      tree.contacts[ContactId(tree.contacts.size + 1)] =
        person(draw_languages(edit rng, spoken), rng.below(6), nobody, village)
      tree = mend(tree, tree)
    }
  }

  tree
}
