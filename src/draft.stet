// A working copy of a tree for the repair, in which it's quick to move a branch and to see who has
// a free call. People and languages go by their positions.

import ./tree { Caller, ContactId, DistrictId, Language, Tree }

// The center comes first, and then the tree's contacts in order.
pub type Node = Size
pub const center: Node = 0

pub type Person {
  pub readonly languages: List<Size>,
  pub readonly call_limit: Int,
  pub readonly district_id: DistrictId? = none,  // The center is in no district.
  pub readonly former_caller: Node? = none,  // Who called them before the edit, and is still here.
  pub readonly had_local_caller: Bool = false,  // That was a contact in their district at the time.
  pub readonly caller: Node? = none,
  pub readonly callees: List<Node> = [],
  pub readonly round: Int? = none,  // It's none while they're cut off.
}

pub fn Person.is_reached(self) -> Bool { @round is not none }
pub fn Person.has_free_call(self) -> Bool { @callees.size < @call_limit }

pub fn Person.can_talk_to(self, other: Person) -> Bool {
  @languages.any(language => other.languages.has(language))
}

pub fn Person.is_outsider_to(self, callee: Person) -> Bool {
  @district_id is not none and @district_id != callee.district_id
}

// How many of a language's speakers are reached, and how many of those have a free call. Most gaps
// last through many repairs, and these let each repair pass over them without a search.
pub data Speakers { reached: Int = 0, free: Int = 0 }

pub type Draft { pub readonly people: List<Person>, pub readonly speakers: List<Speakers> }

// The edited tree may name a caller who has gone, but it mustn't have a circle of callers.
pub fn Draft.new(before: Tree, edited: Tree) -> Draft {
  var known = Map<Language, ()>()
  var people: List<Person> = [
    Person {
      languages: edited.center.languages.map(language => known.position_or_insert(language, ())),
      call_limit: edited.center.call_limit,
    },
  ]
  for id, contact in edited.contacts {
    people.push(Person {
      languages: contact.details.languages.map(language => known.position_or_insert(language, ())),
      call_limit: contact.details.call_limit,
      district_id: edited.district_of(contact),
      former_caller: node_of(edited, before.contacts.get(id)?.caller else :nobody),
      had_local_caller: has_local_caller(before, id),
      caller: node_of(edited, contact.caller),
    })
  }

  for node in 0..people.size {
    if people[node].caller is some(caller) { people[caller].callees.push(node) }
  }

  var draft = Draft { people, speakers: List.filled(known.size, Speakers {}) }
  draft.set_rounds(center)
  draft
}

fn has_local_caller(tree: Tree, id: ContactId) -> Bool {
  tree.contacts.get(id) is some(contact)
    and contact.caller is :contact(above)
    and tree.contacts.get(above) is some(caller)
    and tree.district_of(caller) == tree.district_of(contact)
}

fn node_of(tree: Tree, caller: Caller) -> Node? {
  match caller {
    :center => center
    :contact(id) => (try tree.contacts.position(id)) + 1
    :nobody => none
  }
}

// Gives the tree that this draft was made from the draft's callers.
pub fn Draft.write_callers(self, edit tree: Tree) {
  claim tree.differs_only_in_callers(old tree)

  for at in 0..tree.contacts.size {
    tree.contacts.value_at(at).caller = match @people[at + 1].caller {
      none => :nobody
      some(0) => :center
      some(node) => :contact(tree.contacts.key_at(node - 1))
    }
  }
}

// Moves someone, with their whole branch. The new caller mustn't be in that branch.
pub fn Draft.set_caller(edit self, node: Node, caller: Node?) {
  if @people[node].caller is some(last) {
    @update(last, person => person.callees.retain(callee => callee != node))
  }

  @people[node].caller = caller
  if caller is some(next) { @update(next, person => person.callees.push(node)) }
  @set_rounds(node)
}

fn Draft.set_rounds(edit self, top: Node) {
  for node in @branch(top) {
    round = match @people[node].caller {
      some(caller) => @people[caller].round.map(above => above + 1)
      none => if node == center { some(0) } else { none }
    }

    @update(node, person => person.round = round)
  }
}

// Changes a person's round or callees, and keeps the counts of speakers right.
fn Draft.update(edit self, node: Node, change: fn(edit Person)) {
  @count_speaker(node, -1)
  change(edit @people[node])
  @count_speaker(node, 1)
}

fn Draft.count_speaker(edit self, node: Node, amount: Int) {
  person = @people[node]
  if not person.is_reached() { return }
  for language in person.languages {
    @speakers[language].reached += amount
    if person.has_free_call() { @speakers[language].free += amount }
  }
}

// `top` and everyone whose chain passes through them, each after their caller.
pub fn Draft.branch(self, top: Node) -> List<Node> {
  var branch: List<Node> = [top], at = 0
  while at < branch.size {
    next = branch[at]
    branch.extend(@people[next].callees)
    at += 1
  }

  branch
}

// The size of each person's branch.
pub fn Draft.branch_sizes(self) -> List<Int> {
  var sizes = List.filled(@people.size, 1)
  for top, person in @people {
    if person.caller is not none { continue }
    for node in reverse @branch(top) {
      if @people[node].caller is some(caller) { sizes[caller] += sizes[node] }
    }
  }

  sizes
}

// Whether anyone who is reached shares a language with this person.
pub fn Draft.is_understood(self, node: Node) -> Bool {
  @people[node].languages.any(language => @speakers[language].reached > 0)
}

// The languages of those in a branch who have a free call.
pub fn Draft.free_languages_in_branch(self, top: Node) -> Set<Size> {
  var languages = Set<Size>()
  for node in @branch(top) {
    if @people[node].has_free_call() { languages.extend(@people[node].languages) }
  }

  languages
}

// For each person, whether they're reached and could move to a free call outside their own branch.
pub fn Draft.who_can_move(self) -> List<Bool> {
  (sizes, reached) = (@branch_sizes(), @branch(center))

  // Seat everyone in a row, so that each branch is a run of seats that begins with its top.
  var seats = List.filled(@people.size, 0)
  for node in reached {
    var next = seats[node] + 1
    for callee in @people[node].callees {
      seats[callee] = next
      next += sizes[callee]
    }
  }

  // For each language, the first and last seats of its speakers who have a free call.
  var spans = List<(Int, Int)?>.filled(@speakers.size, none)
  for node in reached {
    if not @people[node].has_free_call() { continue }
    seat = seats[node]
    for language in @people[node].languages {
      (first, last) = spans[language] else (seat, seat)
      spans[language] = (min(first, seat), max(last, seat))
    }
  }

  var can_move = List.filled(@people.size, false)
  for node in reached {
    can_move[node] = @people[node].languages.any(language => {
      spans[language] is some((first, last))
        and (first < seats[node] or last >= seats[node] + sizes[node])
    })
  }

  can_move
}
