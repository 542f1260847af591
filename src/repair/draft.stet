// A working copy of a tree for the repair, in which it's quick to move a branch and to see who has
// a free call. People and languages go by their positions.

part proofs/draft

import /src/rules
import /src/tree {
  Caller, Contact, ContactId, DistrictId, Language, Tree, VillageId, are_depths_from,
}
import ./order { Order }

// The center comes first, and then the tree's contacts in order.
pub type Node = Size
pub const center: Node = 0

pub type Person {
  pub readonly languages: List<Size>,
  pub readonly call_limit: Int,
  pub readonly village_id: VillageId? = none,  // The center is in no village,
  pub readonly district_id: DistrictId? = none,  // and no district.
  pub readonly former_caller: Node? = none,  // Who called them before the edit, and is still here.
  pub readonly had_local_caller: Bool = false,  // That was a contact in their district at the time.
  pub readonly was_reached: Bool = false,  // They had a chain before the edit.
  pub readonly given_caller: Node? = none,  // The caller that the edit left them with.
  pub readonly is_warned: Bool = false,  // Chains begin at them, and they need no caller.
  pub readonly caller: Node? = none,
  pub readonly callees: List<Node> = [],
  pub readonly round: Size? = none,  // It's none while they're cut off.
}

pub fn Person.is_reached(self) -> Bool { @round is not none }
pub fn Person.has_free_call(self) -> Bool { @callees.size < @call_limit }

// The repair has changed who calls them.
pub fn Person.has_new_caller(self) -> Bool { @caller != @given_caller }

pub fn Person.can_talk_to(self, other: Person) -> Bool {
  claim result == overlap(@languages, other.languages)

  @languages.any(language => other.languages.has(language))
}

pub fn Person.is_outsider_to(self, callee: Person) -> Bool {
  @district_id is not none and @district_id != callee.district_id
}

// How many of a language's speakers are reached, and how many of those have a free call. Most gaps
// last through many repairs, and these let each repair pass over them without a search.
pub data Speakers { reached: Int = 0, free: Int = 0 }

pub type Draft {
  pub readonly people: List<Person>,
  pub readonly speakers: List<Speakers>,
  pub readonly order: Order = :by_size,  // Which branches this attempt at the repair serves first.
}

// The edited tree may name a caller who has gone, but it mustn't have a circle of callers. The
// center is always warned, and in a call-out so are some contacts.
pub fn Draft.new(
  before: Tree,
  edited: Tree,
  were_warned: Set<ContactId> = Set(),
  warned: Set<ContactId> = Set(),
) -> Draft {
  proved require rules.calls_none_of(edited, warned)
  claim result.is_consistent() and result.has_people_of(edited) and result.has_calls_of(edited)
  claim result.has_warned(edited, warned)

  former_rounds = before.rounds(were_warned)
  var known = Map<Language, ()>()
  var people: List<Person> = [
    Person {
      languages: number(edit known, edited.center.languages),
      call_limit: edited.center.call_limit,
      is_warned: true,
    },
  ]
  for id, contact in edited.contacts {
    invariant people.size == 1 + edited.contacts.size - _rest.size()
    invariant every node, person in people {
      is_numbered(known, person.languages, languages_at(edited, node))
        and person.call_limit == limit_at(edited, node)
        and person.caller == node_of(edited, caller_at(edited, node))
        and person.callees.is_empty()
        and person.round is none
        and person.is_warned == (node == center)
    }

    people.push(Person {
      languages: number(edit known, contact.details.languages),
      call_limit: contact.details.call_limit,
      village_id: contact.details.village_id,
      district_id: edited.district_of(contact),
      former_caller: node_of(edited, before.contacts.get(id)?.caller else :nobody),
      had_local_caller: has_local_caller(before, id),
      was_reached: former_rounds.has(id),
      given_caller: node_of(edited, contact.caller),
      caller: node_of(edited, contact.caller),
    })
  }

  list_callees(edit people)
  var draft = Draft { people, speakers: List.filled(known.size, Speakers {}) }
  draft.set_rounds(center)
  for at in 0..edited.contacts.size {
    invariant draft.is_consistent() and draft.has_people_of(edited) and draft.has_calls_of(edited)
    invariant every next in 0..edited.contacts.size {
      draft.people[next + 1].is_warned == (next < at and warned.has(edited.contacts.key_at(next)))
    }

    if warned.has(edited.contacts.key_at(at)) { draft.warn(at + 1) }
  }

  draft
}

// A copy for one attempt at the repair.
pub fn Draft.in_order(self, order: Order) -> Draft {
  proved require @is_consistent()
  claim result.is_consistent() and identical(result.people, @people) and result.order == order

  Draft { ..self, order }
}

fn Draft.warn(edit self, node: Node) {
  proved require @is_consistent() and node < @people.size and @people[node].caller is none
  claim @is_consistent() and @people.size == old @people.size
  claim every other, person in @people {
    spec was = (old @people)[other]
    person.is_warned == (was.is_warned or other == node)
      and person.caller == was.caller
      and person.languages == was.languages
      and person.call_limit == was.call_limit
  }

  @update(node, person => person.is_warned = true)
  @set_rounds(node)
}

// The position of each language among those that are known, which gain any that's new.
fn number(edit known: Map<Language, ()>, languages: [Language]) -> List<Size> {
  claim is_numbered(known, result, languages)
  claim known.size >= old known.size
    and every at in 0..old known.size { known.key_at(at) == (old known).key_at(at) }

  var numbers = List<Size>()
  for language in languages { numbers.push(known.position_or_insert(language, ())) }

  numbers
}

fn list_callees(edit people: List<Person>) {
  proved require people.size > 0 and people[center].is_warned
  proved require every person in people {
    person.callees.is_empty() and (person.caller is none or not person.is_warned)
  }

  claim are_linked(people) and people.size == old people.size
  claim every node, person in people {
    person == Person { ..(old people)[node], callees: person.callees }
  }

  for node in 0..people.size {
    invariant every done in 0..node {
      if people[done].caller is some(caller) {
        caller < people.size and people[caller].callees.has(done)
      }
    }

    invariant every other, person in people {
      person.callees.all_distinct(callee => callee)
        and every callee in person.callees { callee < node and people[callee].caller == other }
    }

    if people[node].caller is some(caller) { people[caller].callees.push(node) }
  }
}

fn has_local_caller(tree: Tree, id: ContactId) -> Bool {
  tree.contacts.get(id) is some(contact)
    and contact.caller is :contact(above)
    and tree.contacts.get(above) is some(caller)
    and tree.district_of(caller) == tree.district_of(contact)
}

fn node_of(tree: Tree, caller: Caller) -> Node? {
  match caller {
    :center => center
    :contact(id) => (try tree.contacts.position(id)) + 1
    :nobody => none
  }
}

// Gives the tree that this draft was made from the draft's callers.
pub fn Draft.write_callers(self, edit tree: Tree) {
  proved require @is_consistent() and @has_people_of(tree)
  claim tree.differs_only_in_callers(old tree)
  claim @has_people_of(tree) and @has_calls_of(tree) and rules.knows_callers(tree)

  for at in 0..tree.contacts.size {
    invariant tree.differs_only_in_callers(old tree)
    invariant every done in 0..at {
      spec caller = tree.contacts.value_at(done).caller
      @people[done + 1].caller == node_of(tree, caller)
        and if caller is :contact(id) { tree.contacts.has(id) }
    }

    tree.contacts.value_at(at).caller = match @people[at + 1].caller {
      none => :nobody
      some(0) => :center
      some(node) => :contact(tree.contacts.key_at(node - 1))
    }
  }
}

// Moves someone, with their whole branch. The new caller mustn't be in that branch.
pub fn Draft.set_caller(edit self, node: Node, caller: Node?) {
  proved require @is_consistent() and node < @people.size and not @people[node].is_warned
  claim @is_consistent() and @has_same_people(old self)
  spec was = (old self).people
  claim every other, person in @people {
    person.caller == (if other == node { caller } else { was[other].caller })
      and person.callees.size
        == was[other].callees.size - Int(was[node].caller == other) + Int(caller == other)
  }

  // Nobody loses their round unless the one who moves was reached, and no later than they were.
  claim every other, person in was {
    if person.round is some(round) and not (was[node].round is some(moved) and moved <= round) {
      @people[other].is_reached()
    }
  }

  if @people[node].caller is some(last) {
    @update(last, person => person.callees.retain(callee => callee != node))
  }

  @people[node].caller = caller
  if caller is some(next) { @update(next, person => person.callees.push(node)) }
  @set_rounds(node)
  proof reached_early(old self, self, node)
}

fn Draft.set_rounds(edit self, top: Node) {
  proved require are_linked(@people) and @counts_free_speakers() and top < @people.size
  proved require every node in 0..@people.size { node == top or has_right_round(@people, node) }
  claim @is_consistent() and @has_same_calls(old self)

  branch = @branch(top)
  for at, node in branch {
    // A new round can only put the callees' rounds wrong, and they come later in the branch.
    invariant every other in 0..@people.size {
      has_right_round(@people, other) or branch[at..].has(other)
    }

    round = match @people[node].caller {
      some(caller) => @people[caller].round.map(above => above + 1)
      none => if @people[node].is_warned { some(0) } else { none }
    }

    @update(node, person => person.round = round)
  }
}

// Changes a person's round or callees, and keeps the counts of speakers right.
fn Draft.update(edit self, node: Node, change: fn(edit Person)) {
  claim if (old self).counts_free_speakers() { @counts_free_speakers() }

  @count_speaker(node, -1)
  change(edit @people[node])
  @count_speaker(node, 1)
}

fn Draft.count_speaker(edit self, node: Node, amount: Int) {
  claim identical(@people, old @people)
    and @speakers.size == old @speakers.size
    and node < @people.size
  claim every language, counts in @speakers {
    counts.free == (old @speakers)[language].free + amount * @people[node].offers(language)
  }

  person = @people[node]
  if not person.is_reached() { return }
  for language in person.languages {
    @speakers[language].reached += amount
    if person.has_free_call() { @speakers[language].free += amount }
  }
}

pub fn Draft.everyone(self) -> List<Node> { List.filled_by(@people.size, node => Node(node)) }

// `top` and everyone whose chain passes through them, each after their caller.
pub fn Draft.branch(self, top: Node) -> List<Node> {
  claim result.first() == top
  claim every done, node in result {
    node < @people.size and every callee in @people[node].callees { result[done + 1..].has(callee) }
  }

  var branch: List<Node> = [top], at = 0
  while at < branch.size {
    next = branch[at]
    branch.extend(@people[next].callees)
    at += 1
  }

  branch
}

// The size of each person's branch.
pub fn Draft.branch_sizes(self) -> List<Int> {
  var sizes = List.filled(@people.size, 1)
  for top, person in @people {
    if person.caller is not none { continue }
    for node in reverse @branch(top) {
      if @people[node].caller is some(caller) { sizes[caller] += sizes[node] }
    }
  }

  sizes
}

// Whether anyone who is reached shares a language with this person.
pub fn Draft.is_understood(self, node: Node) -> Bool {
  @people[node].languages.any(language => @speakers[language].reached > 0)
}

// Whether anyone who is reached, and has a free call, shares a language with this person.
pub fn Draft.has_free_speaker(self, node: Node) -> Bool {
  proved require @is_consistent() and node < @people.size
  claim result or every person in @people {
    not (person.is_reached()
      and person.has_free_call()
      and overlap(person.languages, @people[node].languages))
  }

  @people[node].languages.any(language => @speakers[language].free != 0)
}

// The languages of those in a branch who have a free call.
pub fn Draft.free_languages_in_branch(self, top: Node) -> Set<Size> {
  var languages = Set<Size>()
  for node in @branch(top) {
    if @people[node].has_free_call() { languages.extend(@people[node].languages) }
  }

  languages
}

// For each person, whether they're reached and could move to a free call outside their own branch.
pub fn Draft.who_can_move(self) -> List<Bool> {
  sizes = @branch_sizes()

  // Seat everyone in a row, so that each branch is a run of seats that begins with its top.
  var seats = List.filled(@people.size, 0), reached = List<Node>()
  for top, person in @people {
    if not person.is_warned { continue }
    seats[top] = reached.size
    reached.extend(@branch(top))
  }

  for node in reached {
    var next = seats[node] + 1
    for callee in @people[node].callees {
      seats[callee] = next
      next += sizes[callee]
    }
  }

  // For each language, the first and last seats of its speakers who have a free call.
  var spans = List<(Int, Int)?>.filled(@speakers.size, none)
  for node in reached {
    if not @people[node].has_free_call() { continue }
    seat = seats[node]
    for language in @people[node].languages {
      (first, last) = spans[language] else (seat, seat)
      spans[language] = (min(first, seat), max(last, seat))
    }
  }

  var can_move = List.filled(@people.size, false)
  for node in reached {
    can_move[node] = @people[node].languages.any(language => {
      spans[language] is some((first, last))
        and (first < seats[node] or last >= seats[node] + sizes[node])
    })
  }

  can_move
}

// ## Terms for the claims

// Each caller lists just those whom they call, each round follows from the caller's, and the counts
// of speakers who have a free call are right.
pub spec fn Draft.is_consistent(self) -> Bool {
  are_linked(@people)
    and @counts_free_speakers()
    and every node in 0..@people.size { has_right_round(@people, node) }
}

spec fn Draft.counts_free_speakers(self) -> Bool {
  opaque
  every language, counts in @speakers {
    counts.free == @people.sum(person => person.offers(language))
  }
}

// What this person adds to a language's count of free speakers.
spec fn Person.offers(self, language: Int) -> Int {
  if @round is not none and @callees.size < @call_limit {
    @languages.count(each => each == language)
  } else {
    0
  }
}

spec fn are_linked(people: [Person]) -> Bool {
  people.size > 0
    and people[center].is_warned
    and (every person in people { person.caller is none or not person.is_warned })
    and (every node, person in people {
      if person.caller is some(caller) { caller < people.size and people[caller].callees.has(node) }
    })
    and every node, person in people {
      person.callees.all_distinct(callee => callee) and every callee in person.callees {
        callee < people.size and people[callee].caller == node
      }
    }
}

spec fn has_right_round(people: [Person], node: Int) -> Bool {
  person = people.get(node) else return false
  caller = person.caller
    else return if person.is_warned { person.round == 0 } else { person.round is none }
  above = people.get(caller) else return false
  if above.round is some(last) {
    person.round is some(round) and round == last + 1
  } else {
    person.round is none
  }
}

// Each person has their record's limit, and two can talk just if their records share a language.
pub spec fn Draft.has_people_of(self, tree: Tree) -> Bool {
  @people.size == tree.contacts.size + 1 and every node, person in @people {
    person.call_limit == limit_at(tree, node) and every other in 0..@people.size {
      overlap(person.languages, @people[other].languages)
        == overlap(languages_at(tree, node), languages_at(tree, other))
    }
  }
}

// A caller who has gone counts as nobody.
pub spec fn Draft.has_calls_of(self, tree: Tree) -> Bool {
  @people.size == tree.contacts.size + 1
    and every node, person in @people { person.caller == node_of(tree, caller_at(tree, node)) }
}

pub spec fn Draft.has_warned(self, tree: Tree, warned: Set<ContactId>) -> Bool {
  @people.size == tree.contacts.size + 1 and every at in 0..tree.contacts.size {
    @people[at + 1].is_warned == warned.has(tree.contacts.key_at(at))
  }
}

pub spec fn Draft.reaches(self, tree: Tree, id: ContactId) -> Bool {
  tree.contacts.position(id) is some(at)
    and @people.get(at + 1) is some(person)
    and person.is_reached()
}

spec fn contact_at(tree: Tree, node: Int) -> Contact? {
  if 0 < node <= tree.contacts.size { tree.contacts.value_at(node - 1) } else { none }
}

spec fn limit_at(tree: Tree, node: Int) -> Int {
  if contact_at(tree, node) is some(contact) {
    contact.details.call_limit
  } else {
    tree.center.call_limit
  }
}

spec fn languages_at(tree: Tree, node: Int) -> [Language] {
  if contact_at(tree, node) is some(contact) {
    contact.details.languages
  } else {
    tree.center.languages
  }
}

spec fn caller_at(tree: Tree, node: Int) -> Caller {
  if contact_at(tree, node) is some(contact) { contact.caller } else { :nobody }
}

pub spec fn overlap<T: Exact + Equal>(ours: [T], theirs: [T]) -> Bool {
  any item in ours { theirs.has(item) }
}

spec fn is_numbered(known: Map<Language, ()>, numbers: [Size], languages: [Language]) -> Bool {
  numbers.size == languages.size and every at, position in numbers {
    position < known.size and known.key_at(position) == languages[at]
  }
}

pub spec fn Draft.keeps_limits(self) -> Bool {
  every person in @people { person.callees.size <= person.call_limit }
}

pub spec fn Draft.keeps_languages(self) -> Bool {
  every node in 0..@people.size { @is_call_understood(node) }
}

pub spec fn Draft.is_call_understood(self, node: Int) -> Bool {
  if @people.get(node) is some(person) and person.caller is some(caller) {
    caller < @people.size and overlap(@people[caller].languages, person.languages)
  } else {
    true
  }
}

// This person has a caller who understands them, and who is within their limit.
pub spec fn Draft.has_fit_call(self, node: Int) -> Bool {
  @is_call_understood(node)
    and @people.get(node) is some(person)
    and person.caller is some(caller)
    and @people[caller].callees.size <= @people[caller].call_limit
}

// The caller is reached, and shares a language with this person.
pub spec fn Draft.can_reach(self, caller: Int, node: Int) -> Bool {
  @people.get(caller) is some(person)
    and @people.get(node) is some(callee)
    and person.is_reached()
    and overlap(person.languages, callee.languages)
}

pub spec fn Draft.has_no_free_caller(self, node: Int) -> Bool {
  every caller, person in @people { not (@can_reach(caller, node) and person.has_free_call()) }
}

pub spec fn Draft.uses_free_calls(self) -> Bool {
  every node, person in @people { person.is_reached() or @has_no_free_caller(node) }
}

pub spec fn Draft.has_same_people(self, other: Draft) -> Bool {
  @people.size == other.people.size and every node, person in @people {
    person.languages == other.people[node].languages
      and person.call_limit == other.people[node].call_limit
      and person.is_warned == other.people[node].is_warned
  }
}

spec fn Draft.has_same_calls(self, other: Draft) -> Bool {
  @has_same_people(other) and every node, person in @people {
    person.caller == other.people[node].caller and person.callees == other.people[node].callees
  }
}
