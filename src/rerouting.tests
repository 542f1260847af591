import random
import ./callout_views
import ./drawn_trees { draw_small_tree }
import ./edits
import ./rules
import ./samples { callers, center, nobody, person, tree_of }
import ./tree { Caller, Language }

fn after_reports(tree: Tree, reports: [(Int, Report)]) -> CallOut {
  var callout = CallOut { tree }
  for (id, state) in reports { callout = after_report(callout, ContactId(id), state) }

  callout
}

test "a call that reached someone is spent, and one that wasn't answered isn't" {
  tree = tree_of("en", 1, [person("en", 0, center), person("en", 0, nobody)])
  expect callers(after_reports(tree, [(1, each(State.warned, :stopped))]).tree) == [nobody, nobody]
  expect callers(after_reports(tree, [(1, :no_answer)]).tree) == [nobody, center]
}

test "a call stays spent though its caller doesn't answer, and is warned later" {
  tree = tree_of("en", 1, [
    person("en mi", 2, center),
    person("mi", 0, 1),
    person("mi", 0, 1),
    person("mi", 0, nobody),
  ])
  callout = after_reports(tree, [(2, :warned), (1, :no_answer), (1, :warned)])
  expect callers(callout.tree) == [nobody, nobody, 1, nobody]
}

test "the first report on someone keeps who was to ring them, and whether that call was spent" {
  tree = tree_of("en", 1, [person("en", 0, center), person("en", 0, nobody)])
  first: Report = each(State.warned, :stopped, :no_answer)
  callout = after_reports(tree, [(2, first), (1, first), (1, each(State.warned, :stopped))])
  expect callout.last_call_to(ContactId(1))
    == LastCall { caller: :center, is_spent: first is not :no_answer }
  expect callout.last_call_to(ContactId(2)) == LastCall { caller: :nobody, is_spent: false }
}

test "someone warned can call the one who was to call them" {
  tree = tree_of("en", 1, [person("en mi", 1, center), person("mi", 1, 1), person("mi", 1, 2)])
  expect callers(after_reports(tree, [(3, :warned), (1, :no_answer)]).tree) == [nobody, 3, nobody]
}

test "a call-out that breaks a rule is noticed" {
  tree = tree_of("en", 1, [person("en", 1, center), person("en", 0, 1)])
  expect callout_rules.is_sound(CallOut { tree })
  spender = each(Caller.center, :contact(ContactId(1)))
  expect not callout_rules.is_sound(CallOut { tree, spent: Map.of_pairs([(spender, 1)]) })

  var callout = CallOut { tree, states: Map.of_pairs([(ContactId(1), State.warned)]) }
  expect not callout_rules.is_sound(callout)
  callout.tree.contacts[ContactId(1)].caller = :nobody
  expect callout_rules.is_sound(callout)
  callout.states[ContactId(1)] = each(State.stopped, :no_answer)
  expect not callout_rules.is_sound(callout)
}

// ## Undoing

fn undo(callout: CallOut, id: Int) -> CallOut { after_undo(callout, ContactId(id)) }

test "a missed call gives nothing back, though its callee was warned later" {
  tree = tree_of("en", 2, [person("en", 0, center), person("en", 0, center)])
  callout = undo(after_reports(tree, [(2, :warned), (1, :no_answer), (1, :warned)]), 1)
  expect callers(callout.tree) == [center, nobody] and callout.spent_by(:center) == 1
}

test "a spent call is given back once, however many reports and undos follow it" {
  tree = tree_of("en", 2, [person("en", 0, center), person("en", 0, center)])
  callout = undo(undo(after_reports(tree, [(2, :warned), (1, :warned), (1, :stopped)]), 1), 1)
  expect callout == CallOut { ..after_reports(tree, [(2, :warned)]), checkpoint: none }
  expect undo(after_report(callout, ContactId(1), :no_answer), 1) == callout
}

test "nobody goes back to a caller who can't ring, but the spent call does" {
  tree =
    tree_of("en", 2, [person("en mi", 1, center), person("en mi", 1, center), person("mi", 0, 1)])
  callout = undo(after_reports(tree, [(3, :warned), (1, each(State.stopped, :no_answer))]), 3)
  expect callers(callout.tree)[2] == 2 and callout.spent_by(:contact(ContactId(1))) == 0
}

test "someone whose call has gone to another doesn't take it back, even from one who is cut off" {
  tree = tree_of("en", 1, [
    person("en mi", 1, center),
    person("mi sm", 1, 1),
    person("sm", 0, 2),
    person("sm", 0, nobody),
  ])
  expect callers(undo(after_reports(tree, [(3, :no_answer), (1, :warned)]), 3).tree)
    == [nobody, 1, nobody, 2]

  var callout = after_reports(tree, [(3, :no_answer), (1, :no_answer), (3, :stopped)])
  expect callers(undo(callout, 3).tree) == [nobody, nobody, nobody, 2]
}

test "every call is put back only while nobody else's report or undo has changed anything" {
  tree = tree_of("en", 1, [person("en mi", 1, center), person("mi", 0, 1), person("mi", 0, nobody)])
  mistaken = after_reports(tree, [(1, :warned), (2, :no_answer)])
  expect callers(mistaken.tree) == [nobody, nobody, 1]

  unchanged = undo(after_report(mistaken, ContactId(1), :warned), 3)
  expect callers(undo(unchanged, 2).tree) == [nobody, 1, nobody]
  expect callers(undo(undo(mistaken, 1), 2).tree) == [center, nobody, 1]
  expect callers(undo(undo(after_report(mistaken, ContactId(3), :no_answer), 3), 2).tree)
    == [nobody, nobody, 1]
}

test "a rerouted call is moved again only to close a gap" {
  limit = each(0, 1)
  tree = tree_of("en", 1, [person("en", 1, center), person("en", limit, 1)])
  expect callers(undo(after_reports(tree, [(1, :no_answer)]), 1).tree)
    == if limit == 1 { [2, center] } else { [center, 1] }
}

test "nobody goes back to a caller who is now in their own branch" {
  tree = tree_of("en", 1, [person("en mi", 1, center), person("mi", 1, 1), person("mi", 1, 2)])
  callout = undo(after_reports(tree, [(3, :warned), (1, :no_answer)]), 3)
  expect callers(callout.tree) == [nobody, 3, nobody]
  expect callers(undo(callout, 1).tree) == [center, 3, 1]
}

test "someone goes back to a caller who is cut off, unless another can reach them" {
  limit = each(0, 1)
  tree = tree_of("en", 2, [
    person("en mi", 1, center),
    person("mi sm", 1, 1),
    person("sm to", 0, 2),
    person("en to", limit, center),
  ])
  callout = undo(after_reports(tree, [(3, :warned), (1, :no_answer)]), 3)
  expect callers(callout.tree) == [nobody, nobody, if limit == 1 { 4 } else { 2 }, center]
}

// ## Generated call-outs

// A village's last contact can't be removed, so they're just left out.
fn without(tree: Tree, leaver: ContactId) -> Tree {
  var edited = copy tree
  edits.apply(edit edited, :everywhere, :remove_contact(leaver)) catch :last_contact {
    return Tree { ..tree, contacts: tree.contacts.filter((id, _) => id != leaver) }
  }

  edited
}

test "a first report of no answer is mended just as a removal is" (seed: u8) {
  var rng = random.new(u64(seed))
  for _ in 0..10 {
    tree = draw_small_tree(edit rng)
    for silent, _ in tree.contacts {
      after = after_report(CallOut { tree }, silent, :no_answer)
      for id, contact in repair.mend(tree, without(tree, silent)).contacts {
        expect after.tree.contacts[id] == contact
      }
    }
  }
}

// README.md's rules for call-outs, in their plainest form. It's told who calls whom, and works out
// the rest.
data Model {
  tree: Tree,
  states: Map<ContactId, State>,
  spent_calls: List<(Caller, ContactId)> = [],
  callers_while_waiting: Map<ContactId, Caller> = Map(),
}

fn Model.record(edit self, id: ContactId, state: State) {
  if @states[id] is :stopped { return }
  if @states[id] is :waiting {
    @callers_while_waiting[id] = @tree.contacts[id].caller
    if state is not :no_answer { @spent_calls.push((@tree.contacts[id].caller, id)) }
  }

  @states[id] = state
}

fn Model.undo(edit self, id: ContactId) {
  if @states[id] is :waiting { return }
  @states[id] = :waiting
  @spent_calls.retain(((_, callee)) => callee != id)
  @tree.contacts[id].caller = @callers_while_waiting[id]
  if not @is_allowed() { @tree.contacts[id].caller = :nobody }
}

fn Model.spent_by(self, caller: Caller) -> Int {
  @spent_calls.count(((spender, _)) => spender == caller)
}

fn Model.rounds_left(self, caller: Caller) -> Int? {
  :contact(id) = caller else return if caller is :center { 0 } else { none }
  match @states[id] {
    :warned | :stopped => 0
    :no_answer => none
    :waiting => if @can_call(@tree.contacts[id].caller) {
      @rounds_left(@tree.contacts[id].caller).map(above => above + 1)
    } else {
      none
    }
  }
}

fn Model.is_reached(self, id: ContactId) -> Bool { @rounds_left(:contact(id)) is not none }
fn Model.reached(self) -> List<ContactId> { @states.keys().filter(id => @is_reached(id)) }

fn Model.can_call(self, caller: Caller) -> Bool {
  caller is :center or (caller is :contact(id) and @states[id] is :waiting | :warned)
}

fn Model.callers(self) -> List<Caller> {
  [Caller.center] + @states.keys().map(id => Caller.contact(id))
}

fn Model.understands(self, caller: Caller, id: ContactId) -> Bool {
  languages: [Language] = if caller is :contact(above) {
    @tree.contacts[above].details.languages
  } else {
    @tree.center.languages
  }

  languages.any(language => @tree.contacts[id].details.languages.has(language))
}

fn Model.is_allowed(self) -> Bool {
  rules.is_sound(@tree)
    and @tree.contacts.all((id, contact) => {
      contact.caller is :nobody or (@states[id] is :waiting and @can_call(contact.caller))
    })
    and @callers().all(caller => {
      limit = if caller is :contact(id) {
        @tree.contacts[id].details.call_limit
      } else {
        @tree.center.call_limit
      }

      @spent_by(caller) + @tree.contacts.count((_, other) => other.caller == caller) <= limit
    })
}

fn Model.reason(self, id: ContactId) -> Text {
  if @states[id] is :no_answer { return "no_answer" }
  if @tree.contacts[id].caller is not :nobody { return "caller_cut_off" }
  is_understood =
    @callers().any(caller => @rounds_left(caller) is not none and @understands(caller, id))
  if is_understood { "no_free_call" } else { "no_shared_language" }
}

fn Model.expect_views(self, callout: CallOut) {
  contacts = callout_views.contacts(callout)
  expect contacts.map(view => (view.id, view.state, view.rounds_left))
    == @states.map((id, state) => (id, state, @rounds_left(:contact(id))))
  for village in callout_views.villages(callout) {
    locals = contacts.filter(view => view.details.value.village_id == village.id)
    expect village.rounds_left == locals.filter_map(view => view.rounds_left).min()
  }

  expect callout_views.gaps(callout).map(gap => (gap.id, "{gap.reason}"))
    == @states.keys().filter(id => not @is_reached(id)).map(id => (id, @reason(id)))
}

// Tries every new caller for each who is cut off, together with every new caller for one other.
fn Model.expect_no_gap_that_two_changes_close(self) {
  (reached, waiting) = (@reached(), @states.keys().filter(id => @states[id] is :waiting))
  for id in waiting.filter(id => not reached.has(id)) {
    for caller in @callers().filter(caller => @understands(caller, id)) {
      for other in waiting {
        for others_caller in @callers().filter(next => @understands(next, other)) {
          var tried = copy self
          tried.tree.contacts[other].caller = others_caller
          tried.tree.contacts[id].caller = caller
          expect not (tried.is_allowed()
            and tried.is_reached(id)
            and reached.all(kept => tried.is_reached(kept)))
        }
      }
    }
  }
}

// What the calls are worth to those who rely on them, with what matters most first.
fn Model.worth(self, were_reached: [ContactId]) -> (Int, Int, Int) {
  reached = @reached()
  villages = Set.of(reached.map(id => @tree.contacts[id].details.village_id))
  (reached.size, reached.count(id => were_reached.has(id)), villages.size)
}

// No new call would be worth more if it went to someone on the gap list, unless that cut off one of
// those whose chain still worked.
fn Model.expect_no_better_use_of_a_call(self, unmended: Model, were_reached: [ContactId]) {
  for served in @reached() {
    caller = @tree.contacts[served].caller
    if caller == unmended.tree.contacts[served].caller { continue }
    for rival in @states.keys().filter(id => not @is_reached(id)) {
      var tried = copy self
      tried.tree.contacts[served].caller = :nobody
      tried.tree.contacts[rival].caller = caller
      expect not (tried.is_allowed()
        and unmended.reached().all(id => tried.is_reached(id))
        and tried.worth(were_reached) > @worth(were_reached))
    }
  }
}

// A copy that has been told the call-out's callers.
fn Model.with_calls_of(self, callout: CallOut) -> Model {
  var model = copy self
  for id, contact in callout.tree.contacts { model.tree.contacts[id].caller = contact.caller }

  model
}

// ## Generated histories

// A report or an undo that was accepted.
data Step {
  id: ContactId,
  state: State,  // It's `waiting` for an undo.
  before: CallOut,
  after: CallOut,
  model_before: Model,
  unmended: Model,  // The model once it has made the step, with no repair.

  // If all the latest changes were reports on this contact, the model from before those.
  before_mistake: Model?,
}

fn Step.is_undo(self) -> Bool {
  @state is :waiting and @model_before.states[@id] is not :waiting
}

// Each step gives someone one of these states.
fn draw_history(seed: u8, states: [State], steps_each: Int) -> List<Step> {
  var rng = random.new(u64(seed))
  tree = draw_small_tree(edit rng)
  var callout = CallOut { tree }, history = List<Step>()
  var model = Model { tree, states: Map.of(tree.contacts.keys(), id => (id, State.waiting)) }
  var mistake: (ContactId, Model)? = none
  for _ in 0..steps_each * tree.contacts.size {
    id = tree.contacts.key_at(rng.below(tree.contacts.size))
    state = states[rng.below(states.size)]
    if state is :no_answer and model.states[id] is :warned | :stopped {
      expect after_report(callout, id, state) fails Refusal.already_warned
      continue
    }

    var unmended = copy model
    if state is :waiting { unmended.undo(id) } else { unmended.record(id, state) }
    after = if state is :waiting {
      after_undo(callout, id)
    } else {
      after_report(callout, id, state)
    }

    before_mistake: Model? = if mistake is some((whose, was)) and whose == id { was } else { none }
    history.push(Step {
      id,
      state,
      before: callout,
      after,
      model_before: model,
      unmended,
      before_mistake,
    })

    if model.states[id] is :waiting {
      if state is not :waiting { mistake = (id, model) }
    } else if state is :waiting or (unmended.states != model.states and before_mistake is none) {
      mistake = none
    }

    (callout, model) = (after, unmended.with_calls_of(after))
  }

  history
}

// As the outcome of this step, the call-out keeps the rules, reaches those whom it should, and
// disturbs few people.
fn Step.expect_a_fair_repair(self, callout: CallOut) {
  model = @unmended.with_calls_of(callout)
  expect model.tree == callout.tree and model.is_allowed() and callout_rules.is_sound(callout)
  expect model.callers().all(caller => callout.spent_by(caller) == model.spent_by(caller))
  model.expect_views(callout)
  model.expect_no_gap_that_two_changes_close()
  model.expect_no_better_use_of_a_call(@unmended, @model_before.reached())

  kept = @unmended.reached()
  moved = kept.count(id => {
    model.states[id] is :waiting
      and model.tree.contacts[id].caller != @unmended.tree.contacts[id].caller
  })

  expect kept.all(id => model.is_reached(id)) and moved <= model.reached().size - kept.size
}

test "reports in any order keep a call-out's rules, and disturb few people" (seed: u8) {
  for step in draw_history(seed, [:warned, :stopped, :no_answer], 2) {
    step.expect_a_fair_repair(step.after)
  }
}

fn draw_history_with_undos(seed: u8) -> List<Step> {
  draw_history(seed, [:warned, :stopped, :no_answer, :waiting, :waiting, :waiting], 6)
}

test "so do reports among undos, and undos that have nothing to take back" (seed: u8) {
  for step in draw_history_with_undos(seed) {
    if not step.is_undo() { step.expect_a_fair_repair(step.after) }
  }
}

test "so does an ordinary undo" (seed: u8) {
  for step in draw_history_with_undos(seed) {
    if step.is_undo() { step.expect_a_fair_repair(step.ordinary_undo()) }
  }
}

// What the undo does for a report that was saved with no checkpoint.
fn Step.ordinary_undo(self) -> CallOut { after_undo(CallOut { ..@before, checkpoint: none }, @id) }

test "calls are put back just when an ordinary undo misses someone who was reached" (seed: u8) {
  for step in draw_history_with_undos(seed) {
    if not step.is_undo() { continue }
    ordinary = step.ordinary_undo()
    model = step.unmended.with_calls_of(ordinary)
    if step.before_mistake is some(was) and not was.reached().all(id => model.is_reached(id)) {
      expect step.after == CallOut { ..ordinary, tree: was.tree }
    } else {
      expect step.after == ordinary
    }
  }
}

// The call-out is part of the way through a warning, and the mistake may be several reports.
test "a mistake that's taken back at once leaves everyone reached who was before it" (seed: u8) {
  var rng = random.new(u64(seed)), callout = CallOut { tree: draw_small_tree(edit rng) }
  reports: List<Report> = [:no_answer, :warned, :stopped]
  for _ in 0..4 {
    were_reached = callout.tree.rounds(callout.warned()).keys()
    for id in callout.tree.contacts.keys().filter(id => callout.state_of(id) is :waiting) {
      for first in 0..3 {
        var mistaken = copy callout
        for state in reports[first..] {
          mistaken = after_report(mistaken, id, state)
          undone = after_undo(mistaken, id)
          rounds = undone.tree.rounds(undone.warned())
          expect were_reached.filter(other => not rounds.has(other)) == []
        }
      }
    }

    next = callout.tree.contacts.key_at(rng.below(callout.tree.contacts.size))
    callout = if callout.state_of(next) is :waiting {
      after_report(callout, next, reports[rng.below(3)])
    } else {
      after_undo(callout, next)
    }
  }
}
