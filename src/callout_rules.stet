// The rules that a call-out has to keep. They share no code with the rerouting.

import ./callout { CallOut }
import ./rules

pub fn is_sound(callout: CallOut) -> Bool {
  claim result == keeps_rules(callout)

  (tree, calls) = (callout.tree, rules.count_calls(callout.tree))
  rules.is_sound(tree)
    and callout.spent_by(:center) + (calls.get(:center) else 0) <= tree.center.call_limit
    and tree.contacts.all((id, contact) => {
      callout.spent_by(:contact(id)) + (calls.get(:contact(id)) else 0)
          <= contact.details.call_limit
        and (contact.caller is :nobody or callout.state_of(id) is :waiting)
        and not (contact.caller is :contact(above)
          and callout.state_of(above) is :stopped | :no_answer)
    })
}

// As in the standing tree, every pair shares a language, and no chain goes round in a circle.
pub spec fn keeps_rules(callout: CallOut) -> Bool {
  rules.keeps_rules(callout.tree) and keeps_limits(callout) and respects_states(callout)
}

// Nobody's spent and remaining calls together exceed their limit.
pub spec fn keeps_limits(callout: CallOut) -> Bool {
  spec tree = callout.tree
  callout.spent_by(:center) + rules.calls_made(tree, :center) <= tree.center.call_limit
    and every id, contact in tree.contacts {
      callout.spent_by(:contact(id)) + rules.calls_made(tree, :contact(id))
        <= contact.details.call_limit
    }
}

// Only those who are waiting have a caller, who is never someone who stopped or didn't answer.
pub spec fn respects_states(callout: CallOut) -> Bool {
  every id, contact in callout.tree.contacts {
    (contact.caller is :nobody or callout.state_of(id) is :waiting)
      and if contact.caller is :contact(above) { callout.state_of(above) is :waiting | :warned }
  }
}
