// These tests break each rule in `State.rules` on purpose. The routes never do, so nothing else
// would notice if a rule were weakened or removed.
import ./sizes { no_trees }

// Returns whether the rules let `user_id` make this edit, when Ann has one woodlot.
fn is_allowed(user_id: Str, make_edit: fn(edit State)) -> Bool {
  var before = State {}
  add_woodlot(edit before, "ann", 0)
  var after = copy before, tx = saved_state.fake_tx(user_id, Moment.epoch())
  make_edit(edit after)
  saved_state.run_rules(before, after, edit tx)
  tx.broken_rule is none
}

fn woodlot_of(owner: Str) -> Private<Woodlot> {
  Private(owner, Woodlot { name: "Hill", reserve: Reserve { trees: no_trees } })
}

fn add_woodlot(edit state: State, owner: Str, number: Int) {
  state.woodlots.put((owner, "{owner}{number}"), woodlot_of(owner))
}

test "only its owner changes a woodlot" {
  expect is_allowed("ann", state => state.woodlots.remove(("ann", "ann0")))
  expect not is_allowed("bo", state => state.woodlots.remove(("ann", "ann0")))
  expect not is_allowed("bo", state => add_woodlot(edit state, "ann", 1))
  expect not is_allowed("bo", state => state.woodlots.insert(("bo", "bo0"), woodlot_of("ann")))
}

test "an owner has at most 100 woodlots" {
  expect is_allowed("ann", state => for i in 1..100 { add_woodlot(edit state, "ann", i) })
  expect not is_allowed("ann", state => for i in 1..101 { add_woodlot(edit state, "ann", i) })
}

test "a removed member's rows are deleted, and nobody else's are" {
  var state = State {}, tx = saved_state.fake_tx("ann", Moment.epoch())
  for owner in ["ann", "bo"] { add_woodlot(edit state, owner, 0) }
  state.remove_member(edit tx, "ann")
  expect state.woodlots.size() == 1 and state.woodlots.count_under("bo") == 1
}
