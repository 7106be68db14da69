// These tests break each rule in `State.rules` on purpose. The routes never do, so nothing else
// would notice if a rule were weakened or removed.
import tasks
import ./examples { growing }
import ./sample { Plot }
import ./sizes { Diameter, no_trees }

// Returns whether the rules let `user_id` make this edit, when Ann has one woodlot and its records.
fn is_allowed(user_id: Str, make_edit: fn(edit State)) -> Bool {
  role = if user_id == "juma" { officer_role } else { owner_role }
  var before = State {}
  add_owner(edit before, "ann")
  var after = copy before, tx = saved_state.fake_tx(user_id, Moment.epoch(), role)
  make_edit(edit after)
  saved_state.run_rules(before, after, edit tx)
  tx.broken_rule is none
}

fn woodlot_of(owner: Str) -> Private<Woodlot> {
  Private(owner, Woodlot { name: "Hill", reserve: Reserve { trees: no_trees } })
}

fn add_woodlot(edit state: State, owner: Str, number: Int) {
  state.woodlots.put((owner, "{owner}{number}"), woodlot_of(owner))
}

fn add_survey(edit state: State, owner: Str, number: Int, trunks: Size = 0) {
  plot = Plot { area_m2: 100_000, diameters_cm: List<Diameter>.filled(trunks, 9) }
  sample = Sample { area_ha: 10, plots: [plot] }
  survey = Survey {
    officer: "juma",
    sample: Frozen.of(sample),
    stand: sample.stand(),
    rates: growing(1, 1, 0).rates,
    new_saplings_per_ha: 0,
  }

  state.surveys.put(record_key(owner, number), Private(owner, survey))
}

fn add_felling(edit state: State, owner: Str, number: Int) {
  felling = Removal { trees: no_trees, is_sale: false, note: "" }
  state.removals.put(record_key(owner, number), Private(owner, felling))
}

fn add_planting(edit state: State, owner: Str, number: Int) {
  state.plantings.put(
    record_key(owner, number),
    Private(owner, Planting { seedlings: 1, note: "" }),
  )
}

fn record_key(owner: Str, number: Int) -> RecordKey {
  (owner, "{owner}0", Moment.epoch(), "{number}")
}

fn add_owner(edit state: State, owner: Str) {
  add_woodlot(edit state, owner, 0)
  add_survey(edit state, owner, 0)
  add_felling(edit state, owner, 0)
  add_planting(edit state, owner, 0)
}

test "only its owner changes a woodlot" {
  expect is_allowed("ann", state => state.woodlots.remove(("ann", "ann0")))
  expect not is_allowed("bo", state => state.woodlots.remove(("ann", "ann0")))
  expect not is_allowed("bo", state => add_woodlot(edit state, "ann", 1))
  expect not is_allowed("bo", state => state.woodlots.insert(("bo", "bo0"), woodlot_of("ann")))
}

test "an owner has at most 100 woodlots" {
  expect is_allowed("ann", state => for i in 1..100 { add_woodlot(edit state, "ann", i) })
  expect not is_allowed("ann", state => for i in 1..101 { add_woodlot(edit state, "ann", i) })
}

test "a removed member's rows are deleted, and nobody else's are" {
  var state = State {}, tx = saved_state.fake_tx("ann", Moment.epoch())
  for owner in ["ann", "bo"] { add_owner(edit state, owner) }
  state.remove_member(edit tx, "ann")
  expect state.woodlots.size() == 1 and state.woodlots.count_under("bo") == 1
  expect state.surveys.all().keys() == [record_key("bo", 0)]
  expect state.removals.all().keys() == [record_key("bo", 0)]
  expect state.plantings.all().keys() == [record_key("bo", 0)]
}

test "a deleted woodlot's records go with it" {
  var state = State {}
  for owner in ["ann", "bo"] { add_owner(edit state, owner) }
  state.remove_woodlot(("ann", "ann0"))
  expect state.surveys.all().keys() == [record_key("bo", 0)]
  expect state.removals.all().keys() == [record_key("bo", 0)]
  expect state.plantings.all().keys() == [record_key("bo", 0)]
}

test "only an officer changes a woodlot's surveys" {
  expect is_allowed("juma", state => add_survey(edit state, "ann", 1))
  expect not is_allowed("juma", state => add_survey(edit state, "nobody", 1))
  expect not is_allowed("ann", state => add_survey(edit state, "ann", 1))
  expect not is_allowed("ann", state => state.surveys.remove(record_key("ann", 0)))
  expect is_allowed("ann", state => state.remove_woodlot(("ann", "ann0")))
}

test "an owner has at most 1,000 surveys" {
  expect is_allowed("juma", state => for i in 1..1_000 { add_survey(edit state, "ann", i) })
  expect not is_allowed("juma", state => for i in 1..1_001 { add_survey(edit state, "ann", i) })
}

test "only its owner changes a woodlot's fellings" {
  expect is_allowed("ann", state => add_felling(edit state, "ann", 1))
  expect not is_allowed(each("bo", "juma"), state => add_felling(edit state, "ann", 1))
  expect not is_allowed("juma", state => state.removals.remove(record_key("ann", 0)))
  expect not is_allowed("bo", state => add_felling(edit state, "bo", 0))  // Bo has no woodlot.
}

test "a sale that was stored without a cut counts as cut when it was sold" {
  sale = Removal { trees: no_trees, is_sale: true, note: "" }
  expect sale.felled_at(Moment.epoch()) == Moment.epoch()
}

test "a woodlot that was stored without a limit on a survey's age has none" {
  expect Woodlot { name: "Hill", reserve: Reserve { trees: no_trees } }.max_survey_years is none
}

test "an owner has at most 10,000 fellings" {
  expect is_allowed("ann", state => for i in 1..10_000 { add_felling(edit state, "ann", i) })
  expect not is_allowed("ann", state => for i in 1..10_001 { add_felling(edit state, "ann", i) })
}

test "only its owner changes a woodlot's plantings" {
  expect is_allowed("ann", state => add_planting(edit state, "ann", 1))
  expect not is_allowed(each("bo", "juma"), state => add_planting(edit state, "ann", 1))
  expect not is_allowed("juma", state => state.plantings.remove(record_key("ann", 0)))
  expect not is_allowed("bo", state => add_planting(edit state, "bo", 0))  // Bo has no woodlot.
}

test "an owner has at most 10,000 plantings, besides her fellings" {
  expect is_allowed("ann", state => for i in 1..10_000 { add_planting(edit state, "ann", i) })
  expect not is_allowed("ann", state => for i in 1..10_001 { add_planting(edit state, "ann", i) })
}

// The largest survey's trunks take 4 MB.
const too_little_for_trunks = tasks.Limits { memory: 500_000 }

// Other writers wait for the rules, and a woodlot may have 1,000 such surveys.
test "a woodlot is deleted without copying its surveys' trunks" {
  var before = State {}
  add_owner(edit before, "ann")
  add_survey(edit before, "ann", 1, trunks: 520_000)
  tasks.isolated(limits: too_little_for_trunks, () => {
    var after = copy before, tx = saved_state.fake_tx("ann", Moment.epoch())
    after.remove_woodlot(("ann", "ann0"))
    saved_state.run_rules(before, after, edit tx)
    expect tx.broken_rule is none
  })
}

// The store copies a row for each rule and each lookup, so this covers every route.
test "a stored survey is copied without its trunks" {
  var state = State {}
  add_survey(edit state, "ann", 0, trunks: 520_000)
  tasks.isolated(limits: too_little_for_trunks, () => {
    expect state.surveys.all().values().size == 1
  })
}
