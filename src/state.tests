// These tests break each rule in `State.rules` on purpose. The routes never do, so nothing else
// would notice if a rule were weakened or removed.

test "a town keeps its name" {
  var before = State {}, tx = saved_state.fake_tx("ann", Moment.epoch())
  before.towns.put("t", Town { name: "Orlo" })
  var after = copy before
  after.towns.put("t", Town { name: "Zyt" })
  saved_state.run_rules(before, after, edit tx)
  expect tx.broken_rule is not none
}
