test "only an admin gives out roles" {
  var after = State {}, tx = saved_state.fake_tx("tom", Moment.epoch())
  after.roles.assign("tom", :controller)
  saved_state.run_rules(State {}, after, edit tx)
  expect tx.broken_rule is not none
}
