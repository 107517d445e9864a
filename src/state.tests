// These tests break each rule in `State.rules` on purpose. The routes never do, so nothing else
// would notice if a rule were weakened or removed.
import ./access { Role }
import ./samples { day, wet_season }

fn is_allowed(role: Role, make_edit: fn(edit State)) -> Bool {
  var before = State {}
  before.seasons.put("2020", wet_season(2020))
  before.birds.put("A1", Bird([:red, :red, :red, :red], day("2020-02-01")))
  var after = copy before, tx = saved_state.fake_tx("rosemary", Moment.epoch(), role.rank)
  make_edit(edit after)
  saved_state.run_rules(before, after, edit tx)
  tx.broken_rule is none
}

test "no day is in two seasons" {
  expect is_allowed(:coordinator, state => state.seasons.put("2021", wet_season(2021)))
  expect not is_allowed(:coordinator, state => state.seasons.put("2021", wet_season(2020)))
}

test "only a coordinator changes the seasons" {
  expect not is_allowed(:bander, state => state.seasons.put("2021", wet_season(2021)))
  expect not is_allowed(:bander, state => state.seasons.remove("2020"))
}

test "only a bander changes a bird" {
  expect is_allowed(:bander, state => state.birds.remove("A1"))
  expect not is_allowed(:observer, state => state.birds.remove("A1"))
}
