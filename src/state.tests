// These tests break each rule in `State.rules` on purpose. The mutations never do, so nothing else
// would notice if a rule were weakened or removed.
import ./listings { forest }

// Returns the rule that stops `user_id` from making this edit. Only "host" is a host.
fn broken_by(user_id: Str, make_edit: fn(edit State)) -> Text? {
  role = if user_id == "host" { Role.host } else { Role.viewer }
  before = State {}
  var after = copy before, tx = saved_state.fake_tx(user_id, Moment.epoch(), role.rank())
  make_edit(edit after)
  saved_state.run_rules(before, after, edit tx)
  tx.broken_rule.map(error => "{error.text()}")
}

test "only a host can set someone else's name" {
  expect broken_by(each("ann", "host"), db => db.names.put("ann", "Ann")) is none
  expect broken_by("bo", db => db.names.put("ann", "Ann"))
    == "only a host can set someone else's name"
}

test "only a host changes a listing" {
  listing = Listing { details: forest() }
  expect broken_by("host", db => db.listings.put("new", listing)) is none
  expect broken_by("ann", db => db.listings.put("new", listing)) == "only a host changes a listing"
}
