// These tests break each rule in `State.rules` on purpose. The mutations never do, so nothing else
// would notice if a rule were weakened or removed.
import ./listings { forest }

fn sample_state() -> State {
  var db = State {}
  db.listings.insert("draft", Listing.draft(forest()))
  db.listings.insert("forest", Listing { ..Listing.draft(forest()), status: :open })
  db
}

// Returns the rule that stops `user_id` from making this edit. Only "host" is a host.
fn broken_by(user_id: Str, make_edit: fn(edit State)) -> Text? {
  role = if user_id == "host" { Role.host } else { Role.viewer }
  before = sample_state()
  var after = copy before, tx = saved_state.fake_tx(user_id, Moment.epoch(), role.rank())
  make_edit(edit after)
  saved_state.run_rules(before, after, edit tx)
  tx.broken_rule.map(error => "{error.text()}")
}

// The same, for an edit of the listing that's on sale.
fn broken_in_listing(user_id: Str, make_edit: fn(edit Listing)) -> Text? {
  broken_by(user_id, db => {
    _ = db.listings.update("forest", listing => make_edit(edit listing))
  })
}

test "only a host can set someone else's name" {
  expect broken_by(each("ann", "host"), db => db.names.put("ann", "Ann")) is none
  expect broken_by("bo", db => db.names.put("ann", "Ann"))
    == "only a host can set someone else's name"
}

test "only a host changes a listing" {
  listing = Listing.draft(forest())
  expect broken_by("host", db => db.listings.put("new", listing)) is none

  rule = "only a host changes a listing"
  expect broken_by("ann", db => db.listings.put("new", listing)) == rule
  expect broken_by("ann", db => db.listings.remove("draft")) == rule
  expect broken_in_listing("ann", it => { it.details.figures[0].price = 1 }) == rule
  expect broken_in_listing("ann", it => { it.status = :paused }) == rule
}

test "a listing that has been on sale keeps its characters" {
  expect broken_by("host", db => db.listings.remove("draft")) is none
  expect broken_in_listing("host", it => { it.details.figures[0].price = 1 }) is none

  rule = "a listing that has been on sale keeps its characters"
  expect broken_by("host", db => db.listings.remove("forest")) == rule
  expect broken_in_listing("host", it => { it.details.figures[2].name = "Newt" }) == rule
  expect broken_in_listing("host", it => it.details.figures.swap(0, 1)) == rule
  expect broken_in_listing("host", it => { it.status = :draft }) == rule
}
