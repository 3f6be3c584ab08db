// These tests break each rule in rules.stet on purpose. The mutations never do, so nothing else
// would notice if a rule were weakened or removed.

fn lamp_poster() -> Poster {
  details = Details { title: "Lamp shade", reward: 10.00 }
  Poster { seeker_id: "ann", details, posted_at: Moment.epoch() }
}

// Ann wants a lamp shade.
fn sample() -> State {
  var db = State {}
  db.posters.insert("lamp", lamp_poster())
  db
}

// Returns the name of the first rule that this edit breaks, or none if it's allowed.
fn broken_rule(
  before: State,
  user_id: Str,
  role: Role = :member,
  make_edit: fn(edit State),
) -> Text? {
  var after = copy before, tx = saved_state.fake_tx(user_id, Moment.epoch(), role.rank())
  make_edit(edit after)
  saved_state.run_rules(before, after, edit tx)
  tx.broken_rule.map(error => Text("{error.text()}"))
}

test "only staff can set someone else's name" {
  expect broken_rule(sample(), "ann", db => db.names.put("ann", "Ann")) is none
  expect broken_rule(sample(), "bo", :staff, db => db.names.put("ann", "Ann")) is none
  expect broken_rule(sample(), "bo", db => db.names.put("ann", "Ann"))
    == "only staff can set someone else's name"
}

test "nobody puts up a poster in someone else's name" {
  expect broken_rule(sample(), "ann", db => db.posters.put("new", lamp_poster())) is none
  expect broken_rule(sample(), "bo", db => db.posters.put("new", lamp_poster()))
    == "nobody puts up a poster in someone else's name"
}

fn change_lamp(edit db: State, change: fn(edit Poster)) { _ = db.posters.update("lamp", change) }

fn call_off(edit db: State) {
  change_lamp(edit db, poster => { poster.status = :called_off })
}

test "only its seeker changes a poster" {
  expect broken_rule(sample(), "ann", call_off) is none
  expect broken_rule(sample(), "bo", each(:member, :admin), call_off)
    == "only its seeker changes a poster"
}
