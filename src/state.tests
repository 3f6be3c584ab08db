// These tests break each rule in rules.stet on purpose. The mutations never do, so nothing else
// would notice if a rule were weakened or removed. They have the same sections as the rules.

fn lamp_poster() -> Poster {
  details = Details { title: "Lamp shade", reward: 10.00 }
  Poster { seeker_id: "ann", details, posted_at: Moment.epoch() }
}

fn tip_by(author_id: Str, parents: List<Int> = []) -> Tip {
  Tip { author_id, parents, lead: Lead { text: "A lead" }, posted_at: Moment.epoch() }
}

// Ann wants a lamp shade. Bo has given a tip, and Cy has built on it.
fn sample() -> State {
  var db = State {}
  db.posters.insert("lamp", lamp_poster())
  db.tips.insert(("lamp", 1), tip_by("bo"))
  db.tips.insert(("lamp", 2), tip_by("cy", parents: [1]))
  db
}

fn sample_after(make_edit: fn(edit State)) -> State {
  var db = sample()
  make_edit(edit db)
  db
}

// Returns the name of the first rule that this edit breaks, or none if it's allowed.
fn broken_rule(
  before: State,
  user_id: Str,
  role: Role = :member,
  make_edit: fn(edit State),
) -> Text? {
  var after = copy before, tx = saved_state.fake_tx(user_id, Moment.epoch(), role.rank())
  make_edit(edit after)
  saved_state.run_rules(before, after, edit tx)
  tx.broken_rule.map(error => Text("{error.text()}"))
}

// ## Edits that several sections make

fn change_lamp(edit db: State, change: fn(edit Poster)) { _ = db.posters.update("lamp", change) }

fn call_off(edit db: State) {
  change_lamp(edit db, poster => { poster.status = :called_off })
}

// Edits the poster as its seeker would, which keeps what was there before.
fn edit_lamp(edit db: State, change: fn(edit Details)) {
  poster = db.posters.get("lamp") else never
  db.last_edits.put("lamp", LastEdit { id: "an edit", replaced: poster.details })
  edit_lamp_for_good(edit db, change)
}

fn edit_lamp_for_good(edit db: State, change: fn(edit Details)) {
  change_lamp(edit db, poster => {
    change(edit poster.details)
    poster.edited_at = Moment.epoch()
  })
}

fn retitle(edit db: State) {
  edit_lamp(edit db, it => { it.title = "Green lamp shade" })
}

fn change_cys_tip(edit db: State, change: fn(edit Tip)) { _ = db.tips.update(("lamp", 2), change) }

fn reword(edit db: State, number: Int) {
  count = db.tips.count_under("lamp")
  _ = db.tips.update(("lamp", number), tip => {
    tip.lead = Lead { text: "Reworded" }
    tip.edited_at = Moment.epoch()
    tip.tips_at_edit = count
    tip.has_reply_since_edit = false
  })
}

fn reply_to_bo(edit db: State) {
  _ = db.tips.update(("lamp", 1), tip => { tip.reply = Reply {} })
}

fn settle(edit db: State, shares: List<Share>) {
  find = Find { tip: 2, shares, thanks: "", found_at: Moment.epoch() }
  change_lamp(edit db, poster => { poster.status = :found(find) })
}

fn settle_fairly(edit db: State) {
  settle(edit db, [
    Share { person_id: "bo", amount: 5.00 },
    Share { person_id: "cy", amount: 5.00 },
  ])
}

fn credit(edit db: State, tip: Int, credits: List<Int>) {
  shares = shares_along(db.tips_of("lamp"), tip, credits, 10.00)
  find = Find { tip, credits, shares, thanks: "", found_at: Moment.epoch() }
  change_lamp(edit db, poster => { poster.status = :found(find) })
}

fn hide_lamp(edit db: State) {
  change_lamp(edit db, poster => { poster.is_hidden = true })
}

fn hide_bos_tip(edit db: State) {
  _ = db.tips.update(("lamp", 1), tip => { tip.is_hidden = true })
  db.tip_hiders.put(("lamp", "di"), ())
}

// ## Names

test "only staff can set someone else's name" {
  expect broken_rule(sample(), "ann", db => db.names.put("ann", "Ann")) is none
  expect broken_rule(sample(), "bo", :staff, db => db.names.put("ann", "Ann")) is none
  expect broken_rule(sample(), "bo", db => db.names.put("ann", "Ann"))
    == "only staff can set someone else's name"
}

// ## Posters

test "nobody puts up a poster in someone else's name" {
  expect broken_rule(sample(), "ann", db => db.posters.put("new", lamp_poster())) is none
  expect broken_rule(sample(), "bo", db => db.posters.put("new", lamp_poster()))
    == "nobody puts up a poster in someone else's name"
}

test "nobody puts up too many posters in a day" {
  var busy = sample()
  for number in 2..=49 { busy.posters.insert("{number}", lamp_poster()) }
  expect broken_rule(busy, "ann", db => db.posters.put("50", lamp_poster())) is none
  busy.posters.insert("50", lamp_poster())
  expect broken_rule(busy, "ann", db => db.posters.put("51", lamp_poster()))
    == "nobody puts up too many posters in a day"

  // An earlier release may have saved more, which can still be changed.
  busy.posters.insert("51", lamp_poster())
  expect broken_rule(busy, "ann", call_off) is none
}

test "only its seeker changes a poster" {
  expect broken_rule(sample(), "ann", call_off) is none
  expect broken_rule(sample(), "bo", each(:member, :admin), call_off)
    == "only its seeker changes a poster"
}

test "the reward can't shrink once there are tips" {
  expect broken_rule(sample(), "ann", db => edit_lamp(edit db, it => { it.reward = 10.01 })) is none

  expect broken_rule(sample(), "ann", db => change_lamp(edit db, it => {
    it.details.reward = 9.99
  })) == "the reward can't shrink once there are tips"
}

const undo_rule = "an edit keeps what it replaced, until its seeker puts just that back"

test "an edit keeps what it replaced, and nothing else is kept" {
  expect broken_rule(sample(), "ann", db => edit_lamp(edit db, it => { it.area = "York" })) is none
  expect broken_rule(sample(), "ann", db => edit_lamp_for_good(edit db, it => { it.area = "York" }))
    == undo_rule
  expect broken_rule(sample(), "ann", db => {
    for area in ["York", "Hull"] {
      edit_lamp(edit db, it => { it.area = area })
    }
  }) == undo_rule

  kept = LastEdit { id: "an edit", replaced: lamp_poster().details }
  for id in ["lamp", "vase"] {
    expect broken_rule(sample(), "ann", db => db.last_edits.put(id, kept)) == undo_rule
  }
}

fn undo_to(edit db: State, details: Details) {
  db.last_edits.remove("lamp")
  edit_lamp_for_good(edit db, it => { it = details })
}

test "an undo puts back all that the edit replaced, and only its seeker makes one" {
  first = lamp_poster().details
  second = Details { ..first, title: "Lamp", area: "York" }
  edited = sample_after(db => edit_lamp(edit db, it => { it = second }))
  expect broken_rule(edited, "ann", db => undo_to(edit db, first)) is none
  expect broken_rule(edited, "ann", db => undo_to(edit db, Details { ..first, area: "York" }))
    == undo_rule
  expect broken_rule(edited, each("ann", "bo"), db => db.last_edits.remove("lamp")) == undo_rule
  expect broken_rule(edited, "bo", :admin, db => undo_to(edit db, first))
    == "only its seeker changes a poster"
}

// ## Tips and replies

test "a tip is added in one's own name, to someone else's poster" {
  rule = "a tip is added in one's own name, to someone else's poster"
  expect broken_rule(sample(), "di", db => db.tips.put(("lamp", 3), tip_by("di", [2]))) is none
  expect broken_rule(sample(), "di", db => db.tips.put(("lamp", 3), tip_by("bo"))) == rule
  expect broken_rule(sample(), "ann", db => db.tips.put(("lamp", 3), tip_by("ann"))) == rule
  expect broken_rule(sample(), "di", db => db.tips.put(("vase", 1), tip_by("di"))) == rule
}

test "a disabled seeker's poster takes no new tips" {
  away = sample_after(db => db.disabled.put("ann", ()))
  expect broken_rule(away, "cy", db => reword(edit db, 2)) is none
  expect broken_rule(away, "di", db => db.tips.put(("lamp", 3), tip_by("di")))
    == "a disabled seeker's poster takes no new tips"
}

test "a trail always leads back to its start" {
  rule = "a trail always leads back to its start"
  expect broken_rule(sample(), "ann", db => db.posters.remove("lamp")) == rule
  expect broken_rule(sample(), "cy", db => db.tips.remove(("lamp", 2))) == rule
  expect broken_rule(sample(), "cy", db => db.tips.put(("lamp", 2), tip_by("cy"))) == rule
  expect broken_rule(sample(), "cy", db => db.tips.put(("lamp", 1), tip_by("cy"))) == rule
  for parent in [0, 3] {
    expect broken_rule(sample(), "di", db => db.tips.put(("lamp", 3), tip_by("di", [parent])))
      == rule
    expect broken_rule(sample(), "di", db => db.tips.put(("lamp", 3), tip_by("di", [1, parent])))
      == rule
  }
}

test "a tip builds on up to three different tips" {
  var four = sample()
  for number in [3, 4] { four.tips.insert(("lamp", number), tip_by("bo")) }
  expect broken_rule(four, "di", db => db.tips.put(("lamp", 5), tip_by("di", [4, 1, 2]))) is none
  refused: List<List<Int>> = [[1, 2, 3, 4], [1, 2, 1]]
  for parents in refused {
    expect broken_rule(four, "di", db => db.tips.put(("lamp", 5), tip_by("di", parents)))
      == "a tip builds on up to three different tips"
  }
}

test "only its author edits a tip" {
  rule = "only its author edits a tip"
  expect broken_rule(sample(), "cy", db => reword(edit db, 2)) is none
  expect broken_rule(sample(), "ann", :admin, db => reword(edit db, 2)) == rule
}

test "a tip can't be edited after someone builds on it" {
  expect broken_rule(sample(), "bo", db => reword(edit db, 1))
    == "a tip can't be edited after someone builds on it"
  joined = sample_after(db => db.tips.insert(("lamp", 3), tip_by("di", [1, 2])))
  expect broken_rule(joined, "cy", db => reword(edit db, 2))
    == "a tip can't be edited after someone builds on it"
}

test "only the seeker replies to a tip" {
  expect broken_rule(sample(), "ann", reply_to_bo) is none
  expect broken_rule(sample(), "bo", reply_to_bo) == "only the seeker replies to a tip"
}

fn reply_to_cy(edit db: State) {
  change_cys_tip(edit db, tip => {
    tip.reply = Reply {}
    tip.has_reply_since_edit = true
  })
}

test "editing a tip marks its reply, until the seeker replies again" {
  rule = "editing a tip marks its reply, until the seeker replies again"
  var replied = sample_after(reply_to_cy)
  expect broken_rule(replied, "cy", db => reword(edit db, 2)) is none
  expect broken_rule(replied, "cy", db => {
    reword(edit db, 2)
    reply_to_cy(edit db)
  }) == rule

  reword(edit replied, 2)
  expect broken_rule(replied, "ann", reply_to_cy) is none
  expect broken_rule(replied, "cy", reply_to_cy) == rule
}

test "tips are numbered from 1, with no gaps" {
  number = each(-1, 0, 4)
  expect broken_rule(sample(), "di", db => db.tips.put(("lamp", number), tip_by("di")))
    == "tips are numbered from 1, with no gaps"
}

// ## Finds

fn give_all_to_cy(edit db: State) { settle(edit db, [Share { person_id: "cy", amount: 10.00 }]) }

test "the shares are the reward, split along the winning trail" {
  expect broken_rule(sample(), "ann", settle_fairly) is none
  expect broken_rule(sample(), "ann", give_all_to_cy)
    == "the shares are the reward, split along the winning trail"
}

test "someone with two tips on the winning trail isn't paid twice" {
  db = sample_after(it => it.tips.insert(("lamp", 3), tip_by("bo", parents: [2])))
  shares = shares_along(db.tips_of("lamp"), 3, [], 10.01)
  expect shares.map(share => "{share.person_id} {share.amount}") == ["bo 5.01", "cy 5.00"]
}

// After the sample's two tips, Di adds four fresh ones.
fn six_tips() -> State {
  sample_after(db => {
    for number in 3..=6 { db.tips.insert(("lamp", number), tip_by("di")) }
  })
}

test "a seeker credits up to three different tips from off the winner's trail" {
  rule = "a seeker credits up to three different tips from off the winner's trail"
  expect broken_rule(six_tips(), "ann", db => credit(edit db, 6, [1, 2, 3])) is none
  expect broken_rule(six_tips(), "ann", db => credit(edit db, 6, [1, 2, 3, 4])) == rule
  expect broken_rule(six_tips(), "ann", db => credit(edit db, 6, [3, 3])) == rule
  expect broken_rule(six_tips(), "ann", db => credit(edit db, 2, [each(1, 2)])) == rule
}

test "a credited tip was there before the winner got its final words" {
  rule = "a credited tip was there before the winner got its final words"
  var tips = six_tips()
  expect broken_rule(tips, "ann", db => credit(edit db, 2, [3])) == rule

  reword(edit tips, 2)
  tips.tips.insert(("lamp", 7), tip_by("ed"))
  expect broken_rule(tips, "ann", db => credit(edit db, 2, [6])) is none
  expect broken_rule(tips, "ann", db => credit(edit db, 2, [6, 7])) == rule

  // An earlier release saved only the edit's date.
  change_cys_tip(edit tips, tip => { tip.tips_at_edit = none })
  expect broken_rule(tips, "ann", db => credit(edit db, 2, [6])) == rule
  change_cys_tip(edit tips, tip => { tip.edited_at = Moment.epoch() + 1ms })
  expect broken_rule(tips, "ann", db => credit(edit db, 2, [6])) is none
}

test "a find is final" {
  credited = sample_after(db => credit(edit db, 2, []))
  expect broken_rule(credited, "ann", db => credit(edit db, 2, [1])) == "a find is final"

  found = sample_after(settle_fairly)
  expect broken_rule(found, "ann", call_off) == "a find is final"
  expect broken_rule(found, "ann", give_all_to_cy) == "a find is final"
  expect broken_rule(found, "ann", db => edit_lamp(edit db, it => { it.reward = 11.00 }))
    == "a find is final"
}

// ## Payments

fn pay_bo(edit db: State, payment: Payment) { db.payments.put(("lamp", "bo"), payment) }

test "a seeker sends a share, and its payee receives it for good" {
  rule = "a seeker sends a share, and its payee receives it for good"
  var found = sample_after(settle_fairly)
  expect broken_rule(found, "ann", db => pay_bo(edit db, :sent)) is none
  expect broken_rule(found, "bo", db => pay_bo(edit db, :received)) is none
  expect broken_rule(found, "bo", db => pay_bo(edit db, :sent)) == rule
  expect broken_rule(found, "ann", db => pay_bo(edit db, :received)) == rule
  expect broken_rule(found, "cy", :admin, db => pay_bo(edit db, :owed)) == rule

  pay_bo(edit found, :received)
  expect broken_rule(found, "bo", db => pay_bo(edit db, :owed)) == rule
}

test "a payment is only recorded for someone who has a share" {
  rule = "a payment is only recorded for someone who has a share"
  expect broken_rule(sample(), "ann", db => pay_bo(edit db, :sent)) == rule
  found = sample_after(settle_fairly)
  expect broken_rule(found, "ann", db => db.payments.put(("lamp", "di"), :sent)) == rule
  expect broken_rule(found, "di", db => db.payments.put(("lamp", "di"), :received)) == rule
}

fn redirect_bos_pay(edit db: State) { db.pay_to.put("bo", Private("bo", "Send it to Cy")) }

test "only you can say how you're paid" {
  expect broken_rule(sample(), "bo", redirect_bos_pay) is none
  expect broken_rule(sample(), "cy", :admin, redirect_bos_pay) == "only you can say how you're paid"
}

// ## Staff

test "only staff hide a poster or a tip, or show it again" {
  rule = "only staff hide a poster or a tip, or show it again"
  expect broken_rule(sample(), "di", :staff, hide_lamp) is none
  expect broken_rule(sample(), "di", :staff, hide_bos_tip) is none
  expect broken_rule(sample(), "ann", hide_lamp) == rule
  expect broken_rule(sample(), "bo", hide_bos_tip) == rule
  expect broken_rule(sample_after(hide_lamp), "ann", db => db.posters.put("lamp", lamp_poster()))
    == rule
}

test "nobody hides or shows their own tips, or anything on their own posters" {
  rule = "nobody hides or shows their own tips, or anything on their own posters"
  expect broken_rule(sample(), "ann", :admin, hide_lamp) == rule
  expect broken_rule(sample(), each("ann", "bo"), :admin, hide_bos_tip) == rule
  hidden = sample_after(hide_bos_tip)
  expect broken_rule(hidden, "bo", :admin, db => db.tips.put(("lamp", 1), tip_by("bo"))) == rule
}

test "nobody both hides a tip and adds one on the same poster" {
  rule = "nobody both hides a tip and adds one on the same poster"
  expect broken_rule(sample(), "cy", :staff, db => {
    hide_bos_tip(edit db)
    db.tip_hiders.put(("lamp", "cy"), ())
  }) == rule

  expect broken_rule(sample(), "ed", :staff, hide_bos_tip) == rule  // It's recorded as Di's doing.

  hidden = sample_after(hide_bos_tip)
  expect broken_rule(hidden, "ed", :staff, db => db.tips.put(("lamp", 1), tip_by("bo"))) is none
  expect broken_rule(hidden, "cy", :staff, db => db.tips.put(("lamp", 1), tip_by("bo"))) == rule
  expect broken_rule(hidden, "di", db => db.tips.put(("lamp", 3), tip_by("di"))) == rule
  expect broken_rule(hidden, "di", :admin, db => db.tip_hiders.remove(("lamp", "di"))) == rule
}

// ## Closed posters, and tips that are out of play

const closed_rule =
  "a poster that's found, called off or hidden takes no tips, replies, edits or find"

fn reopen(edit db: State) {
  change_lamp(edit db, poster => { poster.status = :open })
}

test "a poster that's called off has to be reopened before anything else" {
  called_off = sample_after(call_off)
  expect broken_rule(called_off, "ann", reopen) is none
  expect broken_rule(called_off, "di", :staff, hide_lamp) is none
  expect broken_rule(called_off, "ann", settle_fairly) == closed_rule
  expect broken_rule(called_off, "ann", retitle) == closed_rule
  expect broken_rule(called_off, "ann", reply_to_bo) == closed_rule
  expect broken_rule(called_off, "di", db => db.tips.put(("lamp", 3), tip_by("di"))) == closed_rule
  expect broken_rule(called_off, "cy", db => reword(edit db, 2)) == closed_rule
}

test "a poster starts out open, and takes no tips, edits to them or replies once it's found" {
  closed = Poster { ..lamp_poster(), status: :called_off }
  expect broken_rule(sample(), "ann", db => db.posters.put("new", closed)) == closed_rule
  found = sample_after(settle_fairly)
  expect broken_rule(found, "di", db => db.tips.put(("lamp", 3), tip_by("di"))) == closed_rule
  expect broken_rule(found, "cy", db => reword(edit db, 2)) == closed_rule
  expect broken_rule(found, "ann", reply_to_bo) == closed_rule
}

test "a hidden poster can only be moderated" {
  var hidden = sample_after(hide_lamp)
  expect broken_rule(hidden, "di", :staff, hide_bos_tip) is none
  expect broken_rule(hidden, "di", :staff, db => db.posters.put("lamp", lamp_poster())) is none
  expect broken_rule(hidden, "di", :staff, db => db.tips.put(("lamp", 3), tip_by("di")))
    == closed_rule
  expect broken_rule(hidden, "cy", db => reword(edit db, 2)) == closed_rule
  expect broken_rule(hidden, "ann", reply_to_bo) == closed_rule
  expect broken_rule(hidden, "ann", retitle) == closed_rule
  expect broken_rule(hidden, "ann", settle_fairly) == closed_rule
  expect broken_rule(hidden, "ann", call_off) == closed_rule

  call_off(edit hidden)
  expect broken_rule(hidden, "ann", reopen) == closed_rule
}

test "a tip that's retracted or hidden isn't changed, built on, credited or marked" {
  rule = "a tip that's retracted or hidden isn't changed, built on, credited or marked"
  is_retracted = each(true, false)
  before = sample_after(db => change_cys_tip(edit db, tip => {
    if is_retracted { tip.lead = none } else { tip.is_hidden = true }
  }))

  expect broken_rule(before, "cy", db => reword(edit db, 2)) == rule
  expect broken_rule(before, "ann", db => change_cys_tip(edit db, tip => { tip.reply = Reply {} }))
    == rule
  expect broken_rule(before, "di", db => db.tips.put(("lamp", 3), tip_by("di", [2]))) == rule
  expect broken_rule(before, "di", db => db.tips.put(("lamp", 3), tip_by("di", [1, 2]))) == rule
  expect broken_rule(before, "ann", settle_fairly) == rule

  var with_third = copy before
  with_third.tips.insert(("lamp", 3), tip_by("di"))
  expect broken_rule(with_third, "ann", db => credit(edit db, 3, [2])) == rule
}

test "a hidden tip that's further up the winning trail still earns its share" {
  expect broken_rule(sample_after(hide_bos_tip), "ann", settle_fairly) is none
}

// ## Dates

const dates_rule = "a date says when something was posted, edited or found"

// Each change in these tests is made at the epoch, so this is never when it happened.
fn wrong_time() -> Moment { Moment.epoch() + 1h }

test "nobody changes a poster's dates, or edits it without its saying so" {
  expect broken_rule(sample(), "ann", db => {
    retitle(edit db)
    change_lamp(edit db, poster => { poster.edited_at = none })
  }) == dates_rule

  redated = Poster { ..lamp_poster(), posted_at: wrong_time() }
  for id in ["lamp", "new"] {
    expect broken_rule(sample(), "ann", db => db.posters.put(id, redated)) == dates_rule
  }

  shares: List<Share> = [Share { person_id: "bo", amount: 10.00 }]
  find = Find { tip: 1, shares, thanks: "", found_at: wrong_time() }
  misdated = Poster { ..lamp_poster(), status: :found(find) }
  expect broken_rule(sample(), "ann", db => db.posters.put("lamp", misdated)) == dates_rule
}

test "nobody changes a tip's date, or edits it without its saying so" {
  (edited, who) = (sample_after(db => reword(edit db, 2)), each("cy", "di"))
  expect broken_rule(edited, who, db => change_cys_tip(edit db, it => { it.edited_at = none }))
    == dates_rule
  expect broken_rule(edited, who, db => change_cys_tip(edit db, it => { it.tips_at_edit = 9 }))
    == dates_rule
  expect broken_rule(sample(), "cy", db => {
    reword(edit db, 2)
    change_cys_tip(edit db, it => { it.tips_at_edit = 9 })
  }) == dates_rule

  redated = Tip { ..tip_by("cy", [1]), posted_at: wrong_time() }
  expect broken_rule(sample(), who, db => db.tips.put(("lamp", 2), redated)) == dates_rule
  expect broken_rule(sample(), "cy", db => db.tips.put(("lamp", 3), redated)) == dates_rule
  unmarked = Tip { ..tip_by("cy", [1]), lead: Lead { text: "Reworded" } }
  expect broken_rule(sample(), "cy", db => db.tips.put(("lamp", 2), unmarked)) == dates_rule
}

// ## News

fn tell_ann(edit db: State, event: Event, is_read: Bool = false) {
  notice = Notice { event, actor_id: "bo", poster_id: "lamp", at: Moment.epoch(), is_read }
  db.notices.put(("ann", "1"), notice)
}

test "news names who acted, and only its reader marks it as read" {
  rule = "news names who acted, and only its reader marks it as read"
  expect broken_rule(sample(), "bo", db => tell_ann(edit db, :tipped(1))) is none
  expect broken_rule(sample(), "cy", db => tell_ann(edit db, :tipped(1))) == rule
  expect broken_rule(sample(), "bo", db => tell_ann(edit db, :tipped(1), is_read: true)) == rule

  told = sample_after(db => tell_ann(edit db, :tipped(1)))
  expect broken_rule(told, "ann", db => tell_ann(edit db, :tipped(1), is_read: true)) is none
  expect broken_rule(told, "bo", db => tell_ann(edit db, :tipped(1), is_read: true)) == rule
  expect broken_rule(told, "ann", db => tell_ann(edit db, :missed)) == rule
}
