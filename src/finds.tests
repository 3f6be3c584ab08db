import calls { Edit }
import sim
import test_tabs { css }
import server/backend
import server/saved_state
import server/scenarios { TestClient, becomes_true, wait }
import server/store
import ../share/details { Details }
import ../share/lead { Lead }
import ./account { joined, signed_in }
import ./hunts { Hunt, hunt_with_hidden_start, hunt_with_loose_leads, joined_hunt, lamp_hunt }
import ./ledger { debt_to, say }
import ./main { play, race }
import ./moderation { hide_tip }
import ./names { name_as_earlier_release }
import ./news { headlines }
import ./people { invited }
import ./posters { page_of, posted, set_reward }
import ./records
import ./state { Tip }
import ./tip_picker { choose_tip, offered_tips }
import ./tips { add_tip, edit_tip, quote, retract_tip, revisions, shown_shares }

pub fn marking(
  member: TestClient,
  id: Str,
  number: Int,
  credits: [Int] = [],
) -> calls.ExportCall<()> {
  choice = Choice { tip: quote(member, id, number), reward: page_of(member, id).details.reward }
  Server.finds.mark(id, Seen.of(choice), revisions(member, id, credits), "")
}

pub fn mark_tip(member: TestClient, id: Str, number: Int, credits: [Int] = []) {
  member.send(marking(member, id, number, credits))
}

pub fn shares_of(member: TestClient, id: Str) -> List<Text> {
  find = page_of(member, id).find else return []
  find.shares.map(share => "{share.name} {share.amount}")
}

test "the reward goes to the different people on the trail, and to nobody else" with scenarios {
  play(() => {
    Hunt { id, ann, ed, .. } = lamp_hunt()
    mark_tip(ann, id, 6)
    expect shares_of(ed, id) == ["cy 6.66", "bo 6.68", "di 6.66"]
  })
}

test "trails that join pay each person once, however many ways lead to them" with scenarios {
  play(() => {
    Hunt { id, ann, .. } = joined_hunt()
    mark_tip(ann, id, 5)
    expect shares_of(ann, id) == ["bo 2.50", "cy 2.50", "di 2.50", "ed 2.53"]
  })
}

test "only the seeker marks a tip, and not one that's retracted" with scenarios {
  play(() => {
    Hunt { id, ann, bo, ed, .. } = lamp_hunt()
    expect mark_tip(bo, id, 6) fails e and e.kind is :forbidden
    retract_tip(ed, id, 7)
    expect mark_tip(ann, id, 7) fails e and e.message == "That tip has been retracted."
    expect shares_of(ann, id).is_empty()
  })
}

test "a tip isn't marked if it or the reward has changed since the seeker looked" with scenarios {
  play(() => {
    Hunt { id, ann, ed, .. } = lamp_hunt()
    late = marking(ann, id, 4)
    if each(true, false) { edit_tip(ed, id, 4) } else { set_reward(ann, id, 30.00) }
    expect ann.send(late) fails e and e.code == "changed_elsewhere"
  })
}

test "an edit that was undone doesn't stop a tip from being retracted or marked" with scenarios {
  play(() => {
    (ann, bo, cy) = (joined("ann"), joined("bo"), joined("cy"))
    id = posted(ann, reward: 10.00)
    for tipster in [copy bo, copy cy] { add_tip(tipster, id, "Harlow's") }
    (anns, bos) = (marking(ann, id, 2), Server.tips.retract(id, Seen.of(quote(bo, id, 1))))
    for text in ["Crook's", "Harlow's"] {
      edit_tip(bo, id, 1, text)
      edit_tip(cy, id, 2, text)
    }

    bo.send(bos)
    ann.send(anns)
    expect page_of(ann, id).tips[0].standing is :retracted and shares_of(ann, id) == ["cy 10.00"]
  })
}

test "nothing about a poster changes once it's found" with scenarios {
  play(() => {
    Hunt { id, ann, ed, .. } = lamp_hunt()
    mark_tip(ann, id, 4)
    closed = "This has been found, so the poster is closed."
    expect mark_tip(ann, id, 6) fails e and e.message == closed
    expect set_reward(ann, id, 30.00) fails e and e.message == closed
    expect ann.send(Server.posters.call_off(id)) fails e and e.message == closed
    expect ann.send(Server.posters.reopen(id)) fails e and e.message == closed
    expect add_tip(ed, id) fails e and e.message == closed
    expect edit_tip(ed, id, 4) fails e and e.message == closed
    expect retract_tip(ed, id, 4) fails e and e.message == closed
    expect shares_of(ann, id) == ["ed 20.00"]
  })
}

test "of two tips that are marked at once, just one wins" (seed: sim.Seed) with scenarios {
  play(() => {
    Hunt { id, ann, .. } = lamp_hunt()
    accepted = race(seed, [4, 6].map(number => ann.new_call(marking(ann, id, number))))
    expect accepted[0] != accepted[1]
    shares = shares_of(ann, id)
    if accepted[0] {
      expect shares == ["ed 20.00"]
    } else {
      expect shares == ["cy 6.66", "bo 6.68", "di 6.66"]
    }
  })
}

test "a find is saved whole, even if the server crashes or its disk fails" with scenarios {
  set_time_limit(2m)
  play(() => {
    Hunt { id, ann, .. } = lamp_hunt()
    (same_call, call) = (ann.with_header("idempotency-key", "k1"), marking(ann, id, 6))
    _ = simulate(() => same_call.post_call(call))
    same_call.send(call)
    expect shares_of(ann, id) == ["cy 6.66", "bo 6.68", "di 6.66"]
  })
}

// ## Credits

test "a credit is refused if it's hidden, on the trail, too late or not there" with scenarios {
  play(() => {
    Hunt { id, ann, .. } = hunt_with_hidden_start()
    refusals: List<(Int, Text)> = [
      (1, "Tip 1 can't be chosen. Staff have hidden that tip."),
      (3, "Tip 3 is already on the trail."),
      (4, "Tip 4 is already on the trail."),
      (5, "Tip 5 came after tip 4 got its final words, so it can't be credited."),
      (6, "Tip 6 can't be chosen. There's no such tip."),
    ]

    for (credit, why) in refusals {
      expect mark_tip(ann, id, 4, [credit]) fails e and e.message == why
      expect mark_tip(ann, id, 4, [2, credit]) fails e and e.message == why
    }

    mark_tip(ann, id, 4, [2])
    expect shares_of(ann, id) == ["bo 5.00", "cy 5.00", "di 5.00", "ed 5.00"]
  })
}

test "a seeker credits up to three different tips, and one may lie behind another" with scenarios {
  play(() => {
    Hunt { id, ann, .. } = hunt_with_loose_leads()
    why = "You can credit up to 3 different tips."
    expect mark_tip(ann, id, 5, [1, 2, 3, 4]) fails e and e.message == why
    expect mark_tip(ann, id, 5, [3, 3]) fails e and e.message == why
    mark_tip(ann, id, 5, [2, 1])
    expect shares_of(ann, id) == ["bo 3.33", "cy 3.33", "ed 3.34"]
  })
}

type Mishap = edited | edited_back | retracted | hidden

test "a mark settles nothing if a credited tip has changed since it was picked" with scenarios {
  play(() => {
    Hunt { id, ann, di, .. } = hunt_with_loose_leads()
    late = marking(ann, id, 5, [2, 3, 4])
    match Mishap.all[each(0..4)] {
      :edited => edit_tip(di, id, 3)
      :edited_back => for text in ["Crook's", "A lead"] { edit_tip(di, id, 3, text) }
      :retracted => retract_tip(di, id, 3)
      :hidden => hide_tip(signed_in("admin"), id, 3)
    }

    expect ann.send(late) fails e and e.message.lower_ascii().contains("tip 3")
    expect page_of(ann, id).stage is :open and di.send(Server.news.list()).is_empty()
  })
}

test "of a credit and an edit of that tip, just one is saved" (seed: sim.Seed) with scenarios {
  play(() => {
    Hunt { id, ann, di, .. } = hunt_with_loose_leads()
    editing = Server.tips.update(id, 3, Edit.of(Lead { text: "A lead" }, Lead { text: "New" }))
    accepted = race(seed, [di.new_call(editing), ann.new_call(marking(ann, id, 5, [3]))])
    expect accepted[0] != accepted[1]
    expect accepted == [quote(ann, id, 3).lead?.text == "New", shares_of(ann, id).size == 2]
  })
}

// Tip 1 is edited, or saved unchanged, among new tips. Each move has a time of its own, so the
// clock may stand still or go back.
type Move = add | edit_first | save_first
type Minute = Int where 0 <= it <= 2
type Moves = List<(Move, Minute)> where it.size <= 10

test "just the tips from before the winner's last edit can be credited, whatever the clock does" (
  moves: Moves,
) {
  (ann, bo) = (backend.fake_user("ann"), backend.fake_user("bo"))
  details = Details { title: "Lamp shade", reward: 10.00 }
  var db = State {}, first = Lead { text: "No idea yet" }, early = List<Int>(), all = List<Int>()
  db.posters.insert("lamp", Poster { seeker_id: "ann", details, posted_at: Moment.epoch() })
  db.tips.insert(("lamp", 1), Tip {
    author_id: "bo",
    parents: [],
    lead: first,
    posted_at: Moment.epoch(),
  })

  for i, (move, minute) in moves {
    var tx = saved_state.fake_tx("bo", Moment.epoch() + 1m * minute)
    db.notices = store.Table()  // Two fake changes at the same time would give theirs one id.
    match move {
      :add => all.push(tips.add(bo, edit db, edit tx, "lamp", 10.00, [], Lead { text: "A lead" }))
      :save_first => _ = tips.update(bo, edit db, edit tx, "lamp", 1, Edit.of(first, first))
      :edit_first => {
        change = Edit.of(first, Lead { text: "Edit {i}" })
        first = tips.update(bo, edit db, edit tx, "lamp", 1, change)
        early = all
      }
    }
  }

  for number in all {
    if early.has(number) {
      check_credits(db, ann, "lamp", 1, [number])
    } else {
      expect check_credits(db, ann, "lamp", 1, [number]) fails _
    }
  }
}

// ## Through the page

test "a seeker sees the trail and the shares, both before and after marking a tip"
    with scenarios, test_tabs {
  play(() => {
    Hunt { id, ann, ed, .. } = lamp_hunt()
    (seeker, onlooker) = (ann.open_tab("/posters/{id}"), ed.open_tab("/posters/{id}"))
    expect not onlooker.is_visible("Tip 6 worked")
    seeker.click("Tip 6 worked")
    expect seeker.is_visible("You'll owe $20.00")
    expect_trail_to_tip_6(seeker, "dialog")

    seeker.type("A word of thanks (optional)", "It fits!")
    seeker.click("Yes, I found it")
    expect seeker.is_visible("What you owe") and seeker.count(css(".tip button, dialog")) == 0
    expect_trail_to_tip_6(seeker, "#winning-trail")

    expect becomes_true(3s, () => onlooker.is_visible("What ann owes"))
    expect onlooker.is_visible("“It fits!” — ann") and onlooker.count(css(".tip button")) == 0
    expect_trail_to_tip_6(onlooker, "#winning-trail")
  })
}

fn expect_trail_to_tip_6(tab: test_tabs.BrowserTab, inside: Str) {
  expect tab.texts(css("{inside} .trail p")) == [
    "cy started the trail", "Try the market",
    "bo built on that", "On Sundays",
    "di built on that", "Near the gate",
    "bo tracked it down", "It's stall 4",
  ]
  expect tab.texts(css("{inside} .shares :is(.name, strong, small)"))
    == ["cy", "$6.66", "bo", "$6.68", "with the leftover 2¢", "di", "$6.66"]
}

test "a trail that joins says what each tip built on, and strings only those together"
    with scenarios, test_tabs {
  play(() => {
    Hunt { id, ann, ed, .. } = joined_hunt()
    mark_tip(ann, id, 5)
    tab = ed.open_tab("/posters/{id}")
    expect tab.texts(css(".trail .pin")) == ["1", "2", "3", "4", "5"]
    expect tab.texts(css(".trail p:first-child")) == [
      "bo gave a fresh tip",
      "cy built on that",
      "di built on tip 1",
      "cy gave a fresh tip",
      "ed tracked it down, building on tips 2, 3 and 4",
    ]
    expect tab.texts(css(".trail .leads-on .pin")) == ["1", "4"]
  })
}

test "a seeker is stopped once if the tip is edited while they decide" with scenarios, test_tabs {
  play(() => {
    Hunt { id, ann, ed, .. } = lamp_hunt()
    tab = ann.open_tab("/posters/{id}")
    tab.click("Tip 4 worked")
    edit_tip(ed, id, 4)
    wait(3s)
    tab.click("Yes, I found it")
    expect tab.has_text(css("body"), "has changed since") and shares_of(ann, id).is_empty()
    tab.click("Yes, I found it")
    expect shares_of(ann, id) == ["ed 20.00"]
  })
}

const credit_picker = "Credit other leads (optional)"

test "a seeker credits a lead, and its whole trail is paid like any other"
    with scenarios, test_tabs {
  play(() => {
    Hunt { id, ann, bo, .. } = hunt_with_hidden_start()
    tab = ann.open_tab("/posters/{id}")
    tab.click("Tip 4 worked")
    expect shown_shares(tab, "dialog") == ["di", "$10.00", "ed", "$10.00"]
    expect offered_tips(tab, credit_picker) == ["Tip 2, by cy"]

    choose_tip(tab, credit_picker, 9)  // There's no such tip, and Enter doesn't confirm.
    tab.press("escape")                // This closes only the picker's list.
    choose_tip(tab, credit_picker, 2)
    expect tab.texts(css("dialog .trail .pin")) == ["1", "2", "3", "4"]
    expect shown_shares(tab, "dialog")
      == ["bo", "$5.00", "cy", "$5.00", "di", "$5.00", "ed", "$5.00"]
    tab.press_in("Yes, I found it", "enter")

    flo = signed_in("flo").open_tab("/posters/{id}")
    expect flo.texts(css(".trail :is(.pin, .credited)"))
      == ["1", "2", "Credited by the seeker", "3", "4"]
    expect flo.count(css(".tip .credited")) == 1 and flo.is_visible(css("#tip-2 .credited"))
    expect not flo.received_text().contains("Spam") and not flo.screen().contains("Spam")

    expect headlines(bo)[0] == "ann found it, and owes you $5.00"
    say(bo, debt_to(bo), :received)
    expect (page_of(bo, id).record.paid, page_of(bo, id).record.shares) == (1, 4)
    finder = bo.send(Server.records.top_finders()).first_where(it => it.name == "bo")
    expect finder?.trails == 1 and finder?.earned == 5.00
  })
}

test "a winner that was edited can share with a later tip, and is still listed last"
    with scenarios, test_tabs {
  play(() => {
    (ann, bo, cy, di) = (joined("ann"), joined("bo"), joined("cy"), joined("di"))
    id = posted(ann, reward: 10.01)
    add_tip(bo, id, "No idea yet")
    wait(1m)
    add_tip(cy, id, "Harlow's")
    wait(1m)
    edit_tip(bo, id, 1, "Harlow's, $30")
    wait(1m)
    add_tip(di, id)
    wait(1m)
    edit_tip(bo, id, 1, "Harlow's, $30")
    expect mark_tip(ann, id, 1, [3]) fails e and e.message.contains("came after tip 1")

    tab = ann.open_tab("/posters/{id}")
    tab.click("Tip 1 worked")
    expect offered_tips(tab, credit_picker) == ["Tip 2, by cy"]
    choose_tip(tab, credit_picker, 2)
    tab.press_in("Yes, I found it", "enter")
    expect shown_shares(tab, "#winning-trail") == ["cy", "$5.00", "bo", "$5.01"]
    expect tab.texts(css(".trail .pin")) == ["2", "1"] and tab.count(css(".leads-on")) == 0
    expect tab.texts(css(".trail p:first-child"))
      == ["cy gave a fresh tip", "bo tracked it down with a fresh tip"]
  })
}

test "a seeker is stopped once if a credited tip is edited, and keeps their picks"
    with scenarios, test_tabs {
  play(() => {
    Hunt { id, ann, di, .. } = hunt_with_loose_leads()
    tab = ann.open_tab("/posters/{id}")
    tab.click("Tip 5 worked")
    for number in [2, 3, 4] { choose_tip(tab, credit_picker, number) }
    expect offered_tips(tab, credit_picker).is_empty()
    tab.press_in(credit_picker, "escape")
    edit_tip(di, id, 3, "New words")
    wait(each(0s, 3s))  // The page may or may not have heard of the edit.

    tab.click("Yes, I found it")
    expect tab.is_visible("The tip 3 that you chose has just been edited. Read it again first.")
    expect tab.has_text(css("dialog .trail"), "New words")
    expect page_of(ann, id).stage is :open and headlines(di).is_empty()
    expect ann.send(Server.ledger.mine()).to_pay.is_empty()

    tab.click("Yes, I found it")
    expect shares_of(ann, id) == ["bo 2.50", "cy 2.50", "di 2.50", "ed 2.50"]
  })
}

test "a credit that's retracted stops the mark until the seeker takes it off"
    with scenarios, test_tabs {
  play(() => {
    Hunt { id, ann, di, .. } = hunt_with_loose_leads()
    tab = ann.open_tab("/posters/{id}")
    tab.click("Tip 5 worked")
    choose_tip(tab, credit_picker, 3)
    retract_tip(di, id, 3)
    wait(3s)
    tab.press_in("Yes, I found it", "enter")
    expect tab.is_visible("Tip 3 can't be chosen. That tip has been retracted.")
    tab.click("Remove: Tip 3, by di")
    expect shown_shares(tab, "dialog") == ["ed", "$10.00"]
    tab.press_in("Yes, I found it", "enter")
    expect shares_of(ann, id) == ["ed 10.00"]
  })
}

test "two people who have the same name get a share each" with scenarios, test_tabs {
  play(() => {
    (ann, bo, (other, other_id)) = (joined("ann"), joined("bo"), invited("other"))
    name_as_earlier_release(other_id, "bo")

    id = posted(ann, reward: 10.01)
    add_tip(bo, id)
    add_tip(other, id, on: [1])
    tab = ann.open_tab("/posters/{id}")
    expect tab.texts(css(".shares strong")) == ["$5.00", "$5.01"]
    mark_tip(ann, id, 2)
    expect shares_of(ann, id) == ["bo 5.00", "bo 5.01"]
  })
}
