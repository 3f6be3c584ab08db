import sim
import test_tabs { css }
import server/scenarios { TestClient, becomes_true, wait }
import ./account { joined, name_as_earlier_release }
import ./main { play, race }
import ./people { invited }
import ./posters { page_of, posted, set_reward }
import ./tips { add_tip, edit_tip, quote, retract_tip, shown_shares }

pub data Hunt {
  id: Text,
  ann: TestClient,
  bo: TestClient,
  cy: TestClient,
  di: TestClient,
  ed: TestClient,
}

// Ann offers $20, and gets these tips. Tip 6 is the one that works in most tests, and it pays Bo
// $6.68, and Cy and Di $6.66 each.
//
//     1 Cy ─┬─ 2 Bo ─── 5 Di ─── 6 Bo ─── 7 Ed
//           └─ 3 Ed
//     4 Ed
pub fn lamp_hunt() -> Hunt {
  ann = joined("ann")
  (id, bo, cy, di, ed) =
    (posted(ann, reward: 20.00), joined("bo"), joined("cy"), joined("di"), joined("ed"))
  add_tip(cy, id, "Try the market")
  add_tip(bo, id, "On Sundays", on: [1])
  add_tip(ed, id, "Or the other market", on: [1])
  add_tip(ed, id, "Ask a glazier")
  add_tip(di, id, "Near the gate", on: [2])
  add_tip(bo, id, "It's stall 4", on: [5])
  add_tip(ed, id, "Me too", on: [6])
  Hunt { id, ann, bo, cy, di, ed }
}

// Ann offers $10.03, and gets these tips.
//
//     1 Bo, fresh    3 Di, on 1     5 Ed, on 2, 3 and 4
//     2 Cy, on 1     4 Cy, fresh    6 Flo, on 1 and 3
pub fn joined_hunt() -> Hunt {
  ann = joined("ann")
  (id, bo, cy, di, ed) =
    (posted(ann, reward: 10.03), joined("bo"), joined("cy"), joined("di"), joined("ed"))
  add_tip(bo, id, "It's a Luxo")
  add_tip(cy, id, "The L-1", on: [1])
  add_tip(di, id, "From 1962", on: [1])
  add_tip(cy, id, "Try Harlow's")
  add_tip(ed, id, "Harlow's has one", on: [2, 3, 4])
  add_tip(joined("flo"), id, "Or 1963", on: [1, 3])
  Hunt { id, ann, bo, cy, di, ed }
}

fn marking(member: TestClient, id: Str, number: Int) -> calls.ExportCall<()> {
  choice = Choice { tip: quote(member, id, number), reward: page_of(member, id).details.reward }
  Server.finds.mark(id, Seen.of(choice), "")
}

pub fn mark_tip(member: TestClient, id: Str, number: Int) {
  member.send(marking(member, id, number))
}

pub fn shares_of(member: TestClient, id: Str) -> List<Text> {
  find = page_of(member, id).find else return []
  find.shares.map(share => "{share.name} {share.amount}")
}

test "the reward goes to the different people on the trail, and to nobody else" with scenarios {
  play(() => {
    Hunt { id, ann, ed, .. } = lamp_hunt()
    mark_tip(ann, id, 6)
    expect shares_of(ed, id) == ["cy 6.66", "bo 6.68", "di 6.66"]
  })
}

test "trails that join pay each person once, however many ways lead to them" with scenarios {
  play(() => {
    Hunt { id, ann, .. } = joined_hunt()
    mark_tip(ann, id, 5)
    expect shares_of(ann, id) == ["bo 2.50", "cy 2.50", "di 2.50", "ed 2.53"]
  })
}

test "only the seeker marks a tip, and not one that's retracted" with scenarios {
  play(() => {
    Hunt { id, ann, bo, ed, .. } = lamp_hunt()
    expect mark_tip(bo, id, 6) fails e and e.kind is :forbidden
    retract_tip(ed, id, 7)
    expect mark_tip(ann, id, 7) fails e and e.message == "That tip has been retracted."
    expect shares_of(ann, id).is_empty()
  })
}

test "a tip isn't marked if it or the reward has changed since the seeker looked" with scenarios {
  play(() => {
    Hunt { id, ann, ed, .. } = lamp_hunt()
    late = marking(ann, id, 4)
    if each(true, false) { edit_tip(ed, id, 4) } else { set_reward(ann, id, 30.00) }
    expect ann.send(late) fails e and e.code == "changed_elsewhere"
  })
}

test "nothing about a poster changes once it's found" with scenarios {
  play(() => {
    Hunt { id, ann, ed, .. } = lamp_hunt()
    mark_tip(ann, id, 4)
    closed = "This has been found, so the poster is closed."
    expect mark_tip(ann, id, 6) fails e and e.message == closed
    expect set_reward(ann, id, 30.00) fails e and e.message == closed
    expect ann.send(Server.posters.call_off(id)) fails e and e.message == closed
    expect ann.send(Server.posters.reopen(id)) fails e and e.message == closed
    expect add_tip(ed, id) fails e and e.message == closed
    expect edit_tip(ed, id, 4) fails e and e.message == closed
    expect retract_tip(ed, id, 4) fails e and e.message == closed
    expect shares_of(ann, id) == ["ed 20.00"]
  })
}

test "of two tips that are marked at once, just one wins" (seed: sim.Seed) with scenarios {
  play(() => {
    Hunt { id, ann, .. } = lamp_hunt()
    accepted = race(seed, [4, 6].map(number => ann.new_call(marking(ann, id, number))))
    expect accepted[0] != accepted[1]
    shares = shares_of(ann, id)
    if accepted[0] {
      expect shares == ["ed 20.00"]
    } else {
      expect shares == ["cy 6.66", "bo 6.68", "di 6.66"]
    }
  })
}

test "a find is saved whole, even if the server crashes or its disk fails" with scenarios {
  set_time_limit(2m)
  play(() => {
    Hunt { id, ann, .. } = lamp_hunt()
    (same_call, call) = (ann.with_header("idempotency-key", "k1"), marking(ann, id, 6))
    _ = simulate(() => same_call.post_call(call))
    same_call.send(call)
    expect shares_of(ann, id) == ["cy 6.66", "bo 6.68", "di 6.66"]
  })
}

// ## Through the page

test "a seeker sees the trail and the shares, both before and after marking a tip"
    with scenarios, test_tabs {
  play(() => {
    Hunt { id, ann, ed, .. } = lamp_hunt()
    (seeker, onlooker) = (ann.open_tab("/posters/{id}"), ed.open_tab("/posters/{id}"))
    expect not onlooker.is_visible("Tip 6 worked")
    seeker.click("Tip 6 worked")
    expect seeker.is_visible("You'll owe $20.00")
    expect_trail_to_tip_6(seeker, "dialog")

    seeker.type("A word of thanks (optional)", "It fits!")
    seeker.click("Yes, I found it")
    expect seeker.is_visible("What you owe") and seeker.count(css(".tip button, dialog")) == 0
    expect_trail_to_tip_6(seeker, "#winning-trail")

    expect becomes_true(3s, () => onlooker.is_visible("What ann owes"))
    expect onlooker.is_visible("“It fits!” — ann") and onlooker.count(css(".tip button")) == 0
    expect_trail_to_tip_6(onlooker, "#winning-trail")
  })
}

fn expect_trail_to_tip_6(tab: test_tabs.BrowserTab, inside: Str) {
  expect tab.texts(css("{inside} .trail p")) == [
    "cy started the trail", "Try the market",
    "bo built on that", "On Sundays",
    "di built on that", "Near the gate",
    "bo tracked it down", "It's stall 4",
  ]
  expect tab.texts(css("{inside} .shares :is(.name, strong, small)"))
    == ["cy", "$6.66", "bo", "$6.68", "with the leftover 2¢", "di", "$6.66"]
}

test "a trail that joins says what each tip built on, and strings only those together"
    with scenarios, test_tabs {
  play(() => {
    Hunt { id, ann, ed, .. } = joined_hunt()
    mark_tip(ann, id, 5)
    tab = ed.open_tab("/posters/{id}")
    expect tab.texts(css(".trail .pin")) == ["1", "2", "3", "4", "5"]
    expect tab.texts(css(".trail p:first-child")) == [
      "bo gave a fresh tip",
      "cy built on that",
      "di built on tip 1",
      "cy gave a fresh tip",
      "ed tracked it down, building on tips 2, 3 and 4",
    ]
    expect tab.texts(css(".trail .leads-on .pin")) == ["1", "4"]
  })
}

test "a seeker is stopped once if the tip is edited while they decide" with scenarios, test_tabs {
  play(() => {
    Hunt { id, ann, ed, .. } = lamp_hunt()
    tab = ann.open_tab("/posters/{id}")
    tab.click("Tip 4 worked")
    edit_tip(ed, id, 4)
    wait(3s)
    tab.click("Yes, I found it")
    expect tab.has_text(css("body"), "has changed since") and shares_of(ann, id).is_empty()
    tab.click("Yes, I found it")
    expect shares_of(ann, id) == ["ed 20.00"]
  })
}

test "the map lights the trail that's picked, and says what it would pay"
    with scenarios, test_tabs {
  play(() => {
    Hunt { id, ann, ed, .. } = lamp_hunt()
    tab = ed.open_tab("/posters/{id}")
    (lit, shares) =
      (css(".corkboard .pin.on-trail"), css("#trail-map .shares :is(.name, strong, small)"))
    expect tab.texts(lit) == ["1", "2", "5", "6", "7"]
      and tab.count(css(".corkboard > svg path")) == 7
    expect tab.texts(shares) == ["cy", "$5.00", "bo", "$5.00", "di", "$5.00", "ed", "$5.00"]

    tab.click("Trail to tip 3, by ed")
    expect tab.texts(lit) == ["1", "3"] and tab.texts(shares) == ["cy", "$10.00", "ed", "$10.00"]

    // Tip 1 is in the first column and row, and tip 3 in the second of each.
    expect tab.count(css("path.on-trail")) == 2
    expect tab.attribute(css("path.on-trail:last-of-type"), "d")
      == "M 126 30 L 174 30 L 174 92 L 222 92"

    mark_tip(ann, id, 4)
    expect becomes_true(3s, () => tab.texts(lit) == ["4"]) and tab.texts(shares).is_empty()
  })
}

fn strings(tab: test_tabs.BrowserTab, kind: Str) -> List<Text> {
  pairs = List.filled_by(8 * 8, i => Text("{i / 8}-{i % 8}"))
  pairs.filter(pair => tab.count(css("path{kind}[data-tips='{pair}']")) == 1)
}

test "a picked pin lights every string of its trail, and no other" with scenarios, test_tabs {
  play(() => {
    Hunt { id, ed, .. } = joined_hunt()
    tab = ed.open_tab("/posters/{id}")
    tab.press_in("Trail to tip 5, by ed", "enter")
    expect tab.texts(css(".corkboard .pin")).sorted() == ["1", "2", "3", "4", "5", "6"]
    expect tab.texts(css(".corkboard .pin.on-trail")).sorted() == ["1", "2", "3", "4", "5"]
    expect strings(tab, ".on-trail") == ["0-1", "0-4", "1-2", "1-3", "2-5", "3-5", "4-5"]
    expect strings(tab, ":not(.on-trail)") == ["1-6", "3-6"]
    expect shown_shares(tab, "#trail-map")
      == ["bo", "$2.50", "cy", "$2.50", "di", "$2.50", "ed", "$2.53"]
  })
}

test "the map doesn't offer a trail that ends in a retracted tip" with scenarios, test_tabs {
  play(() => {
    Hunt { id, ed, .. } = lamp_hunt()
    retract_tip(ed, id, 7)
    tab = ed.open_tab("/posters/{id}")
    expect tab.is_visible("If tip 6 is the one that works")
      and tab.is_disabled("Trail to tip 7, by ed")
  })
}

test "two people who have the same name get a share each" with scenarios, test_tabs {
  play(() => {
    (ann, bo, (other, other_id)) = (joined("ann"), joined("bo"), invited("other"))
    name_as_earlier_release(other_id, "bo")

    id = posted(ann, reward: 10.01)
    add_tip(bo, id)
    add_tip(other, id, on: [1])
    tab = ann.open_tab("/posters/{id}")
    expect tab.texts(css(".shares strong")) == ["$5.00", "$5.01"]
    mark_tip(ann, id, 2)
    expect shares_of(ann, id) == ["bo 5.00", "bo 5.01"]
  })
}
