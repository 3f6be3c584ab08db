import test_tabs { BrowserTab, css }
import server/scenarios { TestClient, becomes_true, kill, start, wait }
import ./account { joined, signed_in }
import ./finds { mark_tip }
import ./hunts { Hunt, lamp_hunt }
import ./main { play }
import ./posters { posted }
import ./tips { add_tip }

// The newest share that this member has earned.
pub fn debt_to(payee: TestClient) -> Debt {
  copy payee.send(Server.ledger.mine()).to_collect[0].debt
}

pub fn say(member: TestClient, debt: Debt, payment: Payment) {
  member.send(Server.ledger.record(Seen.of(debt), payment))
}

test "only the seeker says that a share was sent, and only its payee that it arrived"
    with scenarios {
  play(() => {
    Hunt { id, ann, bo, cy, .. } = lamp_hunt()
    mark_tip(ann, id, 6)
    debt = debt_to(bo)
    expect say(ann, debt, :received) fails e and e.kind is :forbidden
    expect say(bo, debt, :sent) fails e and e.kind is :forbidden
    for outsider in [cy, signed_in("admin")] {
      for payment in Payment.all {
        expect say(outsider, debt, payment) fails e and e.kind is :forbidden
      }
    }

    expect say(ann, Debt { ..debt, payee_id: "nobody" }, :sent) fails e and e.kind is :not_found
  })
}

test "a share that has arrived stays settled, even if the seeker's screen is behind"
    with scenarios {
  play(() => {
    Hunt { id, ann, bo, .. } = lamp_hunt()
    mark_tip(ann, id, 6)
    as_it_was = debt_to(bo)
    say(bo, as_it_was, :received)
    kill()
    start([])
    expect say(ann, as_it_was, :sent) fails e
      and e.message == "That share has already been received."
    expect debt_to(bo).payment is :received
  })
}

// ## Through the page

fn rows(tab: BrowserTab, section: Str) -> List<Text> {
  tab.texts(css("{section} td :is(strong, a, .badge)"))
}

fn totals(tab: BrowserTab) -> List<Text> { tab.texts(css(".stats dd")) }

test "each side sees its shares and totals, from owed to received" with scenarios, test_tabs {
  play(() => {
    Hunt { id, ann, bo, .. } = lamp_hunt()
    mark_tip(ann, id, 6)
    teapot = posted(bo, "Teapot", 3.00)
    add_tip(ann, teapot)
    mark_tip(bo, teapot, 1)

    seeker = ann.open_tab("/posters/{id}")
    seeker.click("Settle up")
    expect totals(seeker) == ["$20.00", "$3.00", "$0.00"]
    expect rows(seeker, "#to-collect") == ["bo", "Teapot", "$3.00", "Owed"]
    seeker.click("I've sent it: bo, Lamp shade")
    expect totals(seeker) == ["$13.32", "$3.00", "$0.00"]
    expect rows(seeker, "#to-pay") == [
      "cy", "Lamp shade", "$6.66", "Owed",
      "di", "Lamp shade", "$6.66", "Owed",
      "bo", "Lamp shade", "$6.68", "Sent",
    ]

    payee = bo.open_tab("/rewards")
    expect totals(payee) == ["$3.00", "$6.68", "$0.00"]
    payee.click("Not arrived: ann, Lamp shade")
    wait(3s)
    expect totals(seeker)[0] == "$20.00"

    payee.click("I got it: ann, Lamp shade")
    payee.click("Yes, I got it")
    expect totals(payee) == ["$3.00", "$0.00", "$6.68"]
    expect rows(payee, "#to-collect") == ["ann", "Lamp shade", "$6.68", "Received"]
    payee.click("Lamp shade")
    expect payee.texts(css(".shares .badge")) == ["Owed", "Received", "Owed"]
  })
}

test "a payee is asked how to pay them just while a share is owed and they haven't said"
    with scenarios, test_tabs {
  play(() => {
    (ann, bo, offer) = (joined("ann"), joined("bo"), "Say how to pay you")
    id = posted(ann, reward: 10.00)
    add_tip(bo, id)
    mark_tip(ann, id, 1)
    (seeker, payee) = (ann.open_tab("/rewards"), bo.open_tab("/rewards"))
    expect payee.is_visible(offer)

    seeker.click("I've sent it: bo, Lamp shade")
    expect totals(seeker)[0] == "$0.00" and becomes_true(3s, () => not payee.is_visible(offer))
    seeker.click("Undo: bo, Lamp shade")
    expect totals(seeker)[0] == "$10.00" and becomes_true(3s, () => payee.is_visible(offer))

    payee.click(offer)
    expect payee.is_focused("How should people pay you?")
    payee.type("How should people pay you?", "Cash")
    expect payee.is_visible(offer)
    payee.click("Save")
    expect not payee.is_visible(offer)

    payee.visit("/news")
    expect payee.texts(css(".news a"))[0] == "ann says that a share is still owed"
    payee.click(css(".news li:first-child a"))
    expect payee.address() == "/rewards"
  })
}

test "a newcomer owes nothing and is owed nothing" with scenarios, test_tabs {
  play(() => {
    expect totals(joined("ann").open_tab("/rewards")) == ["$0.00", "$0.00", "$0.00"]
  })
}

test "a poster is paid in full only once every share has arrived" with scenarios, test_tabs {
  play(() => {
    Hunt { id, ann, bo, cy, di, .. } = lamp_hunt()
    mark_tip(ann, id, 6)
    tab = ann.open_tab("/posters/{id}")
    for payee in [bo, cy, di] {
      expect tab.is_visible("What you owe")
      say(payee, debt_to(payee), :received)
      wait(3s)
    }

    expect tab.is_visible("Paid in full") and not tab.is_visible("Settle up")
  })
}
