import tasks
import server/scenarios { TestClient }
import ../share/details { Details }
import ../share/lead { TipText }
import ./account { joined }
import ./main { play }
import ./posters { page_of, posted, set_reward }

pub fn quote(member: TestClient, id: Str, number: Int) -> Quote {
  Quote { number, lead: page_of(member, id).tips[number - 1].lead }
}

// Adds a tip from a screen that's up to date.
pub fn add_tip(member: TestClient, id: Str, text: TipText = "A lead", on: Int? = none) {
  building_on = Seen.of(on.map(number => quote(member, id, number)))
  _ = member.send(Server.tips.add(id, page_of(member, id).details.reward, building_on, Lead {
    text,
  }))
}

pub fn edit_tip(member: TestClient, id: Str, number: Int, text: TipText = "Reworded") {
  seen = quote(member, id, number).lead else Lead { text: "Gone" }
  _ = member.send(Server.tips.update(id, number, Edit.of(seen, Lead { text })))
}

pub fn retract_tip(member: TestClient, id: Str, number: Int) {
  member.send(Server.tips.retract(id, Seen.of(quote(member, id, number))))
}

test "a tip can be edited until someone builds on it, even its own author" with scenarios {
  play(() => {
    (id, bo, cy) = (posted(joined("ann")), joined("bo"), joined("cy"))
    add_tip(bo, id)
    edit_tip(bo, id, 1, "Try the market")
    add_tip(if each(true, false) { bo } else { cy }, id, on: 1)

    refusal = "Someone has built on this tip, so it can't be changed."
    expect edit_tip(bo, id, 1) fails e and e.message == refusal
    expect retract_tip(bo, id, 1) fails e and e.message == refusal
    expect quote(cy, id, 1).lead?.text == "Try the market"
  })
}

test "nobody else can edit or retract a tip, and a seeker can't add one" with scenarios {
  play(() => {
    ann = joined("ann")
    id = posted(ann)
    add_tip(joined("bo"), id)
    for other in [copy ann, joined("cy")] {
      expect edit_tip(other, id, 1) fails e and e.message == "That isn't your tip."
      expect retract_tip(other, id, 1) fails e and e.message == "That isn't your tip."
    }

    expect add_tip(ann, id) fails e and e.kind is :forbidden
    expect add_tip(ann, id, on: 1) fails e and e.kind is :forbidden
  })
}

test "nobody builds on a tip that has changed, been retracted or is elsewhere" with scenarios {
  play(() => {
    (ann, bo, cy) = (joined("ann"), joined("bo"), joined("cy"))
    (id, other_id) = (posted(ann), posted(ann))
    add_tip(bo, id)
    (seen, lead) = (Seen.of(some(quote(cy, id, 1))), Lead { text: "Stall 4" })

    expect cy.send(Server.tips.add(other_id, 10.00, seen, lead)) fails e and e.kind is :not_found
    edit_tip(bo, id, 1)
    expect cy.send(Server.tips.add(id, 10.00, seen, lead)) fails e
      and e.message.contains("just been edited")
    retract_tip(bo, id, 1)
    expect add_tip(cy, id, on: 1) fails e and e.message == "That tip has been retracted."
    expect edit_tip(bo, id, 1) fails e and e.message == "That tip has been retracted."
  })
}

test "the reward can fall until there's a tip, and after that only rise" with scenarios {
  play(() => {
    (ann, bo) = (joined("ann"), joined("bo"))
    id = posted(ann, reward: 10.00)
    set_reward(ann, id, 8.00)
    add_tip(bo, id)
    set_reward(ann, id, 9.00)

    // Neither of these is a way round it.
    retract_tip(bo, id, 1)
    ann.send(Server.posters.call_off(id))
    ann.send(Server.posters.reopen(id))
    expect set_reward(ann, id, 8.99) fails e
      and e.message == "There are tips already, so the reward can't go below $9.00."
  })
}

test "a search that's been called off takes no tips or edits" with scenarios {
  play(() => {
    (ann, bo) = (joined("ann"), joined("bo"))
    id = posted(ann)
    add_tip(bo, id)
    ann.send(Server.posters.call_off(id))
    expect add_tip(bo, id) fails e and e.message == "This search has been called off."
    expect edit_tip(bo, id, 1) fails e and e.message == "This search has been called off."
  })
}

test "one member can't flood a poster, or use up anyone else's room" with scenarios {
  play(() => {
    (ann, bo) = (joined("ann"), joined("bo"))
    id = posted(ann)
    for _ in 0..20 { add_tip(bo, id) }
    expect add_tip(bo, id) fails e and e.message.contains("20 tips")
    add_tip(joined("cy"), id)
    add_tip(bo, posted(ann))
  })
}

// ## At the same moment

test "of an edit and a tip that builds on the old words, just one is saved" with scenarios {
  play(() => {
    (id, bo, cy) = (posted(joined("ann")), joined("bo"), joined("cy"))
    add_tip(bo, id, "Old words")
    editing = Server.tips.update(id, 1, Edit.of(Lead { text: "Old words" }, Lead { text: "New" }))
    building = Server.tips.add(id, 10.00, Seen.of(some(quote(cy, id, 1))), Lead { text: "More" })
    simulate(only: [], () => {
      replies =
        tasks.map_index(2, i => if i == 0 { bo.post_call(editing) } else { cy.post_call(building) })
      expect replies.count(reply => reply.status() == 200) == 1
    })
  })
}

test "of a cut in the reward and a first tip, just one is saved" with scenarios {
  play(() => {
    (ann, bo) = (joined("ann"), joined("bo"))
    id = posted(ann, reward: 10.00)
    seen = page_of(ann, id).details
    cutting = Server.posters.update(id, Edit.of(seen, Details { ..seen, reward: 1.00 }))
    tipping = Server.tips.add(id, 10.00, Seen.of(none), Lead { text: "A lead" })
    simulate(only: [], () => {
      replies =
        tasks.map_index(2, i => if i == 0 { ann.post_call(cutting) } else { bo.post_call(tipping) })
      expect replies.count(reply => reply.status() == 200) == 1
    })
  })
}
