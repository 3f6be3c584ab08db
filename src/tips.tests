// Scenes of adding, editing and retracting tips. See also tip_picker.tests and replies.tests.
import sim
import test_tabs { BrowserTab, css }
import server/scenarios { TestClient, becomes_true, wait }
import ../share/details { Details }
import ../share/lead { TipText }
import ./account { joined }
import ./hunts { Hunt, joined_hunt, six_fresh_tips }
import ./main { play, race }
import ./news { headlines }
import ./posters { page_of, posted, set_reward }

pub fn quote(member: TestClient, id: Str, number: Int) -> Quote {
  Quote { number, lead: page_of(member, id).tips[number - 1].lead }
}

// These tips as the member's screen shows them. A tip that isn't there is made up.
pub fn revisions(member: TestClient, id: Str, numbers: [Int]) -> List<Revision> {
  if numbers.is_empty() { return [] }
  shown = page_of(member, id).tips
  numbers.map(number => {
    tip = shown.get(number - 1)
    Revision { number, lead: tip?.lead, edited_at: tip?.edited_at }
  })
}

// Adds a tip from a screen that's up to date.
pub fn add_tip(member: TestClient, id: Str, text: TipText = "A lead", on: List<Int> = []) {
  building_on = revisions(member, id, on)
  _ = member.send(Server.tips.add(id, page_of(member, id).details.reward, building_on, Lead {
    text,
  }))
}

pub fn edit_tip(member: TestClient, id: Str, number: Int, text: TipText = "Reworded") {
  seen = quote(member, id, number).lead else Lead { text: "Gone" }
  _ = member.send(Server.tips.update(id, number, Edit.of(seen, Lead { text })))
}

pub fn retract_tip(member: TestClient, id: Str, number: Int) {
  member.send(Server.tips.retract(id, Seen.of(quote(member, id, number))))
}

pub fn shown_shares(tab: BrowserTab, inside: Str) -> List<Text> {
  tab.texts(css("{inside} .shares :is(.name, strong)"))
}

pub const locked = "Someone has built on this tip, so it can't be changed."

test "a tip can be edited until someone builds on it, even its own author" with scenarios {
  play(() => {
    (id, bo, cy) = (posted(joined("ann")), joined("bo"), joined("cy"))
    add_tip(bo, id)
    edit_tip(bo, id, 1, "Try the market")
    add_tip(if each(true, false) { bo } else { cy }, id, on: [1])

    expect edit_tip(bo, id, 1) fails e and e.message == locked
    expect retract_tip(bo, id, 1) fails e and e.message == locked
    expect quote(cy, id, 1).lead?.text == "Try the market"
  })
}

test "nobody else can edit or retract a tip, and a seeker can't add one" with scenarios {
  play(() => {
    ann = joined("ann")
    id = posted(ann)
    add_tip(joined("bo"), id)
    for other in [copy ann, joined("cy")] {
      expect edit_tip(other, id, 1) fails e and e.message == "That isn't your tip."
      expect retract_tip(other, id, 1) fails e and e.message == "That isn't your tip."
    }

    expect add_tip(ann, id) fails e and e.kind is :forbidden
    expect add_tip(ann, id, on: [1]) fails e and e.kind is :forbidden
  })
}

test "nobody builds on a tip that has changed, been retracted or is elsewhere" with scenarios {
  play(() => {
    (ann, bo, cy) = (joined("ann"), joined("bo"), joined("cy"))
    (id, other_id) = (posted(ann), posted(ann))
    add_tip(bo, id)
    (seen, lead) = (revisions(cy, id, [1]), Lead { text: "Stall 4" })

    expect cy.send(Server.tips.add(other_id, 10.00, seen, lead)) fails e and e.kind is :not_found
    edit_tip(bo, id, 1)
    expect cy.send(Server.tips.add(id, 10.00, seen, lead)) fails e
      and e.message.contains("just been edited")
    retract_tip(bo, id, 1)
    expect add_tip(cy, id, on: [1]) fails e and e.message == "That tip has been retracted."
    expect edit_tip(bo, id, 1) fails e and e.message == "That tip has been retracted."
  })
}

test "the reward can fall until there's a tip, and after that only rise" with scenarios {
  play(() => {
    (ann, bo) = (joined("ann"), joined("bo"))
    id = posted(ann, reward: 10.00)
    set_reward(ann, id, 8.00)
    add_tip(bo, id)
    set_reward(ann, id, 9.00)

    // Neither of these is a way round it.
    retract_tip(bo, id, 1)
    ann.send(Server.posters.call_off(id))
    ann.send(Server.posters.reopen(id))
    expect set_reward(ann, id, 8.99) fails e
      and e.message == "There are tips already, so the reward can't go below $9.00."
  })
}

test "a search that's been called off takes no tips or edits" with scenarios {
  play(() => {
    (ann, bo) = (joined("ann"), joined("bo"))
    id = posted(ann)
    add_tip(bo, id)
    ann.send(Server.posters.call_off(id))
    expect add_tip(bo, id) fails e and e.message == "This search has been called off."
    expect edit_tip(bo, id, 1) fails e and e.message == "This search has been called off."
  })
}

test "one member can't flood a poster, or use up anyone else's room" with scenarios {
  play(() => {
    (ann, bo) = (joined("ann"), joined("bo"))
    id = posted(ann)
    for _ in 0..20 { add_tip(bo, id) }
    expect add_tip(bo, id) fails e and e.message.contains("20 tips")
    add_tip(joined("cy"), id)
    add_tip(bo, posted(ann))
  })
}

// ## Building on several tips

test "a tip that joins trails locks each tip, and tells each author once"
    with scenarios, test_tabs {
  play(() => {
    Hunt { id, bo, cy, di, ed, .. } = joined_hunt()
    expect headlines(cy) == ["ed built on your tip"]
    expect headlines(di) == ["flo built on your tip", "ed built on your tip"]
    expect headlines(bo)
      == ["flo built on your tip", "di built on your tip", "cy built on your tip"]

    for (author, number) in [(copy cy, 2), (copy di, 3), (copy cy, 4)] {
      expect edit_tip(author, id, number) fails e and e.message == locked
      expect retract_tip(author, id, number) fails e and e.message == locked
    }

    // Its writer isn't told, and retracting it unlocks nothing.
    add_tip(ed, id, on: [5, 4])
    retract_tip(ed, id, 7)
    expect headlines(ed).is_empty()
    expect edit_tip(ed, id, 5) fails e and e.message == locked
  })
}

test "a tip that's refused for one of its choices locks nothing and tells nobody"
    with scenarios, test_tabs {
  play(() => {
    ((id, bo), cy) = (six_fresh_tips(), joined("cy"))
    refusals: List<(List<Int>, Text)> = [
      ([1, 2, 3, 4], "A tip can build on up to 3 different tips."),
      ([1, 1], "A tip can build on up to 3 different tips."),
      ([1, 5], "Tip 5 can't be chosen. That tip has been retracted."),
      ([1, 6], "Tip 6 can't be chosen. Staff have hidden that tip."),
      ([1, 7], "Tip 7 can't be chosen. There's no such tip."),
    ]

    for (on, why) in refusals { expect add_tip(cy, id, on: on) fails e and e.message == why }
    expect headlines(bo).is_empty() and page_of(cy, id).tips.size == 6
    edit_tip(bo, id, 1)
  })
}

test "a refusal names each chosen tip that was edited, even if that was undone" with scenarios {
  play(() => {
    ((id, bo), cy) = (six_fresh_tips(), joined("cy"))
    begun = Server.tips.add(id, 10.00, revisions(cy, id, [3, 2, 1]), Lead { text: "More" })
    for text in ["Crook's", "Lead 1"] { edit_tip(bo, id, 1, text) }
    edit_tip(bo, id, 3)
    expect cy.send(begun) fails e
      and e.message
        == "The tips 1 and 3 that you chose have just been edited. Read them again first."
  })
}

// ## At the same moment

test "of an edit and a tip that builds on it among others, just one is saved" (seed: sim.Seed)
    with scenarios {
  play(() => {
    (id, bo, cy) = (posted(joined("ann")), joined("bo"), joined("cy"))
    for _ in 0..2 { add_tip(bo, id, "Old words") }
    editing = Server.tips.update(id, 2, Edit.of(Lead { text: "Old words" }, Lead { text: "New" }))
    building = Server.tips.add(id, 10.00, revisions(cy, id, [1, 2]), Lead { text: "More" })
    accepted = race(seed, [bo.new_call(editing), cy.new_call(building)])
    saved = page_of(cy, id).tips
    expect accepted[0] != accepted[1]
    expect accepted == [saved[1].lead?.text == "New", saved[0].standing is :built_on]
  })
}

test "of an edit and a tip that builds on the old words, just one is saved" (seed: sim.Seed)
    with scenarios {
  play(() => {
    (id, bo, cy) = (posted(joined("ann")), joined("bo"), joined("cy"))
    add_tip(bo, id, "Old words")
    editing = Server.tips.update(id, 1, Edit.of(Lead { text: "Old words" }, Lead { text: "New" }))
    building = Server.tips.add(id, 10.00, revisions(cy, id, [1]), Lead { text: "More" })
    accepted = race(seed, [bo.new_call(editing), cy.new_call(building)])
    expect accepted[0] != accepted[1]
    texts = page_of(cy, id).tips.filter_map(tip => tip.lead?.text).join(", ")
    if accepted[0] { expect texts == "New" } else { expect texts == "Old words, More" }
  })
}

test "of a cut in the reward and a first tip, just one is saved" (seed: sim.Seed) with scenarios {
  play(() => {
    (ann, bo) = (joined("ann"), joined("bo"))
    id = posted(ann, reward: 10.00)
    seen = page_of(ann, id).details
    cutting = Server.posters.update(id, Edit.of(seen, Details { ..seen, reward: 1.00 }))
    tipping = Server.tips.add(id, 10.00, [], Lead { text: "A lead" })
    accepted = race(seed, [ann.new_call(cutting), bo.new_call(tipping)])
    expect accepted[0] != accepted[1]
    page = page_of(bo, id)
    if accepted[0] {
      expect page.details.reward == 1.00 and page.tips.is_empty()
    } else {
      expect page.details.reward == 10.00 and page.tips.size == 1
    }
  })
}

test "tips that are added at once each get a number of their own" (seed: sim.Seed) with scenarios {
  play(() => {
    (id, bo, cy) = (posted(joined("ann")), joined("bo"), joined("cy"))
    tipping = Server.tips.add(id, 10.00, [], Lead { text: "A lead" })
    expect race(seed, [bo, cy, cy].map(member => member.new_call(tipping))) == [true, true, true]
    saved = page_of(bo, id).tips
    expect saved.map(tip => tip.number) == [1, 2, 3]
    expect saved.map(tip => tip.author).sorted() == ["bo", "cy", "cy"]
  })
}

// ## Through the page

test "a vague lead grows into a shop and a price" with scenarios, test_tabs {
  play(() => {
    ann = joined("ann")
    address = "/posters/{posted(ann)}"
    (seeker, bo, cy) =
      (ann.open_tab(address), joined("bo").open_tab(address), joined("cy").open_tab(address))
    for text in ["Try the market", "Ask a glazier"] {
      bo.click("Add a fresh tip")
      bo.type("What do you know?", text)
      bo.click("Send tip")
    }

    expect bo.is_visible("Edit tip 1")
    wait(2s)
    cy.click("Build on tip 1")
    cy.type("What do you know?", "It's stall 4")
    cy.type("Shop or seller", "Lumen")
    cy.type("Price ($)", "24.5")
    cy.type("Link", "lumen.example")
    cy.click("Send tip")
    expect cy.is_visible("Enter a whole web address, beginning with https://.")
    cy.type("Link", "https://lumen.example/shades")
    cy.click("Send tip")

    expect becomes_true(3s, () => seeker.is_visible("3 tips") and bo.is_visible("3 tips"))
    expect seeker.texts(css(".tip .keeps-lines"))
      == ["Try the market", "It's stall 4", "Ask a glazier"]
    expect seeker.texts(css(".tip header strong")) == ["bo", "cy", "bo"]
    expect seeker.has_text(css("#tip-3"), "builds on tip 1")
    expect seeker.texts(css("#tip-3 .facts li")) == ["Lumen", "$24.50", "lumen.example"]
    expect not seeker.is_visible("Add a fresh tip") and not seeker.is_visible("Build on tip 1")
    expect bo.has_text(css("#tip-1"), "Locked") and not bo.is_visible("Edit tip 1")
  })
}

test "a tipster edits a tip, and then retracts it" with scenarios, test_tabs {
  play(() => {
    (id, bo) = (posted(joined("ann")), joined("bo"))
    add_tip(bo, id)
    tab = bo.open_tab("/posters/{id}")
    tab.click("Edit tip 1")
    tab.type("What do you know?", "A better lead")
    tab.click("Save")
    expect tab.is_visible("A better lead") and tab.has_text(css("#tip-1"), "edited")
    tab.click("Retract tip 1")
    tab.click("Retract it")
    expect tab.is_visible("Its author retracted this tip.") and tab.count(css(".tip button")) == 0
  })
}

test "an editor that was open when someone built on its tip says why it can't save"
    with scenarios, test_tabs {
  play(() => {
    (id, bo) = (posted(joined("ann")), joined("bo"))
    add_tip(bo, id)
    tab = bo.open_tab("/posters/{id}")
    tab.click("Edit tip 1")
    tab.type("What do you know?", "Too late")
    add_tip(joined("cy"), id, on: [1])
    wait(2s)
    tab.click("Save")
    expect tab.is_visible(locked)
    expect tab.value("What do you know?") == "Too late"
  })
}

test "a tip is added once, whatever the network does" with scenarios, test_tabs {
  play(() => {
    (id, bo) = (posted(joined("ann")), joined("bo"))
    tab = bo.open_tab("/posters/{id}")
    tab.click("Add a fresh tip")
    tab.type("What do you know?", "Try the market")
    tab.set_network(each(:lost_request(1), :lost_reply(1), :repeat(5s)))
    tab.click("Send tip")
    wait(45s)
    expect page_of(bo, id).tips.size == 1 and tab.is_visible("1 tip")
  })
}

test "someone who is typing the first tip is told if the reward is cut" with scenarios, test_tabs {
  play(() => {
    ann = joined("ann")
    id = posted(ann, reward: 10.00)
    tab = joined("bo").open_tab("/posters/{id}")
    tab.click("Add a fresh tip")
    tab.type("What do you know?", "Try the market")
    set_reward(ann, id, 2.00)
    wait(3s)
    tab.click("Send tip")
    expect tab.is_visible("The reward has just been lowered to $2.00, so your tip wasn't sent.")
    tab.click("Send tip")
    expect tab.is_visible("1 tip")

    editor = ann.open_tab("/posters/{id}/edit")
    editor.type("Reward", "1.99")
    editor.click("Save")
    expect editor.texts(css(".field-error"))
      == ["There are tips already, so the reward can't go below $2.00."]
  })
}

test "a raise can't be taken back from someone who is typing the first tip without telling them"
    with scenarios, test_tabs {
  play(() => {
    ann = joined("ann")
    id = posted(ann, reward: 10.00)
    tab = joined("bo").open_tab("/posters/{id}")
    tab.click("Add a fresh tip")
    set_reward(ann, id, 200.00)
    expect becomes_true(3s, () => tab.is_visible("$200"))
    tab.type("What do you know?", "Try the market")
    set_reward(ann, id, 10.00)
    tab.click("Send tip")
    expect tab.is_visible("The reward has just been lowered to $10.00, so your tip wasn't sent.")
  })
}

test "a tip is refused once, just if the reward is below one that its writer was shown"
    with scenarios, test_tabs {
  amounts: [Reward] = [10.00, 10.01, 500.00]
  rewards = List.filled_by(3, _ => amounts[each(0..3)])
  play(() => {
    ann = joined("ann")
    id = posted(ann, reward: rewards[0])
    tab = joined("bo").open_tab("/posters/{id}")
    tab.click("Add a fresh tip")
    tab.type("What do you know?", "Try the market")
    for reward in rewards[1..] {
      set_reward(ann, id, reward)
      wait(3s)
    }

    if rewards.any(shown => shown > rewards[2]) {
      tab.click("Send tip")
      expect page_of(ann, id).tips.is_empty()
    }

    tab.click("Send tip")
    expect page_of(ann, id).tips.size == 1
  })
}

test "a huge price doesn't break the poster for its readers" with scenarios, test_tabs {
  play(() => {
    (id, bo) = (posted(joined("ann")), joined("bo"))
    lead = Lead { text: "Not cheap", price: 90_000_000_000_000_000.00 }
    _ = bo.send(Server.tips.add(id, 10.00, [], lead))
    expect bo.open_tab("/posters/{id}").is_visible("$90,000,000,000,000,000.00")
  })
}
