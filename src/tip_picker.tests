// Scenes of choosing the tips to build on. finds.tests has those of choosing tips to credit.
import test_tabs { BrowserTab, css }
import server/scenarios { wait }
import ./account { joined }
import ./finds { mark_tip, shares_of }
import ./hunts { six_fresh_tips }
import ./main { play }
import ./news { headlines }
import ./posters { page_of, posted }
import ./tips { add_tip, edit_tip, locked, retract_tip, shown_shares }

// Picks a tip by keyboard alone.
pub fn choose_tip(tab: BrowserTab, picker: Str, number: Int) {
  tab.type(picker, "{number}")
  tab.press("enter")
}

pub fn offered_tips(tab: BrowserTab, picker: Str) -> List<Text> {
  tab.press_in(picker, "down")
  offered = tab.texts(css("[role=option] strong"))
  tab.press("tab")
  offered
}

fn offered_for(tab: BrowserTab, typed: Str) -> List<Text> {
  tab.type("Builds on", typed)
  tab.texts(css("[role=option] strong"))
}

test "a tipster joins two leads, and sees who would get what" with scenarios, test_tabs {
  play(() => {
    (ann, bo, cy) = (joined("ann"), joined("bo"), joined("cy"))
    id = posted(ann, reward: 10.00)
    add_tip(bo, id, "It's a Luxo 2")
    add_tip(cy, id, "Try Harlow's")
    tab = joined("di").open_tab("/posters/{id}")
    if each(true, false) {
      tab.click("Build on tip 1")
      expect tab.is_focused("What do you know?")
    } else {
      tab.click("Add a fresh tip")
      expect shown_shares(tab, "form") == ["di", "$10.00"]
      choose_tip(tab, "Builds on", 1)
    }

    expect shown_shares(tab, "form") == ["bo", "$5.00", "di", "$5.00"]
    tab.type("What do you know?", "Harlow's has a Luxo")
    choose_tip(tab, "Builds on", 9)  // There's no such tip, and Enter doesn't send this one.
    choose_tip(tab, "Builds on", 2)
    expect shown_shares(tab, "form") == ["bo", "$3.33", "cy", "$3.33", "di", "$3.34"]
    tab.click("Send tip")

    expect tab.texts(css(".tip header .pin")) == ["1", "2", "3"]
    expect tab.has_text(css("#tip-3"), "builds on tips 1 and 2")
    for (author, number) in [(copy bo, 1), (copy cy, 2)] {
      expect edit_tip(author, id, number) fails e and e.message == locked
      expect retract_tip(author, id, number) fails e and e.message == locked
    }

    mark_tip(ann, id, 3)
    expect shares_of(ann, id) == ["bo 3.33", "cy 3.33", "di 3.34"]
  })
}

test "a tip's form offers only tips that it can build on, up to three" with scenarios, test_tabs {
  play(() => {
    (id, _) = six_fresh_tips()
    tab = joined("cy").open_tab("/posters/{id}")
    tab.click("Build on tip 2")
    expect offered_tips(tab, "Builds on") == ["Tip 1, by bo", "Tip 3, by bo", "Tip 4, by bo"]
    for number in [4, 1] { choose_tip(tab, "Builds on", number) }
    expect offered_tips(tab, "Builds on").is_empty()
    tab.press_in("Builds on", "backspace")
    expect offered_tips(tab, "Builds on") == ["Tip 1, by bo", "Tip 3, by bo"]
  })
}

test "the picker finds a tip by its number, author or a phrase, with that number first"
    with scenarios, test_tabs {
  play(() => {
    (id, bo) = (posted(joined("ann")), joined("bo"))
    add_tip(bo, id, "Stall 3")
    add_tip(joined("cy"), id, "Try the Café Royal")
    add_tip(bo, id, "Ask a glazier")
    tab = joined("di").open_tab("/posters/{id}")
    tab.click("Add a fresh tip")
    expect offered_for(tab, "3") == ["Tip 3, by bo", "Tip 1, by bo"]
    expect offered_for(tab, "cafe royal") == ["Tip 2, by cy"]
    expect offered_for(tab, "by bo") == ["Tip 1, by bo", "Tip 3, by bo"]
    expect offered_for(tab, "royal cafe").is_empty() and tab.is_visible("No other tip fits.")
  })
}

test "a tip is refused once if a chosen tip is edited, and keeps its words and choices"
    with scenarios, test_tabs {
  play(() => {
    ((id, bo), cy) = (six_fresh_tips(), joined("cy"))
    tab = cy.open_tab("/posters/{id}")
    tab.click("Build on tip 1")
    choose_tip(tab, "Builds on", 2)
    tab.type("What do you know?", "Stall 4")
    edit_tip(bo, id, 2, "New words")
    wait(each(0s, 3s))  // The page may or may not have heard of the edit.

    // Changing another choice doesn't count as having read the edit.
    choose_tip(tab, "Builds on", 3)
    tab.press_in("Builds on", "backspace")
    tab.click("Send tip")
    expect tab.is_visible("The tip 2 that you chose has just been edited. Read it again first.")
    expect tab.texts(css(".chosen-tip .keeps-lines")) == ["New words"]
    expect tab.value("What do you know?") == "Stall 4"
    expect headlines(bo).is_empty() and page_of(bo, id).tips[0].standing is :loose_end

    tab.click("Send tip")
    expect page_of(cy, id).tips[6].parents == [1, 2] and headlines(bo) == ["cy built on your tip"]
    retract_tip(cy, id, 7)
    for number in [1, 2] {
      expect edit_tip(bo, id, number) fails e and e.message == locked
    }
  })
}

test "a chosen tip that's retracted isn't dropped without its chooser" with scenarios, test_tabs {
  play(() => {
    (id, bo) = six_fresh_tips()
    tab = joined("cy").open_tab("/posters/{id}")
    tab.click("Build on tip 1")
    choose_tip(tab, "Builds on", 2)
    tab.type("What do you know?", "Stall 4")
    retract_tip(bo, id, 2)
    wait(3s)
    tab.click("Send tip")
    expect tab.is_visible("Tip 2 can't be chosen. That tip has been retracted.")
    tab.click("Remove: Tip 2, by bo")
    tab.click("Send tip")
    expect page_of(bo, id).tips[6].parents == [1]
  })
}
