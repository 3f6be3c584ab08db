// The limits in share/details.stet and share/lead.stet, as their forms and the server apply them.
import test_tabs { BrowserTab, css }
import server/scenarios
import ../share/lead { Lead }
import ./account { joined }
import ./board
import ./main { play }
import ./posters { page_of, posted }
import ./tips { add_tip }

// This letter takes three bytes, so a limit that counted those would refuse far too soon.
fn letters(count: Int) -> Text { "李".repeat(count) }

// Each field is given as its label, its limit, and what it says to one character more. That's
// refused, and the form is then sent with every field at its limit.
fn send_at_limits(tab: BrowserTab, button: Str, fields: [(Str, Int, Str)]) {
  for (label, limit, _) in fields { tab.type(label, letters(limit)) }
  for (label, limit, refusal) in fields {
    tab.type(label, letters(limit + 1))
    tab.click(button)
    expect tab.texts(css(".field-error")) == [refusal]
    tab.type(label, letters(limit))
  }

  tab.click(button)
}

test "a poster's title, area and description are limited by their characters"
    with scenarios, test_tabs {
  play(() => {
    ann = joined("ann")
    tab = ann.open_tab("/new")
    tab.type("Reward", "10")
    send_at_limits(tab, "Put it up", [
      ("What are you looking for?", 80, "Say what you want, in up to 80 characters."),
      ("Where can you buy it?", 80, "Keep the area to 80 characters."),
      ("How would someone know it?", 2_000, "Keep the description to 2,000 characters."),
    ])

    saved = ann.send(Server.board.list()).cards.map(card => card.details)
    expect saved.map(it => (it.title, it.area, it.description))
      == [(letters(80), letters(80), letters(2_000))]
  })
}

test "a tip and its shop are limited by their characters, and its price can't be below zero"
    with scenarios, test_tabs {
  play(() => {
    (id, bo) = (posted(joined("ann")), joined("bo"))
    tab = bo.open_tab("/posters/{id}")
    tab.click("Add a fresh tip")
    tab.type("What do you know?", "A lead")
    tab.type("Price ($)", "-0.01")
    tab.click("Send tip")
    expect tab.texts(css(".field-error")) == ["A price can't be below zero."]

    tab.type("Price ($)", "0.00")
    send_at_limits(tab, "Send tip", [
      ("What do you know?", 1_000, "Write a tip of up to 1,000 characters."),
      ("Shop or seller", 80, "Keep the shop's name to 80 characters."),
    ])

    expect page_of(bo, id).tips.map(tip => tip.lead)
      == [some(Lead { text: letters(1_000), shop: letters(80), price: 0.00 })]
  })
}

test "a reply's note is limited by its characters" with scenarios, test_tabs {
  play(() => {
    ann = joined("ann")
    id = posted(ann)
    add_tip(joined("bo"), id)
    tab = ann.open_tab("/posters/{id}")
    tab.click("Reply to tip 1")
    send_at_limits(tab, "Send reply", [("Anything to add?", 300, "Keep it to 300 characters.")])
    expect page_of(ann, id).tips[0].reply?.note == letters(300)
  })
}
