// Scenes of a seeker's replies to tips.
import calls { Edit }
import sim
import test_tabs { css }
import server/scenarios { TestClient, wait }
import ../share/lead { Lead, Reply }
import ./account { joined }
import ./main { play, race }
import ./news { headlines }
import ./posters { page_of, posted }
import ./seen_tips { Revision }
import ./tips { add_tip, edit_tip, quote }

pub fn replying(
  member: TestClient,
  id: Str,
  number: Int,
  answer: Reply = Reply {},
) -> calls.ExportCall<Reply> {
  shown = page_of(member, id).tips[number - 1]
  seen = Revision { number, lead: shown.lead, edited_at: shown.edited_at }
  Server.tips.reply(id, seen, Edit.of(shown.reply else Reply {}, answer))
}

pub fn reply_to_tip(member: TestClient, id: Str, number: Int, answer: Reply = Reply {}) {
  _ = member.send(replying(member, id, number, answer))
}

test "a seeker's reply is shown to everyone, and doesn't lock the tip" with scenarios, test_tabs {
  play(() => {
    (ann, bo) = (joined("ann"), joined("bo"))
    id = posted(ann)
    add_tip(bo, id)
    tab = ann.open_tab("/posters/{id}")
    tab.click("Reply to tip 1")
    tab.click("Send reply")
    expect tab.texts(css(".reply")) == ["Getting warm says ann"]

    tab.click("Reply to tip 1")
    tab.click("Dead end")
    tab.type("Anything to add?", "They've shut.")
    tab.click("Send reply")
    tipster = bo.open_tab("/posters/{id}")
    expect tipster.texts(css(".reply")) == ["Dead end ann: They've shut."]
    expect tipster.is_visible("Edit tip 1") and not tipster.is_visible("Reply to tip 1")
    expect reply_to_tip(bo, id, 1) fails e and e.kind is :forbidden
  })
}

// ## Replies to tips that change

const mark = "Replied before this tip was edited"

test "a reply is marked once its tip changes, until the seeker replies again"
    with scenarios, test_tabs {
  play(() => {
    (ann, bo, cy) = (joined("ann"), joined("bo"), joined("cy"))
    id = posted(ann)
    add_tip(bo, id)
    reply_to_tip(ann, id, 1)
    tabs = [copy ann, bo, cy].map(member => member.open_tab("/posters/{id}"))
    (seeker, tipster) = (tabs[0], tabs[1])

    tipster.click("Edit tip 1")
    tipster.click("Save")
    wait(3s)
    expect tabs.all(tab => not tab.is_visible(mark))
    expect headlines(ann) == ["bo gave you a tip"]

    // The second edit puts the tip back as it was.
    for link in ["https://crook.example", ""] {
      tipster.click("Edit tip 1")
      tipster.type("Link", link)
      tipster.click("Save")
      wait(3s)
      expect tabs.all(tab => tab.is_visible(mark) and tab.is_visible("Getting warm"))
      expect headlines(ann) == ["bo edited a tip after you replied to it", "bo gave you a tip"]
    }

    seeker.click("Reply to tip 1")
    seeker.click("Send reply")
    wait(3s)
    expect tabs.all(tab => tab.texts(css(".reply")) == ["Getting warm says ann"])
  })
}

test "a reply that's sent again clears the mark, but only a different one is news" with scenarios {
  play(() => {
    (ann, bo) = (joined("ann"), joined("bo"))
    id = posted(ann)
    add_tip(bo, id)
    reply_to_tip(ann, id, 1, Reply { verdict: :warm })
    expect bo.send(Server.news.list()).size == 1
    edit_tip(bo, id, 1)
    expect page_of(bo, id).tips[0].is_reply_outdated

    reply_to_tip(ann, id, 1, Reply { verdict: :warm })
    expect not page_of(bo, id).tips[0].is_reply_outdated
    expect bo.send(Server.news.list()).size == 1
    reply_to_tip(ann, id, 1, Reply { verdict: :dead_end })
    expect bo.send(Server.news.list()).size == 2
  })
}

test "a reply to a tip that was edited meanwhile is refused once, and keeps its words"
    with scenarios, test_tabs {
  play(() => {
    (ann, bo) = (joined("ann"), joined("bo"))
    (id, lead) = (posted(ann), Lead { text: "A lead" })
    add_tip(bo, id)
    tab = ann.open_tab("/posters/{id}")
    tab.click("Reply to tip 1")
    tab.type("Anything to add?", "They're genuine")
    _ = bo.send(Server.tips.update(id, 1, Edit.of(lead, Lead { ..lead, shop: "Crook's" })))
    wait(each(0s, 3s))  // The page may or may not have heard of the edit.
    tab.click("Send reply")
    expect page_of(ann, id).tips[0].reply is none
    expect tab.value("Anything to add?") == "They're genuine" and tab.is_visible("Crook's")
    expect tab.is_visible("That tip has just been edited. Read it again before you reply.")

    tab.click("Send reply")
    expect tab.texts(css(".reply")) == ["Getting warm ann: They're genuine"]
    expect headlines(ann) == ["bo gave you a tip"]
  })
}

test "a reply is refused even if the edit that it missed has been undone" with scenarios {
  play(() => {
    (ann, bo) = (joined("ann"), joined("bo"))
    id = posted(ann)
    add_tip(bo, id, "Harlow's")
    begun = replying(ann, id, 1)
    for text in ["Crook's", "Harlow's"] { edit_tip(bo, id, 1, text) }
    expect ann.send(begun) fails e and e.code == "tip_edited"
  })
}

test "a reply that races an edit is either refused or marked" (seed: sim.Seed) with scenarios {
  play(() => {
    (ann, bo) = (joined("ann"), joined("bo"))
    id = posted(ann)
    add_tip(bo, id, "Old words")
    editing = Server.tips.update(id, 1, Edit.of(Lead { text: "Old words" }, Lead { text: "New" }))
    accepted = race(seed, [bo.new_call(editing), ann.new_call(replying(ann, id, 1))])
    shown = page_of(bo, id).tips[0]
    expect accepted[0] and (shown.reply is not none) == accepted[1]
    expect shown.is_reply_outdated == accepted[1]
  })
}

type Part = text | shop | price | link

// Each part has two values, so changing it twice puts it back.
fn with_changed(lead: Lead, part: Part) -> Lead {
  match part {
    :text => Lead { ..lead, text: if lead.text == "A lead" { "Another" } else { "A lead" } }
    :shop => Lead { ..lead, shop: if lead.shop == "" { "Crook's" } else { "" } }
    :price => Lead { ..lead, price: if lead.price is none { 5.00 } else { none } }
    :link => Lead { ..lead, link: if lead.link is none { "https://crook.example" } else { none } }
  }
}

// The seeker's button opens the reply form, or sends it if it's open.
type Turn = tipster_changes(Part) | tipster_saves_unchanged | seeker_presses
type Turns = List<Turn> where it.size <= 10

test "a reply passes as current only if its tip is untouched since the seeker read it" (
  later: Turns,
) with scenarios, test_tabs {
  set_time_limit(2m)
  play(() => {
    (ann, bo) = (joined("ann"), joined("bo"))
    id = posted(ann)
    add_tip(bo, id)
    reply_to_tip(ann, id, 1)
    tab = ann.open_tab("/posters/{id}")
    var is_marked = false, times_marked = 0, is_writing = false, has_missed_edit = false
    for turn in later {
      lead = quote(bo, id, 1).lead else panic("it isn't retracted")
      match turn {
        :tipster_changes(part) => {
          _ = bo.send(Server.tips.update(id, 1, Edit.of(lead, with_changed(lead, part))))
          if not is_marked { times_marked += 1 }
          is_marked = true
          has_missed_edit = is_writing
        }
        :tipster_saves_unchanged => _ = bo.send(Server.tips.update(id, 1, Edit.of(lead, lead)))
        :seeker_presses if is_writing => {
          tab.click("Send reply")
          if not has_missed_edit {
            is_marked = false
            is_writing = false
          }

          has_missed_edit = false
        }
        :seeker_presses => {
          tab.click("Reply to tip 1")
          is_writing = true
        }
      }

      wait(3s)
      expect tab.is_visible(mark) == is_marked
      expect tab.is_visible(css(".reply .warning")) != is_marked
      expect tab.is_visible("Send reply") == is_writing
      expect ann.send(Server.news.list()).size == 1 + times_marked
    }
  })
}
