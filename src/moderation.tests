import calls { Edit, Seen }
import sim
import test_tabs { css }
import server/scenarios { TestClient, anonymous, kill, start, wait }
import server/two_worlds
import ../share/details { Details }
import ../share/lead { Lead, Reply, TipText }
import ./access { take_every_part }
import ./account { joined, signed_in }
import ./board { Search, Section }
import ./finds { Choice, mark_tip }
import ./hunts { Hunt, lamp_hunt }
import ./ledger { Debt, debt_to, say }
import ./main { play, race }
import ./news
import ./people { invited }
import ./photos { set_photo }
import ./posters { page_of, posted }
import ./replies { reply_to_tip }
import ./seen_tips { Quote, Revision }
import ./tips { add_tip, edit_tip, quote, retract_tip }

pub fn hide_tip(staff: TestClient, id: Str, number: Int) {
  staff.send(Server.moderation.set_tip_hidden(id, number, true))
}

pub fn show_tip(staff: TestClient, id: Str, number: Int) {
  staff.send(Server.moderation.set_tip_hidden(id, number, false))
}

pub fn hide_poster(staff: TestClient, id: Str) {
  staff.send(Server.moderation.set_poster_hidden(id, true))
}

pub fn show_poster(staff: TestClient, id: Str) {
  staff.send(Server.moderation.set_poster_hidden(id, false))
}

test "a hidden tip isn't sent to members, but keeps its place and its share"
    with scenarios, test_tabs {
  play(() => {
    Hunt { id, ann, bo, .. } = lamp_hunt()
    office = signed_in("admin").open_tab("/posters/{id}")
    office.click("Hide tip 5")
    office.click("Hide it")
    expect office.is_visible("Near the gate") and page_of(bo, id).tips[4].lead is none
    expect add_tip(bo, id, on: [5]) fails e and e.message == "Staff have hidden that tip."
    expect mark_tip(ann, id, 5) fails e and e.message == "Staff have hidden that tip."

    mark_tip(ann, id, 6)
    tab = ann.open_tab("/posters/{id}")
    expect tab.has_text(css(".trail"), "Staff have hidden this tip.")
    expect tab.texts(css(".shares .name")) == ["cy", "bo", "di"]
    wait(3s)
    office.click("Show tip 5")
    expect page_of(bo, id).tips[4].lead?.text == "Near the gate"
  })
}

test "a reply goes when its tip is hidden or retracted, since it may quote it" with scenarios {
  play(() => {
    Hunt { id, ann, bo, ed, .. } = lamp_hunt()
    reply_to_tip(ann, id, 4, Reply { note: "Which glazier?" })
    if each(true, false) { hide_tip(signed_in("admin"), id, 4) } else { retract_tip(ed, id, 4) }

    expect page_of(bo, id).tips[3].reply is none
  })
}

test "a hidden poster is only for its seeker and staff, but its shares are still owed"
    with scenarios, test_tabs {
  play(() => {
    Hunt { id, ann, bo, .. } = lamp_hunt()
    mark_tip(ann, id, 6)
    office = signed_in("admin").open_tab("/posters/{id}")
    office.click("Hide this poster")

    expect page_of(ann, id).stage is :hidden
    expect page_of(bo, id) fails e and e.message == "Staff have hidden this poster."
    for section in Section.all {
      expect bo.send(Server.board.list(Search { section })).cards.is_empty()
    }

    expect bo.send(Server.news.list()).all(item => item.title == "A hidden poster")
    expect bo.send(Server.ledger.mine()).to_collect[0].title == "A hidden poster"
    say(bo, debt_to(bo), :received)

    office.click("Board")
    office.click("Hidden")
    office.click("Lamp shade")
    office.click("Show this poster")
    expect page_of(bo, id).stage is :found
  })
}

test "a hidden poster takes no tips or edits" with scenarios {
  play(() => {
    Hunt { id, ann, .. } = lamp_hunt()
    admin = signed_in("admin")
    add_tip(admin, id)
    hide_poster(admin, id)
    expect add_tip(admin, id) fails e and e.message == "Staff have hidden this poster."
    expect edit_tip(admin, id, 8) fails e and e.message == "Staff have hidden this poster."
    expect mark_tip(ann, id, 6) fails e and e.message == "Staff have hidden this poster."
  })
}

test "members can't moderate, and staff can't moderate themselves" with scenarios {
  play(() => {
    (ann, admin) = (joined("ann"), signed_in("admin"))
    (anns, admins) = (posted(ann), posted(admin))
    add_tip(ann, admins)
    add_tip(admin, anns)
    for member in [ann, admin] {
      expect hide_poster(member, admins) fails e and e.kind is :forbidden
      for id in [copy anns, copy admins] {
        expect hide_tip(member, id, 1) fails e and e.kind is :forbidden
      }
    }
  })
}

// ## Staff who compete

const has_tip = "You have a tip on this poster, so its tips are for other staff to hide or show."
const has_hidden = "You've hidden a tip on this poster, so you can't add one."

test "staff who have a tip on a poster can't hide or show its tips, but can hide all of it"
    with scenarios {
  play(() => {
    (id, (sam, _), admin) = (posted(joined("ann")), invited("sam", :staff), signed_in("admin"))
    add_tip(joined("bo"), id)
    add_tip(sam, id)
    if each(true, false) { retract_tip(sam, id, 2) } else { hide_tip(admin, id, 2) }

    expect hide_tip(sam, id, 1) fails e and e.message == has_tip
    hide_tip(admin, id, 1)
    expect show_tip(sam, id, 1) fails e and e.message == has_tip
    hide_poster(sam, id)
    expect page_of(sam, id).stage is :hidden
  })
}

test "whoever has hidden a tip on a poster can never add one there" with scenarios {
  play(() => {
    (ann, (sam, sam_id)) = (joined("ann"), invited("sam", :staff))
    id = posted(ann)
    add_tip(joined("bo"), id)
    hide_tip(sam, id, 1)
    show_tip(sam, id, 1)
    expect add_tip(sam, id) fails e and e.message == has_hidden

    signed_in("admin").send(Server.people.set_role(sam_id, :member))
    kill()
    start([])
    expect add_tip(sam, id) fails e and e.message == has_hidden
    expect add_tip(sam, id, on: [1]) fails e and e.message == has_hidden
    add_tip(sam, posted(ann))
  })
}

test "showing a tip, or hiding a whole poster, bars nobody" with scenarios {
  play(() => {
    (id, (sam, _)) = (posted(joined("ann")), invited("sam", :staff))
    add_tip(joined("bo"), id)
    hide_tip(signed_in("admin"), id, 1)
    show_tip(sam, id, 1)
    hide_poster(sam, id)
    show_poster(sam, id)
    add_tip(sam, id)
    expect page_of(sam, id).tips.size == 2
  })
}

test "of hiding a tip and adding one at the same moment, just one is saved" (seed: sim.Seed)
    with scenarios {
  play(() => {
    (id, admin) = (posted(joined("ann")), signed_in("admin"))
    add_tip(joined("bo"), id)
    hiding = Server.moderation.set_tip_hidden(id, 1, true)
    tipping = Server.tips.add(id, 10.00, [], Lead { text: "A lead" })
    accepted = race(seed, [admin.new_call(hiding), admin.new_call(tipping)])
    saved = page_of(admin, id).tips
    expect accepted[0] != accepted[1]
    expect accepted == [saved[0].standing is :hidden, saved.size == 2]
  })
}

test "the page warns staff before they hide a tip, and then doesn't offer to add one"
    with scenarios, test_tabs {
  play(() => {
    id = posted(joined("ann"))
    add_tip(joined("bo"), id)
    office = signed_in("admin").open_tab("/posters/{id}")
    office.click("Hide tip 1")
    expect office.has_text(css("dialog"), "You'll never be able to add a tip to this poster")
    office.click("Cancel")
    expect office.is_visible("Add a fresh tip") and office.is_visible("Build on tip 1")

    office.click("Hide tip 1")
    office.click("Hide it")
    office.click("Show tip 1")
    expect not office.is_visible("Add a fresh tip") and not office.is_visible("Build on tip 1")
    expect office.is_visible("You can't add a tip here, because you've hidden one.")
  })
}

// ## Leaks

fn tip_on_both(tipster: TestClient, ids: (Text, Text), text: TipText) -> scenarios.Reply {
  add_tip(tipster, ids.0, text)
  tipster.post_call(Server.tips.add(ids.1, 10.00, [], Lead { text }))
}

test "a member can't tell what a hidden tip says, even by searching or guessing" with scenarios {
  set_time_limit(5m)
  two_worlds.run(play, worlds => {
    (admin, bo, cy) = (signed_in("admin"), invited("bo").0, invited("cy").0)
    (bos, dis) = (posted(bo), posted(invited("di").0))
    _ = worlds.secretly_either(
      owner: admin,
      outsiders: [copy bo, anonymous()],
      () => tip_on_both(cy, (bos, dis), "market"),
      () => tip_on_both(cy, (bos, dis), "glazier"),
    )
    for id in [copy bos, copy dis] { hide_tip(admin, id, 1) }

    take_every_part(bo, cy)

    guess = Lead { text: "market" }
    quote = Quote { number: 1, lead: guess }
    _ = bo.post_call(Server.board.list(Search { words: "market" }))
    _ = bo.post_call(Server.finds.mark(bos, Seen.of(Choice { tip: quote, reward: 10.00 }), [], ""))
    revision = Revision { number: 1, lead: guess, edited_at: none }
    _ = bo.post_call(Server.tips.add(dis, 10.00, [revision], guess))
    add_tip(cy, bos)
    winner = Choice { tip: Quote { number: 2, lead: Lead { text: "A lead" } }, reward: 10.00 }
    _ = bo.post_call(Server.finds.mark(bos, Seen.of(winner), [revision], ""))
    _ = bo.post_call(Server.tips.update(dis, 1, Edit.of(guess, guess)))
    _ = bo.post_call(Server.tips.retract(dis, Seen.of(quote)))
  })
}

test "a member can't tell what a hidden poster says, even if it owes them" with scenarios {
  set_time_limit(5m)
  two_worlds.run(play, worlds => {
    (admin, ann, bo) = (signed_in("admin"), invited("ann").0, invited("bo").0)
    (id, was) = (posted(ann), Details { title: "Lamp shade", reward: 10.00 })
    kite = Details { ..was, title: "Kite", description: "Silk", category: :toys, area: "Leeds" }
    _ = worlds.secretly_either(
      owner: ann,
      outsiders: [copy bo, anonymous()],
      () => ann.post_call(Server.posters.update(id, Edit.of(was, kite))),
      () => ann.post_call(Server.posters.update(id, Edit.of(was, was))),
    )

    // Bo doesn't use `add_tip`, which would read the poster while he still may.
    _ = bo.send(Server.tips.add(id, 10.00, [], Lead { text: "A lead" }))
    set_photo(ann, id)
    mark_tip(ann, id, 1)
    hide_poster(admin, id)

    take_every_part(bo, ann)
    _ = bo.post_call(Server.posters.update(id, Edit.of(kite, kite)))
    for section in Section.all {
      _ = bo.post_call(Server.board.list(Search { section, words: "kite" }))
    }
  })
}

test "a member can't tell how a hidden search ended, or whom it paid" with scenarios {
  set_time_limit(5m)
  two_worlds.run(play, worlds => {
    (admin, ann, bo) = (signed_in("admin"), invited("ann").0, invited("bo").0)
    ((cy, cy_id), id) = (invited("cy"), posted(ann))
    add_tip(cy, id)
    choice = Choice { tip: quote(ann, id, 1), reward: 10.00 }
    _ = worlds.secretly_either(
      owner: ann,
      outsiders: [copy bo, anonymous()],
      () => ann.post_call(Server.finds.mark(id, Seen.of(choice), [], "")),
      () => ann.post_call(Server.posters.call_off(id)),
    )
    hide_poster(admin, id)

    take_every_part(bo, ann)
    guess = Debt { poster_id: id, payee_id: cy_id, payment: :owed }
    _ = bo.post_call(Server.ledger.record(Seen.of(guess), :sent))
  })
}
