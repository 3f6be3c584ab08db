import test_tabs { css }
import server/scenarios { wait }
import ./account { joined, signed_in }
import ./board { Search, Section }
import ./finds { Hunt, lamp_hunt, mark_tip }
import ./ledger { debt_to, say }
import ./main { play }
import ./news
import ./posters { page_of, posted }
import ./tips { add_tip, edit_tip }

test "a hidden tip isn't sent to members, but keeps its place and its share"
    with scenarios, test_tabs {
  play(() => {
    Hunt { id, ann, bo, .. } = lamp_hunt()
    office = signed_in("admin").open_tab("/posters/{id}")
    office.click("Hide tip 5")
    expect office.is_visible("Near the gate") and page_of(bo, id).tips[4].lead is none
    expect add_tip(bo, id, on: 5) fails e and e.message == "Staff have hidden that tip."
    expect mark_tip(ann, id, 5) fails e and e.message == "Staff have hidden that tip."

    mark_tip(ann, id, 6)
    tab = ann.open_tab("/posters/{id}")
    expect tab.has_text(css(".trail"), "Staff have hidden this tip.")
    expect tab.texts(css(".shares .name")) == ["cy", "bo", "di"]
    wait(3s)
    office.click("Show tip 5")
    expect page_of(bo, id).tips[4].lead?.text == "Near the gate"
  })
}

test "a hidden poster is only for its seeker and staff, but its shares are still owed"
    with scenarios, test_tabs {
  play(() => {
    Hunt { id, ann, bo, .. } = lamp_hunt()
    mark_tip(ann, id, 6)
    office = signed_in("admin").open_tab("/posters/{id}")
    office.click("Hide this poster")

    expect page_of(ann, id).stage is :hidden
    expect page_of(bo, id) fails e and e.message == "Staff have hidden this poster."
    for section in Section.all {
      expect bo.send(Server.board.list(Search { section })).cards.is_empty()
    }

    expect bo.send(Server.news.list()).all(item => item.title == "A hidden poster")
    expect bo.send(Server.ledger.mine()).to_collect[0].title == "A hidden poster"
    say(bo, debt_to(bo), :received)

    office.click("Board")
    office.click("Hidden")
    office.click("Lamp shade")
    office.click("Show this poster")
    expect page_of(bo, id).stage is :found
  })
}

test "a hidden poster takes no tips or edits" with scenarios {
  play(() => {
    Hunt { id, ann, .. } = lamp_hunt()
    admin = signed_in("admin")
    add_tip(admin, id)
    admin.send(Server.moderation.set_poster_hidden(id, true))
    expect add_tip(admin, id) fails e and e.message == "Staff have hidden this poster."
    expect edit_tip(admin, id, 8) fails e and e.message == "Staff have hidden this poster."
    expect mark_tip(ann, id, 6) fails e and e.message == "Staff have hidden this poster."
  })
}

test "members can't moderate, and staff can't moderate themselves" with scenarios {
  play(() => {
    (ann, admin) = (joined("ann"), signed_in("admin"))
    (anns, admins) = (posted(ann), posted(admin))
    add_tip(ann, admins)
    add_tip(admin, anns)
    for member in [ann, admin] {
      expect member.send(Server.moderation.set_poster_hidden(admins, true)) fails e
        and e.kind is :forbidden
      for id in [copy anns, copy admins] {
        expect member.send(Server.moderation.set_tip_hidden(id, 1, true)) fails e
          and e.kind is :forbidden
      }
    }
  })
}
