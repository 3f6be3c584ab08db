import test_tabs { css, open_tab }
import server/scenarios { TestClient, anonymous, checkpoint, wait }
import ./account { joined, mailed_code, signed_in }
import ./board { titles }
import ./finds { mark_tip }
import ./ledger
import ./main { play }
import ./people
import ./posters { page_of, posted }
import ./reset
import ./roles { Role }
import ./tips { add_tip }

// Returns someone whom the admin has invited, and their account's id.
pub fn invited(name: Str, role: Role = :member) -> (TestClient, Text) {
  (admin, since) = (signed_in("admin"), checkpoint())
  admin.send(Server.people.invite(name, "{name}@example.com", role))
  anonymous().send(Server.reset.set_password(mailed_code(name, since), "a-password"))
  (signed_in(name), id_of(admin, name))
}

pub fn id_of(staff: TestClient, name: Str) -> Text {
  everyone = staff.send(Server.people.list())
  copy (everyone.first_where(it => it.email == "{name}@example.com") else panic("not listed")).id
}

test "an admin invites someone as staff, demotes them, and disables them"
    with scenarios, test_tabs {
  play(() => {
    (office, since) = (signed_in("admin").open_tab("/account"), checkpoint())
    office.click("Account menu")
    office.click("People")
    office.type("Their name", "ann")
    office.type("Their email", "ann@example.com")
    office.type("Their role", "staff")
    office.click("Invite")
    anonymous().send(Server.reset.set_password(mailed_code("ann", since), "a-password"))

    ann = signed_in("ann")
    expect ann.send(Server.people.list()).size == 2
    office.click("Make ann@example.com member")
    expect ann.send(Server.people.list()) fails e and e.kind is :forbidden
    office.click("Disable ann@example.com")
    expect ann.send(Server.people.list()) fails e and e.kind is :signed_out
  })
}

test "staff can't give a role, or change their equals or an admin" with scenarios {
  play(() => {
    ((ann, _), _) = (invited("ann", :staff), invited("bo", :staff))
    inviting = Server.people.invite("cy", "cy@example.com", :staff)
    expect ann.send(inviting) fails e and e.kind is :forbidden
    for person in ann.send(Server.people.list()) {
      expect ann.send(Server.people.set_disabled(person.id, true)) fails e and e.kind is :forbidden
    }
  })
}

test "an admin can disable another, even the first, but not themselves" with scenarios {
  play(() => {
    ((ann, ann_id), first) = (invited("ann", :admin), signed_in("admin"))
    ann.send(Server.people.set_disabled(id_of(ann, "admin"), true))
    expect first.send(Server.people.list()) fails e and e.kind is :signed_out
    expect ann.send(Server.people.set_disabled(ann_id, true)) fails e and e.kind is :forbidden
  })
}

test "a disabled seeker's open poster waits until they're enabled" with scenarios, test_tabs {
  play(() => {
    (admin, (ed, ed_id), bo, cy) = (signed_in("admin"), invited("ed"), joined("bo"), joined("cy"))
    (lamp, kite, teapot) = (posted(ed, "Lamp"), posted(ed, "Kite"), posted(ed, "Teapot", 5.00))
    for id in [copy lamp, copy kite, copy teapot] { add_tip(bo, id) }
    ed.send(Server.posters.call_off(kite))
    mark_tip(ed, teapot, 1)
    (page_before, ledger_before) = (page_of(bo, lamp), bo.send(Server.ledger.mine()))
    (wall, writer) = (bo.open_tab("/"), cy.open_tab("/posters/{lamp}"))
    writer.click("Add a fresh tip")
    writer.type("What do you know?", "Try the market")

    admin.send(Server.people.set_disabled(ed_id, true))
    wait(3s)
    expect titles(wall).is_empty()
    writer.click("Send tip")
    expect writer.is_visible("This poster's seeker is away, so it takes no new tips.")
    expect page_of(bo, lamp).record == page_before.record
    expect bo.send(Server.ledger.mine()) == ledger_before
    expect ledger_before.to_collect.map(it => "{it.amount}") == ["5.00"]

    wall.click("My tips")
    expect titles(wall) == ["Teapot", "Kite", "Lamp"]
    expect wall.texts(css(".stamp")) == ["Found", "Called off", "Seeker away"]
    wall.click("Lamp")
    expect wall.is_visible("ed is away, so this poster takes no new tips for now.")
    expect wall.is_visible("A lead") and wall.is_visible("If tip 1 is the one that works")
    expect not wall.is_visible("Add a fresh tip") and not wall.is_visible("Build on tip 1")

    admin.send(Server.people.set_disabled(ed_id, false))
    expect page_of(bo, lamp) == page_before and page_of(bo, kite).stage is :called_off
    wall.visit("/")
    expect titles(wall) == ["Lamp"]
    wait(3s)
    writer.click("Send tip")
    expect writer.is_visible("2 tips")
  })
}
