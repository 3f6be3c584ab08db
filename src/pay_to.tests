import test_tabs { css }
import server/scenarios { anonymous, becomes_true }
import server/two_worlds
import ./access { use_the_board }
import ./account { signed_in }
import ./board
import ./finds { mark_tip }
import ./hunts { Hunt, lamp_hunt }
import ./ledger { debt_to, say }
import ./main { play }
import ./people { invited }
import ./posters { page_of }
import ./tips { retract_tip }

test "a seeker is told how to pay someone, until the share has arrived" with scenarios, test_tabs {
  play(() => {
    Hunt { id, ann, bo, .. } = lamp_hunt()
    payee = bo.open_tab("/rewards")
    payee.type("How should people pay you?", "Venmo @bo")
    payee.click("Save")
    expect payee.is_visible("Saved")

    mark_tip(ann, id, 6)
    seeker = ann.open_tab("/rewards")
    expect seeker.texts(css("#to-pay td:first-child :is(strong, small)")) == [
      "cy",
      "Hasn't said how to pay them",
      "bo",
      "Venmo @bo",
      "di",
      "Hasn't said how to pay them",
    ]
    say(bo, debt_to(bo), :received)
    expect becomes_true(3s, () => not seeker.is_visible("Venmo @bo"))
  })
}

test "nobody who doesn't owe you can tell how you're paid, not even an admin" with scenarios {
  set_time_limit(5m)
  two_worlds.run(play, worlds => {
    (admin, bo) = (signed_in("admin"), invited("bo").0)
    use_the_board(bo, admin)
    use_the_board(admin, bo)
    say(bo, debt_to(bo), :received)
    _ = worlds.secretly_either(
      owner: bo,
      outsiders: [copy admin, anonymous()],
      () => bo.post_call(Server.pay_to.update(Edit.of("", "Venmo @bo"))),
      () => bo.post_call(Server.pay_to.update(Edit.of("", "Cash, at 12 Elm Street"))),
    )

    // The admin could still mark Bo's other tip, and would then owe him.
    id = admin.send(Server.board.list()).cards[0].id
    _ = (page_of(admin, id), admin.send(Server.ledger.mine()))
    retract_tip(bo, id, 1)
  })
}
