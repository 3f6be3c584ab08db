import calls { Edit }
import server/access_test { Customer }
import server/scenarios { TestClient, anonymous }
import server/two_worlds
import ../share/lead { Reply }
import ./account { joined, signed_in }
import ./finds { mark_tip }
import ./ledger { debt_to, say }
import ./main { play }
import ./pay_to
import ./people { invited }
import ./photos { set_photo }
import ./posters { posted, retitle, undo_last }
import ./replies { reply_to_tip }
import ./tips { add_tip, edit_tip, retract_tip }

// This fails if a user can see or change what's another's, or use what's only for staff. It finds
// each export by itself. Those listed here are open to visitors, or are the board, which every
// member may read and add tips to.
test "each route keeps users apart" with scenarios {
  set_time_limit(5m)
  access_test.run(play, set_up_users, [
    :shared("/_calls/account/join"),
    :shared("/_calls/reset/*"),
    :shared("/_calls/board/list"),
    :shared("/_calls/poster_page/get"),
    :shared("/_calls/records/top_finders"),
    :shared("/_calls/tips/add"),
    :shared("/photos/:id"),
  ])
}

// The test above lets a `:shared` route send anything. This one plays a scene twice, changing only
// a secret, and fails if any route then sends an outsider something different. Each of the
// app's other secrets has a test like it, beside the exports that keep it.
test "only staff can tell what a member's email address is" with scenarios {
  set_time_limit(5m)
  two_worlds.run(play, worlds => {
    (admin, (bo, _)) = (signed_in("admin"), invited("bo"))
    _ = worlds.secretly_either(
      owner: admin,
      outsiders: [copy bo, anonymous()],
      () => admin.post_call(Server.people.invite("Ann", "ann@example.com", :member)),
      () => admin.post_call(Server.people.invite("Ann", "amy@example.com", :member)),
    )
    take_every_part(bo, admin)
  })
}

// List what a lower role may use after `except`, so that a route that's added later is refused too.
const only_for_admins = """
  /_calls/people/* except /_calls/people/list /_calls/people/invite /_calls/people/withdraw
  /_calls/people/set_disabled
  """

// This is called for each of two users, on one server. If the test can't make an export work, it
// prints a line to add here, and a release waits for that.
fn set_up_users(name: Str) -> Customer {
  (user, signed_out, admin) = (joined(name), joined("old-{name}"), signed_in("admin"))
  expect signed_out.post("/_calls/sign_out", "").status() == 204
  ((clerk, _), (leaver, leaver_id)) =
    (invited("clerk-{name}", :staff), invited("left-{name}", :staff))

  // Changing a password signs its owner out everywhere else.
  joined("tipster-{name}").send(Server.account.change_password("a-password", "a-password"))
  tipster = signed_in("tipster-{name}")
  use_the_board(user, tipster)
  Customer {
    people: [user, tipster],
    staff: [copy admin, copy clerk],  // They may see every user's data.
    staff_only: ["/_calls/people/*", "/_calls/moderation/*"],
    refused: [(signed_out, "/_calls/account/my_name"), (clerk, only_for_admins)],
    leavers: [(leaver, admin.new_call(Server.people.set_disabled(leaver_id, true)))],
  }
}

// Makes the calls whose arguments these tests can't make up.
pub fn use_the_board(seeker: TestClient, tipster: TestClient) {
  id = posted(seeker)
  set_photo(seeker, id)
  retitle(seeker, id, "Lamp")
  undo_last(seeker, id)
  retitle(seeker, id, "Green lamp shade")
  add_tip(tipster, id)
  add_tip(tipster, id)
  edit_tip(tipster, id, 1)
  reply_to_tip(seeker, id, 1, Reply { note: "Thanks" })
  retract_tip(tipster, id, 2)

  found_id = posted(seeker)
  for _ in 0..3 { add_tip(tipster, found_id) }
  edit_tip(tipster, found_id, 1)
  mark_tip(seeker, found_id, 3, [1, 2])
  say(seeker, debt_to(tipster), :sent)
}

// A test that plays two worlds tries every route as each outsider, but can't make up arguments that
// have to match what's saved, and would miss a leak in such a route. So its scene has the outsider
// make those calls: as a seeker, as a tipster, and to say how they're paid.
pub fn take_every_part(outsider: TestClient, other: TestClient) {
  use_the_board(outsider, other)
  use_the_board(other, outsider)
  _ = outsider.send(Server.pay_to.update(Edit.of("", "Cash")))
}
