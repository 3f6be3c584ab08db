import sim
import test_tabs { css }
import server/scenarios { TestClient, anonymous, becomes_true, kill, start, wait }
import server/two_worlds
import ../share/lead { Lead }
import ../share/details { Title }
import ../share/money { Reward }
import ./access { take_every_part }
import ./account { joined, signed_in }
import ./board { Search }
import ./main { play, race }
import ./moderation { hide_poster, show_poster }
import ./news { headlines }
import ./people { invited }
import ./photos { set_photo }
import ./poster_page { PosterPage }
import ./tips { add_tip, retract_tip }

// Puts up a poster, and returns its id.
pub fn posted(seeker: TestClient, title: Title = "Lamp shade", reward: Reward = 10.00) -> Text {
  seeker.send(Server.posters.post(Details { title, reward }))
}

pub fn page_of(member: TestClient, id: Str) -> PosterPage {
  member.send(Server.poster_page.get(id))
}

fn edit_poster(member: TestClient, id: Str, change: fn(Details) -> Details) {
  seen = page_of(member, id).details
  _ = member.send(Server.posters.update(id, Edit.of(seen, change(seen))))
}

pub fn set_reward(member: TestClient, id: Str, reward: Reward) {
  edit_poster(member, id, it => Details { ..it, reward })
}

pub fn retitle(member: TestClient, id: Str, title: Title) {
  edit_poster(member, id, it => Details { ..it, title })
}

// The request that the seeker's screen would send now.
pub fn undoing(seeker: TestClient, id: Str) -> calls.ExportCall<()> {
  edit_id = page_of(seeker, id).edit_to_undo else panic("no undo is offered")
  Server.posters.undo_edit(id, Seen.of(edit_id))
}

pub fn undo_last(seeker: TestClient, id: Str) { seeker.send(undoing(seeker, id)) }

test "a poster goes up once, even if it's sent again after a restart" with scenarios {
  play(() => {
    ann = joined("ann")
    same_call = ann.with_header("idempotency-key", "k1")
    id = posted(same_call)
    kill()
    start([])
    expect posted(same_call) == id
    expect ann.send(Server.board.list()).cards.size == 1
  })
}

test "a visitor can't read the board or put up a poster" with scenarios {
  play(() => {
    expect anonymous().send(Server.board.list()) fails e and e.kind is :signed_out
    expect page_of(anonymous(), posted(joined("ann"))) fails e and e.kind is :signed_out
    expect posted(anonymous()) fails e and e.kind is :signed_out
  })
}

test "nobody else can edit, call off or reopen a poster" with scenarios {
  play(() => {
    (ann, bo) = (joined("ann"), joined("bo"))
    id = posted(ann)
    expect set_reward(bo, id, 500.00) fails e and e.kind is :forbidden
    expect bo.send(Server.posters.call_off(id)) fails e and e.kind is :forbidden
    ann.send(Server.posters.call_off(id))
    expect bo.send(Server.posters.reopen(id)) fails e and e.kind is :forbidden
    expect set_reward(ann, id, 20.00) fails e and e.message == "This search has been called off."
  })
}

test "one member can't bury the board, or use up anyone else's room" with scenarios {
  play(() => {
    ann = joined("ann")
    for _ in 0..49 { _ = posted(ann) }

    // Neither calling one off nor a restart makes room.
    ann.send(Server.posters.call_off(posted(ann)))
    kill()
    start([])
    expect posted(ann) fails e and e.message.contains("50 posters")
    _ = posted(joined("bo"))
    wait(24h)
    _ = posted(ann)
  })
}

test "one member can't fill the server by saving over and over" with scenarios {
  set_time_limit(2m)
  play(() => {
    ann = joined("ann")
    id = posted(ann)
    same = page_of(ann, id).details
    saving = Server.posters.update(id, Edit.of(same, same))
    for _ in 1..2_000 { _ = ann.send(saving) }
    expect ann.post_call(saving).status() == 429

    // She can still sign in, read and sign out, and nobody else is held up.
    phone = signed_in("ann")
    expect page_of(phone, id).details == same and phone.post("/_calls/sign_out", "").status() == 204
    _ = posted(joined("bo"))
    wait(25h)
    _ = ann.send(saving)
  })
}

// ## Undoing an edit

fn title_of(member: TestClient, id: Str) -> Text { page_of(member, id).details.title }

const no_edit = "There's no edit to undo."

const edited_again =
  "This poster has been edited again, so nothing was undone. Read it again first."

test "an undo puts back everything that one save changed" with scenarios {
  play(() => {
    ann = joined("ann")
    first = Details { title: "Lamp shade", category: :home, area: "Leeds", reward: 10.00 }
    id = ann.send(Server.posters.post(first))
    edit_poster(ann, id, _ => Details { title: "Lamp", area: "York", reward: 100.00 })
    undo_last(ann, id)
    expect page_of(ann, id).details == first
  })
}

test "only the last edit is undone, and only once, however much later" with scenarios {
  play(() => {
    ann = joined("ann")
    id = posted(ann, "A")
    for title in ["B", "C", "C"] { retitle(ann, id, title) }
    set_photo(ann, id)
    photo = page_of(ann, id).photo_version else never
    kill()
    start([])
    wait(7 * 24h)

    undo = undoing(ann, id)
    ann.send(undo)
    expect title_of(ann, id) == "B" and page_of(ann, id).photo_version == photo
    expect page_of(ann, id).edit_to_undo is none
    expect ann.send(undo) fails e and e.message == no_edit

    retitle(ann, id, "D")
    undo_last(ann, id)
    expect title_of(ann, id) == "B"
  })
}

test "an undo is refused after another edit, even one that ends in the same words" with scenarios {
  play(() => {
    ann = joined("ann")
    id = posted(ann, "A")
    retitle(ann, id, "B")
    late = undoing(ann, id)
    if each(true, false) { undo_last(ann, id) } else { retitle(ann, id, "A") }
    retitle(ann, id, "B")
    expect ann.send(late) fails e and e.message == edited_again
    expect title_of(ann, id) == "B"
    undo_last(ann, id)
    expect title_of(ann, id) == "A"
  })
}

const raise_stays =
  "That edit raised the reward, which can't go below $20.00 now that there are tips. "
    + "So nothing was undone."

test "an undo that would shrink the reward once there's a tip changes nothing" with scenarios {
  play(() => {
    (ann, bo) = (joined("ann"), joined("bo"))
    id = posted(ann, reward: 10.00)
    edit_poster(ann, id, it => Details { ..it, title: "Lamp", reward: 20.00 })
    add_tip(bo, id)
    if each(true, false) { retract_tip(bo, id, 1) }

    before = page_of(ann, id)
    expect undo_last(ann, id) fails e and e.message == raise_stays
    expect page_of(ann, id) == before
  })
}

test "of a first tip and the undo of the raise that it saw, just one is saved" (seed: sim.Seed)
    with scenarios {
  play(() => {
    (ann, bo) = (joined("ann"), joined("bo"))
    id = posted(ann, reward: 10.00)
    set_reward(ann, id, 20.00)
    tipping = Server.tips.add(id, 20.00, [], Lead { text: "A lead" })
    accepted = race(seed, [ann.new_call(undoing(ann, id)), bo.new_call(tipping)])
    page = page_of(ann, id)
    expect accepted[0] != accepted[1]
    expect accepted == [page.details.reward == 10.00, page.tips.size == 1]
  })
}

test "of two undos and an edit at once, just one is saved" (seed: sim.Seed) with scenarios {
  play(() => {
    ann = joined("ann")
    id = posted(ann, "A")
    retitle(ann, id, "B")
    (seen, undo) = (page_of(ann, id).details, undoing(ann, id))
    editing = Server.posters.update(id, Edit.of(seen, Details { ..seen, title: "C" }))
    accepted = race(seed, [ann.new_call(undo), ann.new_call(undo), ann.new_call(editing)])
    expect accepted.count(it => it) == 1
    expect title_of(ann, id) == if accepted[2] { "C" } else { "A" }
    expect (page_of(ann, id).edit_to_undo is not none) == accepted[2]
  })
}

test "an undo is saved whole, even if the server crashes or its disk fails" with scenarios {
  set_time_limit(2m)
  play(() => {
    (ann, bo) = (joined("ann"), joined("bo"))
    id = posted(ann, reward: 20.00)
    set_reward(ann, id, 5.00)
    add_tip(bo, id)
    (same_call, call) = (ann.with_header("idempotency-key", "k1"), undoing(ann, id))
    _ = simulate(() => same_call.post_call(call))
    same_call.send(call)
    expect page_of(ann, id).details.reward == 20.00 and page_of(ann, id).edit_to_undo is none
    expect bo.send(Server.news.list()).size == 1
  })
}

test "nobody else can tell what an edit replaced, even by searching or guessing" with scenarios {
  set_time_limit(5m)
  two_worlds.run(play, worlds => {
    (admin, ann, bo) = (signed_in("admin"), invited("ann").0, invited("bo").0)
    (id, was) = (posted(ann), Details { title: "Lamp shade", reward: 10.00 })
    kite = Details { title: "Kite", description: "555-0142", area: "Leeds", reward: 20.00 }
    _ = worlds.secretly_either(
      owner: ann,
      outsiders: [copy bo, copy admin, anonymous()],
      () => ann.post_call(Server.posters.update(id, Edit.of(was, kite))),
      () => ann.post_call(Server.posters.update(id, Edit.of(was, Details { ..was, area: "York" }))),
    )
    edit_poster(ann, id, _ => was)

    take_every_part(bo, ann)
    for outsider in [copy bo, copy admin] {
      _ = outsider.post_call(undoing(ann, id))
      _ = outsider.post_call(Server.posters.update(id, Edit.of(kite, kite)))
      _ = outsider.post_call(Server.board.list(Search { words: "555-0142" }))
    }
  })
}

// ## Through the page

test "a seeker puts up a poster, once its reward is in range" with scenarios, test_tabs {
  play(() => {
    tab = joined("ann").open_tab("/")
    tab.click("Put up a poster")
    tab.type("What are you looking for?", "Lamp shade")
    tab.type("Reward", each("0.99", "500.01"))
    tab.click("Put it up")
    expect tab.is_visible("Name a reward from $1 to $500.")

    tab.type("Reward", "12.5")
    tab.click("Put it up")
    expect tab.texts(css(".poster .title")) == ["Lamp shade"]
    expect tab.texts(css(".poster .reward strong")) == ["$12.50"]
  })
}

test "an edit doesn't overwrite one from another device unasked" with scenarios, test_tabs {
  play(() => {
    ann = joined("ann")
    id = posted(ann)
    (laptop, phone) =
      (ann.open_tab("/posters/{id}"), ann.open_tab("/posters/{id}/edit", browser: "phone"))
    laptop.click("Edit poster")
    laptop.type("Reward", "15")
    phone.type("Reward", "12")
    laptop.click("Save")
    phone.click("Save")
    expect phone.has_text(css("body"), "while you were editing")
    expect laptop.texts(css(".reward strong")) == ["$15"]
  })
}

test "a seeker calls off a search, and reopens it" with scenarios, test_tabs {
  play(() => {
    ann = joined("ann")
    tab = ann.open_tab("/posters/{posted(ann)}")
    tab.click("Call off")
    tab.click("Keep looking")
    expect not tab.is_visible("Called off")
    tab.click("Call off")
    tab.click("Call it off")
    expect tab.is_visible("Called off") and not tab.is_visible("Edit poster")
    tab.click("Reopen the search")
    expect tab.is_visible("Edit poster")
  })
}

const undo_button = "Undo last edit"

test "a seeker gets back the description that they pasted over" with scenarios, test_tabs {
  play(() => {
    (ann, bo, description) = (joined("ann"), joined("bo"), "Green glass, 8 inches across")
    id = ann.send(Server.posters.post(Details { title: "Lamp shade", description, reward: 10.00 }))
    (seeker, tipster) = (ann.open_tab("/posters/{id}"), bo.open_tab("/posters/{id}"))
    expect not seeker.is_visible(undo_button)
    add_tip(bo, id)
    tips = page_of(bo, id).tips

    seeker.click("Edit poster")
    seeker.type("How would someone know it?", "asdf")
    seeker.click("Save")
    expect becomes_true(3s, () => tipster.is_visible("asdf"))
    again = undoing(ann, id)
    seeker.click(undo_button)
    expect seeker.is_visible("Your last edit was undone")
    wait(3s)
    for tab in [seeker, tipster] {
      expect tab.texts(css(".description")) == [description]
      expect tab.has_text(css(".poster"), ", edited ") and not tab.is_visible(undo_button)
    }

    expect page_of(bo, id).tips == tips and headlines(bo).is_empty()
    expect ann.send(again) fails e and e.message == no_edit
  })
}

test "a tipster hears once of an undo that raises the reward" with scenarios, test_tabs {
  play(() => {
    (ann, bo) = (joined("ann"), joined("bo"))
    id = posted(ann, reward: 20.00)
    set_reward(ann, id, 5.00)
    for _ in 0..2 { add_tip(bo, id) }
    tab = ann.open_tab("/posters/{id}")
    tab.click(undo_button)
    expect tab.texts(css(".reward strong")) == ["$20"]
    expect headlines(bo) == ["ann raised the reward to $20.00"]
  })
}

test "a seeker is told why a raise can't be undone once there's a tip" with scenarios, test_tabs {
  play(() => {
    ann = joined("ann")
    id = posted(ann, reward: 10.00)
    set_reward(ann, id, 20.00)
    add_tip(joined("bo"), id)
    tab = ann.open_tab("/posters/{id}")
    tab.click(undo_button)
    expect tab.is_visible(raise_stays) and tab.texts(css(".reward strong")) == ["$20"]
  })
}

test "a tab can only undo the edit that it shows" with scenarios, test_tabs {
  play(() => {
    ann = joined("ann")
    id = posted(ann, "A")
    retitle(ann, id, "B")
    (tab, title) = (ann.open_tab("/posters/{id}"), css(".poster .title"))
    retitle(ann, id, "C")
    if each(true, false) {
      expect tab.texts(title) == ["B"]
      tab.click(undo_button)
      expect tab.is_visible(edited_again) and title_of(ann, id) == "C"
    }

    expect becomes_true(3s, () => tab.texts(title) == ["C"])
    tab.click(undo_button)
    expect tab.texts(title) == ["B"]
  })
}

test "nobody else can undo an edit, or find what it replaced" with scenarios, test_tabs {
  play(() => {
    (ann, phone) = (joined("ann"), "555-0142")
    first = Details { title: "Lamp shade", description: "Call {phone}", reward: 10.00 }
    id = ann.send(Server.posters.post(first))
    edit_poster(ann, id, it => Details { ..it, description: "Green" })
    for other in [joined("bo"), signed_in("admin")] {
      tab = other.open_tab("/posters/{id}")
      expect tab.is_visible("Green") and not tab.is_visible(undo_button)
      expect not tab.received_text().contains(phone)
      expect other.send(Server.board.list(Search { words: phone })).cards.is_empty()
      expect other.send(undoing(ann, id)) fails e and e.message == "That isn't your poster."
    }
  })
}

test "an undo waits while the poster is called off or hidden" with scenarios, test_tabs {
  play(() => {
    (ann, admin) = (joined("ann"), signed_in("admin"))
    id = posted(ann, "A")
    retitle(ann, id, "B")
    (undo, tab) = (undoing(ann, id), ann.open_tab("/posters/{id}"))

    ann.send(Server.posters.call_off(id))
    expect becomes_true(3s, () => tab.is_visible("Called off")) and not tab.is_visible(undo_button)
    expect ann.send(undo) fails e and e.message == "This search has been called off."
    ann.send(Server.posters.reopen(id))

    hide_poster(admin, id)
    expect becomes_true(3s, () => tab.is_visible("Hidden")) and not tab.is_visible(undo_button)
    expect ann.send(undo) fails e and e.message == "Staff have hidden this poster."
    show_poster(admin, id)

    expect becomes_true(3s, () => tab.is_visible(undo_button))
    tab.click(undo_button)
    expect tab.texts(css(".poster .title")) == ["A"]
  })
}
