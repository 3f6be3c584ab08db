import test_tabs { css }
import server/scenarios { TestClient, anonymous, kill, start, wait }
import ../share/details { Title }
import ../share/money { Reward }
import ./account { joined, signed_in }
import ./board
import ./main { play }
import ./poster_page { PosterPage }

// Puts up a poster, and returns its id.
pub fn posted(seeker: TestClient, title: Title = "Lamp shade", reward: Reward = 10.00) -> Text {
  seeker.send(Server.posters.post(Details { title, reward }))
}

pub fn page_of(member: TestClient, id: Str) -> PosterPage {
  member.send(Server.poster_page.get(id))
}

pub fn set_reward(member: TestClient, id: Str, reward: Reward) {
  seen = page_of(member, id).details
  _ = member.send(Server.posters.update(id, Edit.of(seen, Details { ..seen, reward })))
}

test "a poster goes up once, even if it's sent again after a restart" with scenarios {
  play(() => {
    ann = joined("ann")
    same_call = ann.with_header("idempotency-key", "k1")
    id = posted(same_call)
    kill()
    start([])
    expect posted(same_call) == id
    expect ann.send(Server.board.list()).cards.size == 1
  })
}

test "a visitor can't read the board or put up a poster" with scenarios {
  play(() => {
    expect anonymous().send(Server.board.list()) fails e and e.kind is :signed_out
    expect page_of(anonymous(), posted(joined("ann"))) fails e and e.kind is :signed_out
    expect posted(anonymous()) fails e and e.kind is :signed_out
  })
}

test "nobody else can edit, call off or reopen a poster" with scenarios {
  play(() => {
    (ann, bo) = (joined("ann"), joined("bo"))
    id = posted(ann)
    expect set_reward(bo, id, 500.00) fails e and e.kind is :forbidden
    expect bo.send(Server.posters.call_off(id)) fails e and e.kind is :forbidden
    ann.send(Server.posters.call_off(id))
    expect bo.send(Server.posters.reopen(id)) fails e and e.kind is :forbidden
    expect set_reward(ann, id, 20.00) fails e and e.message == "This search has been called off."
  })
}

test "one member can't bury the board, or use up anyone else's room" with scenarios {
  play(() => {
    ann = joined("ann")
    for _ in 0..49 { _ = posted(ann) }

    // Neither calling one off nor a restart makes room.
    ann.send(Server.posters.call_off(posted(ann)))
    kill()
    start([])
    expect posted(ann) fails e and e.message.contains("50 posters")
    _ = posted(joined("bo"))
    wait(24h)
    _ = posted(ann)
  })
}

test "one member can't fill the server by saving over and over" with scenarios {
  set_time_limit(2m)
  play(() => {
    ann = joined("ann")
    id = posted(ann)
    same = page_of(ann, id).details
    saving = Server.posters.update(id, Edit.of(same, same))
    for _ in 1..2_000 { _ = ann.send(saving) }
    expect ann.post_call(saving).status() == 429

    // She can still sign in, read and sign out, and nobody else is held up.
    phone = signed_in("ann")
    expect page_of(phone, id).details == same and phone.post("/_calls/sign_out", "").status() == 204
    _ = posted(joined("bo"))
    wait(25h)
    _ = ann.send(saving)
  })
}

// ## Through the page

test "a seeker puts up a poster, once its reward is in range" with scenarios, test_tabs {
  play(() => {
    tab = joined("ann").open_tab("/")
    tab.click("Put up a poster")
    tab.type("What are you looking for?", "Lamp shade")
    tab.type("Reward", each("0.99", "500.01"))
    tab.click("Put it up")
    expect tab.is_visible("Name a reward from $1 to $500.")

    tab.type("Reward", "12.5")
    tab.click("Put it up")
    expect tab.texts(css(".poster .title")) == ["Lamp shade"]
    expect tab.texts(css(".poster .reward strong")) == ["$12.50"]
  })
}

test "an edit doesn't overwrite one from another device unasked" with scenarios, test_tabs {
  play(() => {
    ann = joined("ann")
    id = posted(ann)
    (laptop, phone) =
      (ann.open_tab("/posters/{id}"), ann.open_tab("/posters/{id}/edit", browser: "phone"))
    laptop.click("Edit poster")
    laptop.type("Reward", "15")
    phone.type("Reward", "12")
    laptop.click("Save")
    phone.click("Save")
    expect phone.has_text(css("body"), "while you were editing")
    expect laptop.texts(css(".reward strong")) == ["$15"]
  })
}

test "a seeker calls off a search, and reopens it" with scenarios, test_tabs {
  play(() => {
    ann = joined("ann")
    tab = ann.open_tab("/posters/{posted(ann)}")
    tab.click("Call off")
    tab.click("Keep looking")
    expect not tab.is_visible("Called off")
    tab.click("Call off")
    tab.click("Call it off")
    expect tab.is_visible("Called off") and not tab.is_visible("Edit poster")
    tab.click("Reopen the search")
    expect tab.is_visible("Edit poster")
  })
}
