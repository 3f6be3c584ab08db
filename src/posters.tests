import test_tabs { css }
import server/scenarios { TestClient, anonymous, kill, start }
import ../share/details { Title }
import ../share/money { Reward }
import ./account { joined }
import ./board
import ./main { play }

// Puts up a poster, and returns its id.
pub fn posted(seeker: TestClient, title: Title = "Lamp shade", reward: Reward = 10.00) -> Text {
  seeker.send(Server.posters.post(Details { title, reward }))
}

test "a poster goes up once, even if it's sent again after a restart" with scenarios {
  play(() => {
    ann = joined("ann")
    same_call = ann.with_header("idempotency-key", "k1")
    id = posted(same_call)
    kill()
    start([])
    expect posted(same_call) == id
    expect ann.send(Server.board.list()).size == 1
  })
}

test "a visitor can't read the board or put up a poster" with scenarios {
  play(() => {
    expect anonymous().send(Server.board.list()) fails e and e.kind is :signed_out
    expect posted(anonymous()) fails e and e.kind is :signed_out
  })
}

// ## Through the page

test "a seeker puts up a poster, once its reward is in range" with scenarios, test_tabs {
  play(() => {
    tab = joined("ann").open_tab("/")
    tab.click("Put up a poster")
    tab.type("What are you looking for?", "Lamp shade")
    tab.type("Reward", each("0.99", "500.01"))
    tab.click("Put it up")
    expect tab.is_visible("Name a reward from $1 to $500.")

    tab.type("Reward", "12.5")
    tab.click("Put it up")
    expect tab.texts(css(".poster .title")) == ["Lamp shade"]
    expect tab.texts(css(".poster .reward strong")) == ["$12.50"]
  })
}
