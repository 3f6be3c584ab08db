import test_tabs { css }
import server/scenarios { TestClient }
import ../share/money { Reward }
import ./account { joined, signed_in }
import ./finds { mark_tip }
import ./hunts { Hunt, lamp_hunt }
import ./ledger { debt_to, say }
import ./main { play }
import ./moderation { hide_poster, show_poster }
import ./posters { posted }
import ./tips { add_tip }

test "a poster shows how its seeker's searches have ended" with scenarios, test_tabs {
  play(() => {
    Hunt { id, ann, bo, cy, .. } = lamp_hunt()
    mark_tip(ann, id, 6)
    say(bo, debt_to(bo), :received)
    say(ann, debt_to(cy), :sent)
    (tipped, untipped) = (posted(ann), posted(ann))
    add_tip(bo, tipped)
    for given_up in [tipped, untipped] { ann.send(Server.posters.call_off(given_up)) }

    expect bo.open_tab("/posters/{posted(ann)}").texts(css(".record")) == [
      "ann has found 1 thing, and paid 1 of 3 shares.",
      "ann has called off 1 search that had tips.",
    ]

    // Being on Ann's trail isn't part of Bo's record as a seeker.
    expect ann.open_tab("/posters/{posted(bo)}").texts(css(".record")).is_empty()
  })
}

test "finders are ranked by their trails, and then by what they've earned"
    with scenarios, test_tabs {
  play(() => {
    Hunt { id, ann, di, .. } = lamp_hunt()
    mark_tip(ann, id, 6)
    for title in ["Teapot", "Kite"] {
      other = posted(di, title, 1.50)
      add_tip(ann, other)
      mark_tip(di, other, 1)
    }

    tab = ann.open_tab("/finders")
    expect tab.texts(css("td strong")) == ["ann", "bo", "cy", "di"]
    expect tab.texts(css("td + td")) == ["2", "$3.00", "1", "$6.68", "1", "$6.66", "1", "$6.66"]
  })
}

fn win_alone(finder: TestClient, seeker: TestClient, reward: Reward) {
  id = posted(seeker, reward: reward)
  add_tip(finder, id)
  mark_tip(seeker, id, 1)
}

fn m26_down_to(last: Int) -> List<Text> { List.filled_by(27 - last, i => Text("m{26 - i}")) }

test "only the top 25 finders are listed" with scenarios, test_tabs {
  set_time_limit(2m)
  play(() => {
    ann = joined("ann")
    for number in 1..=26 { win_alone(joined("m{number}"), ann, Usd.units(100 * number)) }
    expect ann.open_tab("/finders").texts(css("td strong")) == m26_down_to(2)

    win_alone(signed_in("m1"), ann, 1.00)
    tab = ann.open_tab("/finders")
    expect tab.texts(css("tbody tr:first-child :is(strong, td + td)")) == ["m1", "2", "$2.00"]
    expect tab.texts(css("td strong"))[1..] == m26_down_to(3)
  })
}

test "a poster doesn't count in anyone's record while it's hidden" with scenarios, test_tabs {
  play(() => {
    (ann, accomplice, admin) = (joined("ann"), joined("bo"), signed_in("admin"))
    (sham, given_up) = (posted(ann, reward: 500.00), posted(ann))
    for id in [copy sham, copy given_up] { add_tip(accomplice, id) }
    mark_tip(ann, sham, 1)
    say(accomplice, debt_to(accomplice), :received)
    ann.send(Server.posters.call_off(given_up))

    cy = joined("cy")
    for id in [copy sham, given_up] { hide_poster(admin, id) }
    expect cy.open_tab("/finders").texts(css("td strong")).is_empty()
    expect cy.open_tab("/posters/{posted(ann)}").texts(css(".record")).is_empty()

    show_poster(admin, sham)
    expect cy.open_tab("/finders").texts(css("td + td")) == ["1", "$500.00"]
    expect cy.open_tab("/posters/{posted(ann)}").texts(css(".record"))
      == ["ann has found 1 thing, and paid 1 of 1 share."]
  })
}
