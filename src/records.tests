import test_tabs { css }
import server/scenarios
import ./finds { Hunt, lamp_hunt, mark_tip }
import ./ledger { debt_to, say }
import ./main { play }
import ./posters { posted }
import ./tips { add_tip }

test "a poster shows how its seeker's searches have ended" with scenarios, test_tabs {
  play(() => {
    Hunt { id, ann, bo, cy, .. } = lamp_hunt()
    mark_tip(ann, id, 6)
    say(bo, debt_to(bo), :received)
    say(ann, debt_to(cy), :sent)
    (tipped, untipped) = (posted(ann), posted(ann))
    add_tip(bo, tipped)
    for given_up in [tipped, untipped] { ann.send(Server.posters.call_off(given_up)) }

    expect bo.open_tab("/posters/{posted(ann)}").texts(css(".record")) == [
      "ann has found 1 thing, and paid 1 of 3 shares.",
      "ann has called off 1 search that had tips.",
    ]

    // Being on Ann's trail isn't part of Bo's record as a seeker.
    expect ann.open_tab("/posters/{posted(bo)}").texts(css(".record")).is_empty()
  })
}

test "finders are ranked by their trails, and then by what they've earned"
    with scenarios, test_tabs {
  play(() => {
    Hunt { id, ann, di, .. } = lamp_hunt()
    mark_tip(ann, id, 6)
    for title in ["Teapot", "Kite"] {
      other = posted(di, title, 1.50)
      add_tip(ann, other)
      mark_tip(di, other, 1)
    }

    tab = ann.open_tab("/finders")
    expect tab.texts(css("td strong")) == ["ann", "bo", "cy", "di"]
    expect tab.texts(css("td + td")) == ["2", "$3.00", "1", "$6.68", "1", "$6.66", "1", "$6.66"]
  })
}
