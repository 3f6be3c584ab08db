// Scenes of the map of trails. site/src/map_layout.tests checks where its pins and strings go.
import test_tabs { BrowserTab, css }
import server/scenarios { TestClient, becomes_true }
import ./account { joined }
import ./finds { mark_tip }
import ./hunts { Hunt, hunt_with_hidden_start, joined_hunt, lamp_hunt }
import ./main { play }
import ./posters { posted }
import ./tips { add_tip, retract_tip, shown_shares }

test "the map lights the trail that's picked, and says what it would pay"
    with scenarios, test_tabs {
  play(() => {
    Hunt { id, ann, ed, .. } = lamp_hunt()
    tab = ed.open_tab("/posters/{id}")
    (lit, shares) =
      (css(".corkboard .pin.on-trail"), css("#trail-map .shares :is(.name, strong, small)"))
    expect tab.texts(lit) == ["1", "2", "5", "6", "7"]
      and tab.count(css(".corkboard > svg > path")) == 7
    expect tab.texts(shares) == ["cy", "$5.00", "bo", "$5.00", "di", "$5.00", "ed", "$5.00"]

    tab.click("Trail to tip 3, by ed")
    expect tab.texts(lit) == ["1", "3"] and tab.texts(shares) == ["cy", "$10.00", "ed", "$10.00"]

    // Tip 1 is in the first column and row, and tip 3 in the second of each.
    expect tab.count(css("svg > path.on-trail")) == 2
    expect tab.attribute(css("svg > path.on-trail:last-of-type"), "d")
      == "M 126 30 L 174 30 L 174 92 L 222 92"

    mark_tip(ann, id, 4)
    expect becomes_true(3s, () => tab.texts(lit) == ["4"]) and tab.texts(shares).is_empty()
  })
}

fn strings(tab: BrowserTab, kind: Str) -> List<Text> {
  pairs = List.filled_by(8 * 8, i => Text("{i / 8}-{i % 8}"))
  pairs.filter(pair => tab.count(css("path{kind}[data-tips='{pair}']")) == 1)
}

test "a picked pin lights every string of its trail, and no other" with scenarios, test_tabs {
  play(() => {
    Hunt { id, ed, .. } = joined_hunt()
    tab = ed.open_tab("/posters/{id}")
    tab.press_in("Trail to tip 5, by ed", "enter")
    expect tab.texts(css(".corkboard .pin")).sorted() == ["1", "2", "3", "4", "5", "6"]
    expect tab.texts(css(".corkboard .pin.on-trail")).sorted() == ["1", "2", "3", "4", "5"]
    expect strings(tab, ".on-trail") == ["0-1", "0-4", "1-2", "1-3", "2-5", "3-5", "4-5"]
    expect strings(tab, ":not(.on-trail)") == ["1-6", "3-6"]
    expect shown_shares(tab, "#trail-map")
      == ["bo", "$2.50", "cy", "$2.50", "di", "$2.50", "ed", "$2.53"]
  })
}

test "the map draws a credit differently from building on a tip" with scenarios, test_tabs {
  play(() => {
    Hunt { id, ann, ed, .. } = hunt_with_hidden_start()
    mark_tip(ann, id, 4, [2])
    tab = ed.open_tab("/posters/{id}")
    expect tab.texts(css(".corkboard .pin.on-trail")) == ["1", "2", "3", "4"]
    expect strings(tab, ".on-trail") == ["0-1", "0-3", "1-2", "3-4"]
    expect strings(tab, ".credit") == ["2-4"] and strings(tab, ":not([class])") == ["0-5"]
  })
}

test "the map doesn't offer a trail that ends in a retracted tip" with scenarios, test_tabs {
  play(() => {
    Hunt { id, ed, .. } = lamp_hunt()
    retract_tip(ed, id, 7)
    tab = ed.open_tab("/posters/{id}")
    expect tab.is_visible("If tip 6 is the one that works")
      and tab.is_disabled("Trail to tip 7, by ed")
  })
}

test "the list indents a chain up to its fifth tip, and the map leads to a tip in it"
    with scenarios, test_tabs {
  play(() => {
    (ann, bo) = (joined("ann"), joined("bo"))
    id = posted(ann)
    add_tip(bo, id)
    for parent in 1..=6 { add_tip(bo, id, on: [parent]) }
    tab = ann.open_tab("/posters/{id}")
    tab.resize(1280, 800)
    lefts = List.filled_by(7, i => tab.bounding_box(css("#tip-{i + 1}")).x)
    expect lefts[0] < lefts[1] < lefts[2] < lefts[3] < lefts[4]
    expect lefts[5] == lefts[4] and lefts[6] == lefts[4]

    tab.click("Trail to tip 3, by bo")
    tab.click("Read tip 3")
    expect tab.is_focused(css("#tip-3"))
  })
}

// ## Where a long map opens

// Bo and Cy add 40 tips, which make one chain or else are all fresh.
fn long_hunt(ann: TestClient, is_chain: Bool) -> Text {
  (id, tipsters) = (posted(ann), [joined("bo"), joined("cy")])
  for i in 0..40 {
    add_tip(tipsters[i % 2], id, on: if is_chain and i > 0 { [i] } else { [] })
  }

  id
}

fn is_pin_in_view(tab: BrowserTab, number: Int) -> Bool {
  map = tab.bounding_box(css(".corkboard"))
  pin = tab.bounding_box(css("[aria-label^='Trail to tip {number},']"))
  map.x <= pin.x <= map.x + map.width - pin.width
    and map.y <= pin.y <= map.y + map.height - pin.height
}

fn is_at_top(tab: BrowserTab) -> Bool { tab.bounding_box(css("body")).y == 0.0 }

test "a long map opens at the pin whose shares it shows, and the page stays at its top"
    with scenarios, test_tabs {
  set_time_limit(2m)
  play(() => {
    ann = joined("ann")
    _ = long_hunt(ann, is_chain: each(true, false))
    tab = ann.open_tab("/")
    tab.resize(each(1280, 320), 640)
    tab.click("Lamp shade")
    expect tab.is_visible("If tip 40 is the one that works")
    expect is_pin_in_view(tab, 40) and is_at_top(tab)
    tab.reload()
    expect is_pin_in_view(tab, 40) and is_at_top(tab)
  })
}

test "a long map moves to the winner's pin, but not for a pick or a new tip"
    with scenarios, test_tabs {
  set_time_limit(2m)
  play(() => {
    ann = joined("ann")
    id = long_hunt(ann, is_chain: true)
    tab = ann.open_tab("/posters/{id}")
    tab.click("Trail to tip 36, by cy")
    expect is_pin_in_view(tab, 36) and is_pin_in_view(tab, 40)

    tab.reload()
    tab.scroll_by(css(".corkboard"), -10_000.0, 0.0)
    add_tip(joined("di"), id, on: [40])
    expect becomes_true(3s, () => tab.is_visible("If tip 41 is the one that works"))
    expect is_pin_in_view(tab, 1)

    mark_tip(ann, id, 20)
    expect becomes_true(3s, () => tab.is_visible("The winning trail")) and is_pin_in_view(tab, 20)
    later = ann.open_tab("/posters/{id}")
    expect is_pin_in_view(later, 20) and is_at_top(later)
  })
}

test "a link to a tip still opens at that tip, with the map scrolled" with scenarios, test_tabs {
  set_time_limit(2m)
  play(() => {
    ann = joined("ann")
    _ = long_hunt(ann, is_chain: true)
    tab = ann.open_tab("/news")
    tab.click(css("a[href$='#tip-10']"))
    expect 0.0 < tab.bounding_box(css("#tip-10")).y < 200.0 and is_pin_in_view(tab, 40)
  })
}
