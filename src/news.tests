import calls
import test_tabs { css }
import server/saved_state
import server/scenarios { TestClient, anonymous, becomes_true, checkpoint, kill, start, wait }
import server/two_worlds
import ../share/lead { Reply }
import ./access { take_every_part }
import ./account { joined, signed_in }
import ./finds { mark_tip }
import ./hunts { Hunt, lamp_hunt }
import ./ledger { debt_to, say }
import ./main { play }
import ./moderation { hide_poster, show_poster }
import ./people { invited }
import ./posters { page_of, posted, set_reward }
import ./replies { reply_to_tip }
import ./tips { add_tip, edit_tip }

pub fn headlines(member: TestClient) -> List<Text> {
  member.open_tab("/news").texts(css(".news a"))
}

test "each member hears once of what concerns them, newest first" with scenarios, test_tabs {
  play(() => {
    Hunt { id, ann, bo, ed, .. } = lamp_hunt()
    add_tip(ed, id, on: [4])
    reply_to_tip(ann, id, 4, Reply { verdict: :dead_end })
    set_reward(ann, id, 25.00)
    mark_tip(ann, id, 6)
    say(ann, debt_to(bo), :sent)
    say(bo, debt_to(bo), :received)

    expect headlines(bo) == [
      "ann has sent your share",
      "ann found it, and owes you $8.34",
      "ann raised the reward to $25.00",
      "ed built on your tip",
      "di built on your tip",
    ]
    expect headlines(ed) == [
      "ann found it, but your tips weren't on the winning trail",
      "ann raised the reward to $25.00",
      "ann replied to your tip",
    ]
    for_ann = headlines(ann)
    expect for_ann.size == 9
      and for_ann[..2] == ["bo has received their share", "ed gave you a tip"]
  })
}

test "tipsters hear when a search is called off or reopened" with scenarios, test_tabs {
  play(() => {
    Hunt { id, ann, ed, .. } = lamp_hunt()
    ann.send(Server.posters.call_off(id))
    ann.send(Server.posters.reopen(id))
    expect headlines(ed) == ["ann reopened the search", "ann called off the search"]
  })
}

test "news is counted until it's read, and leads to its tip" with scenarios, test_tabs {
  play(() => {
    (ann, bo) = (joined("ann"), joined("bo"))
    (id, tab) = (posted(ann), ann.open_tab("/"))
    add_tip(bo, id)
    read_id = ann.send(Server.news.list())[0].id
    for _ in 0..2 { add_tip(bo, id) }
    ann.send(Server.news.mark_read(read_id))
    wait(3s)
    expect tab.texts(css("nav .count")) == ["2"]

    tab.click(css("nav a[href='/news']"))
    expect becomes_true(3s, () => tab.count(css("nav .count")) == 0)
    expect tab.count(css(".news li")) == 3 and tab.count(css(".news .new")) == 2
    tab.click(css(".news li:first-child a"))
    expect tab.address() == "/posters/{id}#tip-3"
  })
}

type Reading = board_and_news | board_and_back | board_more_and_back | news_link | item

test "news that arrives is shown as new, and is read once News is opened again or it's followed"
    with scenarios, test_tabs {
  play(() => {
    (ann, bo) = (joined("ann"), joined("bo"))
    id = posted(ann)
    for _ in 0..3 { add_tip(bo, id) }
    tab = ann.open_tab("/news")
    expect becomes_true(3s, () => tab.count(css("nav .count")) == 0)
    expect tab.texts(css(".news .badge")) == ["New", "New", "New"]

    add_tip(bo, id)
    expect becomes_true(1s, () => tab.count(css(".news .badge", text: "New")) == 4)
    wait(1s)
    news_link = css("nav a[href='/news']")
    reading = each(Reading.all)
    if reading is not (:news_link | :item) { tab.click("Board") }
    if reading is :board_more_and_back { add_tip(bo, id) }
    match reading {
      :board_and_news | :news_link => tab.click(news_link)
      :board_and_back | :board_more_and_back => tab.back()
      :item => tab.click(css(".news li:first-child a"))
    }

    wait(3s)
    expect tab.count(css("nav .count")) == 0
    kill()
    start([])
    expect ann.send(Server.news.unread_count()) == 0
  })
}

// What others can do that concerns Ann. She and Mal each have a tip on the other's poster, and each
// owes the other a share.
type Deed =
  | tip
  | edit_tip
  | build_on
  | reply
  | raise
  | call_off
  | reopen
  | mark
  | send_share
  | receive_share
  | hide_poster
  | show_poster

type Screen =
  | board
  | news
  | rewards
  | finders
  | people
  | account
  | new
  | her_poster
  | her_edit
  | his_poster

// Ann leaves these screens showing while the others act. Returns whether she asked to save
// anything.
fn saves_by_itself(screens: [Screen], deeds: [Deed]) -> Bool {
  ((ann, ann_id), mal, admin) = (invited("ann", :staff), joined("mal"), signed_in("admin"))
  setting_up = checkpoint()
  for (seeker, finder) in [(copy ann, copy mal), (copy mal, copy ann)] {
    id = posted(seeker)
    add_tip(finder, id)
    mark_tip(seeker, id, 1)
  }

  (hers, his) = (posted(ann), posted(mal))
  add_tip(mal, hers)
  reply_to_tip(ann, hers, 1, Reply {})
  add_tip(ann, his)

  // The server logs each request to save, even one that it refuses.
  ann_asks: Text = "caller {ann_id}"
  expect setting_up.was_logged(ann_asks)

  for screen in screens {
    _ = ann.open_tab(match screen {
      :board => "/"
      :her_poster => "/posters/{hers}"
      :her_edit => "/posters/{hers}/edit"
      :his_poster => "/posters/{his}"
      else => "/{screen.name}"
    })
  }

  wait(2s)
  untouched = checkpoint()
  for i, deed in deeds {
    match deed {
      :tip => add_tip(mal, hers)
      :edit_tip => edit_tip(mal, hers, 1, "Reworded {i}")
      :build_on => add_tip(admin, his, on: [1])
      :reply => reply_to_tip(mal, his, 1, Reply { note: "Reply {i}" })
      :raise => set_reward(mal, his, page_of(mal, his).details.reward + 1)
      :call_off => mal.send(Server.posters.call_off(his))
      :reopen => mal.send(Server.posters.reopen(his))
      :mark => mark_tip(mal, his, 1)
      :send_share => say(mal, debt_to(ann), :sent)
      :receive_share => say(mal, debt_to(mal), :received)
      :hide_poster => hide_poster(admin, hers)
      :show_poster => show_poster(admin, hers)
    } catch calls.CallError(refusal) {
      expect refusal.kind is :forbidden  // An earlier deed may have ruled this one out.
    }

    wait(2s)
  }

  untouched.was_logged(ann_asks)
}

test "no screen that's left showing asks to save anything, while others do each thing in turn"
    with scenarios, test_tabs {
  set_time_limit(3m)
  play(() => { expect not saves_by_itself(Screen.all, Deed.all) })
}

type Deeds = List<Deed> where 1 <= it.size <= 6

test "whatever others do, a screen that's left showing asks to save nothing" (
  screen: Screen,
  deeds: Deeds,
) with scenarios, test_tabs {
  set_time_limit(2m)
  play(() => { expect not saves_by_itself([screen], deeds) })
}

test "of one sender's notices, a member keeps the newest hundred" {
  var db = State {}, tx = saved_state.fake_tx("bo", Moment.epoch())
  for number in 1..=102 { tell(edit db, edit tx, "ann", "lamp", :tipped(number)) }
  kept = db.notices.all().values()
  expect kept.size == 100 and kept[0].event is :tipped(3)
}

test "one member can't wipe out your unread news of the others" with scenarios {
  play(() => {
    Hunt { id, ann, bo, cy, .. } = lamp_hunt()
    mark_tip(ann, id, 6)
    cys = posted(cy)
    add_tip(bo, cys)
    for _ in 0..50 {
      cy.send(Server.posters.call_off(cys))
      cy.send(Server.posters.reopen(cys))
    }

    expect bo.send(Server.news.list()).any(item => item.event is :won(_))
  })
}

type Sender = bo | cy | di
data Burst { sender: Sender, size: u8, is_read: Bool }

test "whatever the others send, each of three senders keeps a third of the room for unread news" (
  bursts: [Burst; 5],
) {
  var db = State {}, unread = List<(Sender, Int)>(), total = 0
  for burst in bursts {
    for _ in 0..burst.size {
      total += 1
      var tx = saved_state.fake_tx(burst.sender.name, Moment.epoch() + 1s * total)
      tell(edit db, edit tx, "ann", "lamp", :tipped(total))
      unread.push((burst.sender, total))
    }

    if burst.is_read and db.notices.all().keys().last() is some(newest) {
      mark_read(backend.fake_user("ann"), edit db, newest.1)
      unread.clear()
    }
  }

  kept = db.notices.all().values().map(notice => notice.event)
  expect kept.size == min(total, 100)
  for sender in Sender.all {
    theirs = unread.filter(it => it.0 == sender).reversed()
    for (_, number) in theirs.first_items(if unread.size <= 100 { 100 } else { 33 }) {
      expect kept.has(:tipped(number))
    }
  }
}

test "nobody can tell how much of your news you've read, not even an admin" with scenarios {
  set_time_limit(5m)
  two_worlds.run(play, worlds => {
    (admin, bo) = (signed_in("admin"), invited("bo").0)
    take_every_part(admin, bo)
    items = bo.send(Server.news.list())
    _ = worlds.secretly_either(
      owner: bo,
      outsiders: [admin, anonymous()],
      () => bo.post_call(Server.news.mark_read(items[0].id)),
      () => bo.post_call(Server.news.mark_read(items[2].id)),
    )
  })
}
