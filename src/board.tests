import tasks
import test_tabs { BrowserTab, css }
import server/scenarios { wait }
import ../share/lead { Lead }
import ../share/split { Share }
import ./account { joined }
import ./finds { mark_tip }
import ./main { play }
import ./posters { posted }
import ./state { Find, Status, Tip }
import ./tips { add_tip }

pub fn titles(tab: BrowserTab) -> List<Text> {
  wait(1s)
  tab.texts(css(".wall .title"))
}

fn found_by(tab: BrowserTab, typed: Str) -> List<Text> {
  tab.type("Search", typed)
  titles(tab)
}

// Returns Ann's tab. She has two posters, and has given tips on two of Bo's.
fn busy_board() -> BrowserTab {
  (ann, bo) = (joined("ann"), joined("bo"))
  lamp = posted(ann, "Lamp shade", 9.00)
  ann.send(Server.posters.call_off(posted(ann, "Kite")))
  _ = bo.send(Server.posters.post(Details {
    title: "Café cups",
    description: "Green rims",
    category: :home,
    reward: 5.00,
  }))

  (belt, teapot) = (posted(bo, "Green belt", 7.50), posted(bo, "Teapot"))
  add_tip(bo, lamp)
  for id in [copy belt, belt, copy teapot] { add_tip(ann, id) }
  mark_tip(bo, teapot, 1)
  ann.open_tab("/")
}

test "each section lists its own posters, newest first" with scenarios, test_tabs {
  play(() => {
    tab = busy_board()
    expect titles(tab) == ["Green belt", "Café cups", "Lamp shade"]
    expect tab.texts(css(".wall strong")) == ["$7.50", "2 tips", "$5", "No tips", "$9", "1 tip"]
    tab.click("Found")
    expect titles(tab) == ["Teapot"]
    tab.click("My posters")
    expect titles(tab) == ["Kite", "Lamp shade"] and tab.texts(css(".stamp")) == ["Called off"]
    tab.click("My tips")
    expect titles(tab) == ["Teapot", "Green belt"]
  })
}

test "the board is sorted, searched and narrowed to a category" with scenarios, test_tabs {
  play(() => {
    tab = busy_board()
    tab.type("Order", "Biggest reward")
    expect titles(tab) == ["Lamp shade", "Green belt", "Café cups"]
    tab.type("Order", "Fewest tips")
    expect titles(tab) == ["Café cups", "Lamp shade", "Green belt"]

    tab.type("Search", "GREEN cafe")
    expect titles(tab) == ["Café cups"]
    tab.type("Search", "green")
    expect titles(tab) == ["Café cups", "Green belt"]
    tab.type("Category", "Home")
    expect titles(tab) == ["Café cups"]
    tab.type("Search", "teapot")
    expect titles(tab).is_empty() and tab.is_visible("No poster here matches that.")
  })
}

test "a search looks in the title, description and area, and ties list the newest first"
    with scenarios, test_tabs {
  play(() => {
    ann = joined("ann")
    for details in [
      Details { title: "Lamp shade", description: "Green glass", area: "Leeds", reward: 10.00 },
      Details { title: "Teapot", area: "Leeds", reward: 20.00 },
      Details { title: "Kite", area: "York", reward: 10.00 },
    ] {
      _ = ann.send(Server.posters.post(details))
    }

    tab = ann.open_tab("/")
    expect found_by(tab, "leeds") == ["Teapot", "Lamp shade"]
    expect found_by(tab, "leeds green lamp") == ["Lamp shade"]
    expect found_by(tab, "york lamp").is_empty()

    tab.type("Search", "")
    tab.type("Order", "Biggest reward")
    expect titles(tab) == ["Teapot", "Kite", "Lamp shade"]
    tab.type("Order", "Fewest tips")
    expect titles(tab) == ["Kite", "Teapot", "Lamp shade"]
  })
}

test "punctuation at either end of a typed word is ignored" with scenarios, test_tabs {
  play(() => {
    ann = joined("ann")
    everything: List<Text> = ["C++ primer", "Part AB-12, 3.5 inch", "Green lamp shade"]
    for title in everything.reversed() { _ = posted(ann, title) }
    tab = ann.open_tab("/")
    for typed in ["shade, green", `"lamp shade"`, "“shade lamp”", "(green)", "lamp , shade?"] {
      expect found_by(tab, typed) == ["Green lamp shade"]
    }

    for typed in ["AB-12,", "3.5."] { expect found_by(tab, typed) == ["Part AB-12, 3.5 inch"] }
    expect found_by(tab, "c++!") == ["C++ primer"]
    for typed in ["green, primer", "3,5"] { expect found_by(tab, typed).is_empty() }
    expect found_by(tab, "?") == everything
  })
}

test "the second page starts where the first ends, and a new search starts over"
    with scenarios, test_tabs {
  play(() => {
    ann = joined("ann")
    for number in 1..=26 { _ = posted(ann, "Thing {number}") }
    tab = ann.open_tab("/?page={each(2, 99)}")
    expect titles(tab) == ["Thing 2", "Thing 1"]
    tab.type("Search", "thing")
    expect titles(tab).size == 24 and titles(tab)[23] == "Thing 3"
  })
}

test "an empty board says so" with scenarios, test_tabs {
  play(() => {
    expect joined("ann").open_tab("/").has_text(css(".empty"), "Nothing is wanted")
  })
}

test "only the start of a very long search counts" with scenarios {
  play(() => {
    ann = joined("ann")
    _ = posted(ann, "Lamp shade")
    words = "lamp ".repeat(80) + "teapot"
    expect ann.send(Server.board.list(Search { words })).cards.size == 1
  })
}

// ## Punctuation

// None of these words is in another.
table Thing | word: Str {
  lamp      | "lamp"
  decimal   | "3.5"
  european  | "3,5"
  plus      | "c++"
  sharp     | "c#"
  owned     | "bo's"
  negative  | "-12"
  dozen     | "*12"
  sentence  | "a(b)c!d?e:f;g"
}

const ignored = ",.:;?!()[]\{}\"'‘’‚“”„\u{201b}\u{201f}，。、：；？！（）「」『』【】〈〉《》¿¡،؛؟।"

fn ignored_marks(picks: [u8]) -> Text {
  marks = ignored.chars.map(c => Text("{c}"))
  picks.map(pick => marks[Int(pick) % marks.size]).join("")
}

fn ids_found(db: State, words: Str) -> List<Text> {
  list(backend.fake_user("cy"), db, Search { words }).cards.map(card => card.id).sorted()
}

// Each poster's id is its title.
fn board_of(titles: [Text]) -> State {
  var db = State {}
  for title in titles {
    details = Details { title, reward: 10.00 }
    db.posters.put(title, Poster { seeker_id: "ann", details, posted_at: Moment.epoch() })
  }

  db
}

type Marks = List<u8> where it.size <= 4
data TypedWord { before: Marks, thing: Thing?, after: Marks }
type TypedWords = List<TypedWord> where it.size <= 3

test "a search finds just the posters that have its words, whatever punctuation is round them" (
  shelves: [[Thing; 3]; 8],
  typed: TypedWords,
) {
  words = typed.map(it => {
    Text("{ignored_marks(it.before)}{it.thing?.word else ""}{ignored_marks(it.after)}")
  })

  wanted = typed.filter_map(it => it.thing)
  fitting = shelves.filter(shelf => wanted.all(thing => shelf.has(thing)))
  expect ids_found(board_of(shelves.map(title_for)), words.join(" "))
    == Set.of(fitting.map(title_for)).keys().sorted()
}

fn title_for(shelf: [Thing; 3]) -> Text { shelf.map(thing => Text(thing.word)).join(" ") }

test "any other character counts at the end of a word, and they all count inside one" {
  db = board_of(["lamp"])
  for c in (ignored + "#$%&*+-/<=>@\\^_`|~«»€°").chars {
    is_ignored = ignored.contains("{c}")
    for typed in ["{c}lamp", "lamp{c}"] {
      expect (typed, ids_found(db, typed).size) == (typed, if is_ignored { 1 } else { 0 })
    }

    expect ids_found(db, "la{c}mp").is_empty()
  }
}

// ## A large board

// A request may use 256 MiB. This stands in for that, so that a test needs fewer posters.
pub const little_memory = tasks.Limits { memory: 2_000_000 }

// A thousand posters of Ann's, with 8 MB of words in all. Bo's tip has found every other one.
pub fn wordy_board() -> State {
  details = Details { title: "Lamp shade", description: "💡".repeat(2_000), reward: 10.00 }
  (time, shares) = (Moment.epoch(), [Share { person_id: "bo", amount: 10.00 }])
  find = Find { tip: 1, shares, thanks: "", found_at: time }
  tip = Tip { author_id: "bo", parents: [], lead: Lead { text: "A lead" }, posted_at: time }

  var db = State {}
  for number in 0..1_000 {
    status: Status = if number % 2 == 0 { :open } else { :found(find) }
    db.posters.insert("{number}", Poster { seeker_id: "ann", details, posted_at: time, status })
    db.tips.insert(("{number}", 1), tip)
  }

  db
}

test "the board opens when its posters' words wouldn't all fit in a request's memory" {
  db = wordy_board()
  results = tasks.isolated(limits: little_memory, () => list(backend.fake_user("cy"), db))
  expect results.cards.size == 24 and results.page_count == 21
}
