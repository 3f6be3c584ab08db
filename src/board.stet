// The board, which every member can read and search.
import text_search
import unicode
import server/backend { User }
import ../share/details { Category, Details }
import ./access
import ./names
import ./state { Poster, Stage, State }

pub type Section = open | found | mine | helping | hidden
pub type Order = newest | biggest_reward | fewest_tips

pub data Search {
  section: Section = :open,
  words: Text = "",
  category: Category? = none,
  order: Order = :newest,
  page: Int = 1,
}

pub data Card {
  key id: Text,
  details: Details,
  photo_version: Text?,
  stage: Stage,
  seeker: Text,
  posted_at: Moment,
  tip_count: Int,
}

pub data Results { cards: List<Card>, page: Size, page_count: Size }

const page_size = 24

// Each word is looked for in every poster, so an endless search would keep the server busy.
const max_search_bytes = 400

export query list(user: User, db: State, search: Search = Search {}) -> Results {
  claim succeeds and every shown in result.cards { is_card_for(db, user, shown) }

  words = words_to_find(search.words.first_bytes(max_search_bytes))

  // There may be more posters than a request has room for, so only one page of them is copied.
  var hits = List<Hit>()
  for row in db.posters.all().reversed() {
    invariant every hit in hits { is_hit_for(db, user, hit) }

    (id, poster) = (row.key(), row.value())
    prove db.posters.row(id) == poster
    if is_in_section(db, user, id, poster, search.section)
        and matches(poster.details, search.category, words) {
      hits.push(Hit { id, rank: rank(db, id, poster, search.order) })
    }
  }

  hits.sort_by(hit => hit.rank)  // This is stable, so ties keep the newest first.
  page_of(db, hits, search.page)
}

fn words_to_find(typed: Str) -> Set<Text> {
  folded = text_search.fold(typed)
  words = folded.words().list().map(word => Text(unicode.trim_where(word, is_ignored_at_ends)))
  Set.of(words.filter(word => not word.is_empty()))
}

// Folding has already turned full-width marks and most curly quotes into the plain ones.
const stops_and_quotes = ",.:;?!\"'\u{201b}\u{201f}¿¡。、،؛؟۔।"

fn is_ignored_at_ends(c: Char) -> Bool {
  stops_and_quotes.chars.any(mark => mark == c)
    or unicode.category(c) is :open_punctuation | :close_punctuation
}

// A poster that fits a search. The lowest rank is listed first.
data Hit { id: Text, rank: Int }

fn rank(db: State, id: Str, poster: Poster, order: Order) -> Int {
  match order {
    :newest => 0
    :biggest_reward => -poster.details.reward.units
    :fewest_tips => db.tips.count_under(id)
  }
}

spec fn is_hit_for(db: State, user: User, hit: Hit) -> Bool {
  db.posters.row(hit.id) is some(saved) and access.is_visible(user, saved)
}

spec fn is_card_for(db: State, user: User, shown: Card) -> Bool {
  saved = db.posters.row(shown.id) else return false
  access.is_visible(user, saved) and shown.details == saved.details
}

fn is_in_section(db: State, user: User, id: Str, poster: Poster, section: Section) -> Bool {
  if not access.may_read(db, user, poster) { return false }
  match section {
    :open => poster.stage(db) is :open
    :found => poster.stage(db) is :found
    :hidden => poster.stage(db) is :hidden
    :mine => access.is_seeker(user, poster)
    :helping => access.count_own_tips(db, user, id) > 0
  }
}

fn matches(details: Details, category: Category?, words: Set<Text>) -> Bool {
  if category is some(wanted) and details.category != wanted { return false }
  if words.size == 0 { return true }
  text = text_search.fold("{details.title} {details.description} {details.area}")
  words.all(word => text.contains(word))
}

// A page that's out of range gives the nearest one, since posters may have gone since it was
// listed.
fn page_of(db: State, hits: [Hit], wanted: Int) -> Results {
  page_count = max(1, Int(hits.size).ceil_div(page_size))
  page = wanted.clamp(1, page_count)
  shown = hits[(page - 1) * page_size..].first_items(page_size)
  Results { cards: shown.map(hit => card(db, hit.id)), page, page_count }
}

fn card(db: State, id: Str) -> Card {
  poster = db.posters.get(id) else panic("it has just been found")
  Card {
    id,
    details: poster.details,
    photo_version: poster.photo?.version,
    stage: poster.stage(db),
    seeker: names.name_of(db, poster.seeker_id),
    posted_at: poster.posted_at,
    tip_count: db.tips.count_under(id),
  }
}
