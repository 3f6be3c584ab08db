// The board, which every member can read and search.
import text_search
import server/backend { User }
import ../share/details { Category, Details }
import ./access
import ./account
import ./state { Poster, Stage, State }

pub type Section = open | found | mine | helping | hidden
pub type Order = newest | biggest_reward | fewest_tips

pub data Search {
  section: Section = :open,
  words: Text = "",
  category: Category? = none,
  order: Order = :newest,
  page: Int = 1,
}

pub data Card {
  key id: Text,
  details: Details,
  photo_version: Text?,
  stage: Stage,
  seeker: Text,
  posted_at: Moment,
  tip_count: Int,
}

pub data Results { cards: List<Card>, page: Size, page_count: Size }

const page_size = 24

// Each word is looked for in every poster, so an endless search would keep the server busy.
const max_search_bytes = 400

export query list(user: User, db: State, search: Search = Search {}) -> Results {
  claim succeeds and every shown in result.cards { is_card_for(db, user, shown) }

  typed = text_search.fold(search.words.first_bytes(max_search_bytes))
  words = Set.of(typed.words().list().map(word => Text(word)))
  var cards = List<Card>()
  for row in db.posters.all().reversed() {
    (id, poster) = (row.key(), row.value())
    if is_in_section(db, user, id, poster, search.section)
        and matches(poster.details, search.category, words) {
      cards.push(card(db, id, poster))
    }
  }

  // The sorts are stable, so ties keep the newest first.
  match search.order {
    :newest => {}
    :biggest_reward => cards.sort_by(it => -it.details.reward.units)
    :fewest_tips => cards.sort_by(it => it.tip_count)
  }

  page_of(cards, search.page)
}

spec fn is_card_for(db: State, user: User, shown: Card) -> Bool {
  saved = db.posters.row(shown.id) else return false
  access.is_visible(user, saved) and shown.details == saved.details
}

fn is_in_section(db: State, user: User, id: Str, poster: Poster, section: Section) -> Bool {
  if not access.may(user, poster, :read) { return false }
  match section {
    :open => poster.stage() is :open
    :found => poster.stage() is :found
    :hidden => poster.stage() is :hidden
    :mine => access.is_seeker(user, poster)
    :helping => access.count_own_tips(db, user, id) > 0
  }
}

fn matches(details: Details, category: Category?, words: Set<Text>) -> Bool {
  if category is some(wanted) and details.category != wanted { return false }
  if words.size == 0 { return true }
  text = text_search.fold("{details.title} {details.description} {details.area}")
  words.all(word => text.contains(word))
}

// A page that's out of range gives the nearest one, since posters may have gone since it was
// listed.
fn page_of(cards: [Card], wanted: Int) -> Results {
  page_count = max(1, Int(cards.size).ceil_div(page_size))
  page = wanted.clamp(1, page_count)
  shown = cards[(page - 1) * page_size..].first_items(page_size)
  Results { cards: shown.list(), page, page_count }
}

fn card(db: State, id: Str, poster: Poster) -> Card {
  Card {
    id,
    details: poster.details,
    photo_version: poster.photo?.version,
    stage: poster.stage(),
    seeker: account.name_of(db, poster.seeker_id),
    posted_at: poster.posted_at,
    tip_count: db.tips.count_under(id),
  }
}
