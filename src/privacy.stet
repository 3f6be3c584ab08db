// Proves that a secret makes no difference to what a query tells someone who may not see it. Each
// proof asks a query, changes the secret, and asks again. Nothing calls this code.
//
// The proofs don't ask access.stet who may see what, or a mistake there would change them too.
import calls { CallError }
import error
import server/backend { User }
import server/private_rows { Private }
import server/store
import ../share/details { Details }
import ../share/lead { Lead, Note, Reply }
import ./account
import ./board { Results, Search }
import ./ledger { Ledger }
import ./news { Item }
import ./pay_to
import ./poster_page { PosterPage }
import ./posters
import ./records { Finder }
import ./roles { Role }
import ./state { LastEdit, Notice, State, Tip, TipKey }

// Each query that takes the State, with its arguments. Add a case for each new one.
pub type Query =
  | board(Search)
  | poster(id: Text)
  | details_to_edit(id: Text)
  | ledger
  | pay_to
  | news
  | unread_count
  | top_finders
  | my_name

type Answer =
  | board(Results)
  | poster(PosterPage)
  | details(Details)
  | ledger(Ledger)
  | news(List<Item>)
  | finders(List<Finder>)
  | count(Int)
  | text(Text)
  | refusal(CallError)
  | fault(error.Error)

fn ask(db: State, user: User, query: Query) -> Answer {
  match query {
    :board(search) => Answer.board(board.list(user, db, search))
    :poster(id) => :poster(poster_page.get(user, db, id))
    :details_to_edit(id) => :details(posters.details_to_edit(user, db, id))
    :ledger => :ledger(ledger.mine(user, db))
    :pay_to => :text(pay_to.mine(user, db))
    :news => :news(news.list(user, db))
    :unread_count => :count(news.unread_count(user, db))
    :top_finders => :finders(records.top_finders(user, db))
    :my_name => :text(account.my_name(user, db))
  } catch failure {
    match failure {
      CallError(refusal) => :refusal(refusal)
      error.Error(fault) => :fault(fault)
    }
  }
}

// How you're paid makes a difference only to you, and to a seeker who still owes you a share.
pub fn pay_to_is_private(
  edit db: State,
  user: User,
  query: Query,
  payee_id: Str,
  other: Private<Note>,
) -> ProofOnly<Bool> fails nothing {
  claim result

  before = ask(db, user, query)
  db.pay_to.put(payee_id, other)
  after = ask(db, user, query)
  proof_only(
    user.id == payee_id
      or (any id: Text { db.still_owes(user.id, id, payee_id) })
      or identical(before, after)
  )
}

// A poster's last edit makes a difference only to its seeker.
pub fn last_edit_is_private(
  edit db: State,
  user: User,
  query: Query,
  id: Str,
  other: LastEdit,
) -> ProofOnly<Bool> fails nothing {
  claim result

  if db.posters.get(id)?.seeker_id == user.id { return proof_only(true) }
  before = ask(db, user, query)
  db.last_edits.put(id, other)
  after = ask(db, user, query)
  proof_only(identical(before, after))
}

// Nobody's news makes a difference to any query but two, and each of those claims that it tells
// only of the user's own.
pub fn news_is_private(
  edit db: State,
  user: User,
  query: Query,
  take other: store.Table<(Text, Text), Notice>,
) -> ProofOnly<Bool> fails nothing {
  claim result

  if query is :news | :unread_count { return proof_only(true) }
  before = ask(db, user, query)
  db.notices = take other
  after = ask(db, user, query)
  proof_only(identical(before, after))
}

// Tips make no difference to any query but two. The proof below covers a poster's screen. The board
// counts tips in a loop, which a proof can't follow, so moderation.tests covers that.
pub fn tips_stay_on_their_posters(
  edit db: State,
  user: User,
  query: Query,
  key: TipKey,
  other: Tip,
) -> ProofOnly<Bool> fails nothing {
  claim result

  if query is :poster(_) | :board(_) { return proof_only(true) }
  before = ask(db, user, query)
  db.tips.put(key, other)
  after = ask(db, user, query)
  proof_only(identical(before, after))
}

// A hidden tip's words and its reply make a difference only to staff, and not to them on their own
// posters. The reply to a retracted tip makes no difference to anyone.
pub fn hidden_tip_is_private(
  edit db: State,
  user: User,
  asked_id: Text,
  key: TipKey,
  other_lead: Lead,
  other_reply: Reply?,
  has_reply_since_edit: Bool,
) -> ProofOnly<Bool> fails nothing {
  claim result

  tip = db.tips.get(key) else return proof_only(true)
  may_see = user.role >= Role.staff.rank() and db.posters.get(key.0)?.seeker_id != user.id
  is_retracted = tip.lead is none
  if not is_retracted and (not tip.is_hidden or may_see) { return proof_only(true) }

  before = ask(db, user, :poster(asked_id))
  lead = if is_retracted { none } else { some(copy other_lead) }
  db.tips.put(key, Tip { ..tip, lead, reply: other_reply, has_reply_since_edit })
  after = ask(db, user, :poster(asked_id))

  // The prover has to compare the two screens a tip at a time.
  if before is :poster(was) and after is :poster(now) {
    prove was.tips.size == now.tips.size
    prove every i in 0..was.tips.size { was.tips[i].standing == now.tips[i].standing }
    prove every i in 0..was.tips.size { identical(was.tips[i], now.tips[i]) }
  }

  proof_only(identical(before, after))
}
