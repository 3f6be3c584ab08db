// Who may see and do what. Queries and mutations get their rows from these functions, and don't
// test the user themselves. The page's buttons come from the same tables, so it offers only what
// the server would allow.
import calls
import time
import server/backend { User }
import server/private_rows
import ../share/lead { Note }
import ./roles { Role }
import ./state { Notice, Payment, Poster, Stage, State, Tip, max_daily_posters }

// ## Posters

// To manage a poster is to edit it, undo an edit, call it off, reply to its tips or mark the one
// that worked.
pub type PosterAction = read | add_tip | change_tip | manage | reopen | moderate | moderate_tip

// What a user is to a poster. On their own, staff are just seekers.
type Reader = seeker | staff | member

// Gives the reason for refusing, or none. The first row that matches wins.
table poster_refusal(action: PosterAction, who: Reader, stage: Stage) -> Str? {
  :moderate or :moderate_tip | :staff            | _              => none
  :moderate or :moderate_tip | _                 | _              => "That's for other staff to decide."
  :read                      | :member           | :hidden        => "Staff have hidden this poster."
  :read                      | _                 | _              => none
  :add_tip or :change_tip    | :seeker           | _              => "You can't earn your own reward. Reply instead."
  :manage or :reopen         | :staff or :member | _              => "That isn't your poster."
  _                          | _                 | :hidden        => "Staff have hidden this poster."
  _                          | _                 | :found         => "This has been found, so the poster is closed."
  :reopen                    | _                 | :called_off    => none
  :reopen                    | _                 | :open or :away => "This poster is already open."
  _                          | _                 | :called_off    => "This search has been called off."
  :add_tip                   | _                 | :away          => "This poster's seeker is away, so it takes no new tips."
  _                          | _                 | :open or :away => none
}

// What the queries claim of each poster that they show. It doesn't use the table above, or a
// mistake there would change their claims too.
pub spec fn is_visible(user: User, saved: Poster) -> Bool {
  not saved.is_hidden or saved.seeker_id == user.id or user.role >= Role.staff.rank()
}

pub spec fn is_title_for(db: State, user: User, id: Str, shown: Str) -> Bool {
  saved = db.posters.row(id) else return false
  if is_visible(user, saved) { shown == saved.details.title } else { shown == "A hidden poster" }
}

pub fn is_seeker(user: User, saved: Poster) -> Bool { saved.seeker_id == user.id }

fn reader(user: User, saved: Poster) -> Reader {
  if is_seeker(user, saved) { return :seeker }
  if user.role >= Role.staff.rank() { :staff } else { :member }
}

pub fn is_tip_hider(db: State, user: User, id: Str) -> Bool { db.tip_hiders.has((id, user.id)) }

// Anyone who could both hide tips and add them could take a rival's reward.
fn conflict_of_interest(db: State, user: User, id: Str, action: PosterAction) -> Literal? {
  match action {
    :add_tip if is_tip_hider(db, user, id) =>
      "You've hidden a tip on this poster, so you can't add one."
    :moderate_tip if db.has_tip_by(id, user.id) =>
      "You have a tip on this poster, so its tips are for other staff to hide or show."
    else => none
  }
}

fn refusal(db: State, user: User, id: Str, saved: Poster, action: PosterAction) -> Text? {
  if poster_refusal(action, reader(user, saved), saved.stage(db)) is some(reason) { return reason }
  try conflict_of_interest(db, user, id, action)
}

pub fn may(db: State, user: User, id: Str, saved: Poster, action: PosterAction) -> Bool {
  refusal(db, user, id, saved, action) is none
}

pub fn may_read(db: State, user: User, saved: Poster) -> Bool {
  poster_refusal(:read, reader(user, saved), saved.stage(db)) is none
}

// Returns the poster if `user` may do `action` to it. Otherwise the page shows why they may not.
pub fn poster(db: State, user: User, id: Str, action: PosterAction) -> Poster {
  saved = db.posters.get(id) else fail calls.not_found("There's no such poster.")
  if refusal(db, user, id, saved, action) is some(reason) { fail calls.forbidden(reason) }

  saved
}

// The id of the poster's last edit, if `user` may ask to undo it.
pub fn edit_to_undo(db: State, user: User, id: Str, saved: Poster) -> Text? {
  if may(db, user, id, saved, :manage) { db.last_edits.get(id)?.id } else { none }
}

// For a notice or a share, which is still listed if its poster is hidden.
pub fn title(db: State, user: User, id: Str) -> Text {
  claim is_title_for(db, user, id, result)

  saved = db.posters.get(id) else panic("a poster is never deleted")
  if may_read(db, user, saved) { saved.details.title } else { "A hidden poster" }
}

pub fn check_room_for_poster(db: State, user: User, now: Moment) {
  if db.posters.count_by(it => it.seeker_and_day, (user.id, time.date(now))) >= max_daily_posters {
    fail calls.forbidden(
      "You've put up {max_daily_posters} posters in a day, which is the most that anyone may."
    )
  }
}

// ## Tips

// To change a tip is to edit or retract it. To judge one is to reply, credit it or say that it
// worked.
pub type TipAction = build_on | change | judge | moderate

// What has become of a tip.
pub type Standing = loose_end | built_on | retracted | hidden

table TipAction.on_poster(self) -> PosterAction {
  :build_on => :add_tip
  :change   => :change_tip
  :judge    => :manage
  :moderate => :moderate_tip
}

table tip_refusal(action: TipAction, is_author: Bool, standing: Standing) -> Str? {
  :moderate | true  | _          => "That's for other staff to decide."
  :moderate | false | _          => none
  _         | _     | :hidden    => "Staff have hidden that tip."
  :change   | false | _          => "That isn't your tip."
  _         | _     | :retracted => "That tip has been retracted."
  :change   | _     | :built_on  => "Someone has built on this tip, so it can't be changed."
  _         | _     | _          => none
}

pub fn standing(db: State, id: Str, number: Int, saved: Tip) -> Standing {
  if saved.lead is none { return :retracted }
  if saved.is_hidden { return :hidden }
  if db.is_built_on((id, number)) { :built_on } else { :loose_end }
}

// This goes for the seeker's reply too, which may quote the tip.
pub fn may_read_tip(user: User, on: Poster, saved: Tip) -> Bool {
  saved.lead is not none and (not saved.is_hidden or reader(user, on) is :staff)
}

pub fn tip_actions(
  db: State,
  user: User,
  id: Str,
  on: Poster,
  author_id: Str,
  standing: Standing,
) -> List<TipAction> {
  TipAction.all.filter(action => {
    tip_refusal(action, author_id == user.id, standing) is none
      and may(db, user, id, on, action.on_poster())
  })
}

// Returns the tip if `user` may do `action` to it.
pub fn tip(db: State, user: User, id: Str, number: Int, action: TipAction) -> Tip {
  _ = poster(db, user, id, :read)
  saved = db.tips.get((id, number)) else fail calls.not_found("There's no such tip.")
  if tip_refusal(action, saved.author_id == user.id, standing(db, id, number, saved))
      is some(reason) {
    fail calls.forbidden(reason)
  }

  _ = poster(db, user, id, action.on_poster())
  saved
}

// The same for a request that's about several tips, whose refusal has to say which.
pub fn one_of_tips(db: State, user: User, id: Str, number: Int, action: TipAction) -> Tip {
  tip(db, user, id, number, action) catch calls.CallError(refused) {
    fail calls.CallError { ..refused, message: "Tip {number} can't be chosen. {refused.message}" }
  }
}

pub fn count_own_tips(db: State, user: User, id: Str) -> Int {
  db.tips.count_by(it => it.poster_and_author, (id, user.id))
}

// The limit is each member's own, so that nobody can fill a poster and shut the others out.
const max_tips_each = 20

pub fn check_room_for_tip(db: State, user: User, id: Str) {
  if count_own_tips(db, user, id) >= max_tips_each {
    fail calls.forbidden(
      "You've added {max_tips_each} tips here, which is the most that anyone may."
    )
  }
}

// ## Payments

// What a user has to do with a share.
pub type Party = seeker | payee | outsider

pub fn party(user: User, on: Poster, payee_id: Str) -> Party {
  if is_seeker(user, on) { :seeker } else if payee_id == user.id { :payee } else { :outsider }
}

table payment_refusal(who: Party, was: Payment, now: Payment) -> Str? {
  :outsider | _         | _         => "That share is between two other people."
  _         | :received | _         => "That share has already been received."
  :seeker   | _         | :received => "Only the person it's owed to can say that it arrived."
  :payee    | _         | :sent     => "Only the seeker can say that it was sent."
  _         | _         | _         => none
}

pub fn next_payments(who: Party, was: Payment) -> List<Payment> {
  Payment.all.filter(now => now != was and payment_refusal(who, was, now) is none)
}

// Returns how far a share's payment has got, if `user` may change that to `wanted`.
pub fn payment(db: State, user: User, id: Str, payee_id: Str, wanted: Payment) -> Payment {
  on = db.posters.get(id) else fail calls.not_found("There's no such poster.")
  saved = db.payment_of(id, payee_id)

  // This comes first, so that an outsider can't find out who has a share on a hidden poster.
  if payment_refusal(party(user, on, payee_id), saved, wanted) is some(reason) {
    fail calls.forbidden(reason)
  }

  if not on.has_share_for(payee_id) { fail calls.not_found("There's no such share.") }
  saved
}

pub fn own_pay_to(db: State, user: User) -> Note? {
  claim if result is not none { db.pay_to.row(user.id)?.owner == user.id }

  stored = try db.pay_to.get(user.id)
  copy try stored.read(private_rows.read_as(user.id))
}

// How to pay someone their share of a poster's reward. Only its seeker is told, until it arrives.
pub fn pay_to_for_share(db: State, user: User, id: Str, payee_id: Str) -> Note? {
  claim if result is not none { db.still_owes(user.id, id, payee_id) }

  on = try db.posters.get(id)
  has_arrived = db.payments.get((id, payee_id)) is some(:received)
  if not is_seeker(user, on) or not on.has_share_for(payee_id) or has_arrived { return none }

  stored = try db.pay_to.get(payee_id)
  copy try stored.read(private_rows.read_as(payee_id))
}

// ## News

// Each notice comes with its key, and the newest is first.
pub fn own_notices(db: State, user: User) -> List<((Text, Text), Notice)> {
  claim every (key, notice) in result { key.0 == user.id and db.notices.row(key) == notice }

  db.notices.all().under(user.id).reversed().to_list()
}
