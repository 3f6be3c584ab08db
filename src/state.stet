// What the server saves. Rows are held in memory, and each change is synced to a log on disk before
// the reply is sent. rules.stet has the rules that every change has to follow.
part rules

import time
import server/attachments
import server/backend_uploads { SavedFile }
import server/members
import server/private_rows { Private }
import server/saved_state
import server/store
import ../share/credit { Timing }
import ../share/details { Details }
import ../share/lead { Lead, Note, Reply }
import ../share/money { Usd }
import ../share/split { Share }
import ../share/trail { are_different, trail_to }
import ./names { NameIndexes, UserName, name_key }
import ./payout { shares_along }
import ./roles { Role }

// How a search ended. `tip` is the number of the one that worked, and `credits` are those of the
// tips that the seeker added to its trail.
pub data Find {
  tip: Int,
  shares: List<Share>,
  thanks: Note,
  found_at: Moment,
  credits: List<Int> = [],
}

pub type Status = open | found(Find) | called_off

// `version` goes in the photo's address, so that a browser doesn't go on showing an earlier one.
pub data Photo { version: Text, file: SavedFile }

pub data Poster {
  seeker_id: Text,
  details: Details,
  photo: Photo? = none,
  posted_at: Moment,
  edited_at: Moment? = none,
  status: Status = :open,
  is_hidden: Bool = false,
}

// An edit that its seeker may undo. Each has an id of its own, so that a screen can't mistake it
// for an earlier one that gave the same words.
pub data LastEdit { id: Text, replaced: Details }

// A poster's status, as the page is told it. An open one is away while its seeker is disabled.
pub type Stage = open | away | found | called_off | hidden

pub fn Poster.stage(self, db: State) -> Stage {
  if @is_hidden { return :hidden }
  match @status {
    :open if db.disabled.has(@seeker_id) => :away
    :open => :open
    :found(_) => :found
    :called_off => :called_off
  }
}

pub fn Poster.find(self) -> Find? {
  if @status is :found(find) { find } else { none }
}

pub fn Poster.shares(self) -> List<Share> { @find()?.shares else [] }

pub fn Poster.has_share_for(self, person_id: Str) -> Bool {
  @shares().any(share => share.person_id == person_id)
}

// Posters are never deleted, so without this one member could bury everyone else's for good.
pub const max_daily_posters = 50

// A poster's parties are its seeker, and everyone who has a share of its reward.
pub data PosterIndexes { party: store.Index<Text>, seeker_and_day: store.Index<(Text, time.Date)> }

pub PosterIndexes is store.Indexes<Text, Poster> {
  fn add_keys(edit self, _id: Text, poster: Poster) {
    @seeker_and_day.add((poster.seeker_id, time.date(poster.posted_at)))
    @party.add(poster.seeker_id)
    for share in poster.shares() { @party.add(share.person_id) }
  }
}

// A tip's poster, and its number there. A poster's tips are numbered from 1.
pub type TipKey = (Text, Int)

pub data Tip {
  author_id: Text,
  parents: List<Int>,  // The numbers of the tips that it builds on.
  lead: Lead?,         // This is none once it has been retracted.
  reply: Reply? = none,
  posted_at: Moment,
  edited_at: Moment? = none,
  tips_at_edit: Int? = none,  // How many its poster had then, unless an earlier release saved that.
  has_reply_since_edit: Bool = false,  // An earlier release didn't save this, so its rows say no.
  is_hidden: Bool = false,
}

pub Tip is store.Row {
  version = 2

  fn upgrade(take old: TipV1) -> Tip {
    Tip {
      author_id: old.author_id,
      parents: if old.parent is some(parent) { [parent] } else { [] },
      lead: old.lead,
      reply: old.reply,
      posted_at: old.posted_at,
      edited_at: old.edited_at,
      has_reply_since_edit: old.has_reply_since_edit,
      is_hidden: old.is_hidden,
    }
  }
}

// A tip as it was saved while it could only build on one other.
data TipV1 {
  author_id: Text,
  parent: Int?,
  lead: Lead?,
  reply: Reply? = none,
  posted_at: Moment,
  edited_at: Moment? = none,
  has_reply_since_edit: Bool = false,
  is_hidden: Bool = false,
}

pub TipV1 is store.Row

// Whether the seeker's reply may be about something that the tip no longer says.
pub fn Tip.is_reply_outdated(self) -> Bool {
  @reply is not none and @edited_at is not none and not @has_reply_since_edit
}

pub fn Tip.timing(self, number: Int) -> Timing {
  Timing { number, posted_at: @posted_at, edited_at: @edited_at, tips_at_edit: @tips_at_edit }
}

pub data TipIndexes { parent: store.Index<TipKey>, poster_and_author: store.Index<(Text, Text)> }

pub TipIndexes is store.Indexes<TipKey, Tip> {
  fn add_keys(edit self, key: TipKey, tip: Tip) {
    claim every other: TipKey {
      @parent.has(other)
        == ((old @parent).has(other) or (other.0 == key.0 and tip.parents.has(other.1)))
    }

    claim every other: (Text, Text) {
      @poster_and_author.has(other)
        == ((old @poster_and_author).has(other) or other == (key.0, tip.author_id))
    }

    for parent in tip.parents { @parent.add((key.0, parent)) }
    @poster_and_author.add((key.0, tip.author_id))
  }
}

pub type Payment = owed | sent | received

// Something that a member is told of.
pub type Event =
  | tipped(tip: Int)
  | built_on(tip: Int)
  | replied(tip: Int)
  | raised(reward: Usd)
  | called_off
  | reopened
  | won(share: Usd)
  | missed
  | payment(Payment)
  | edited_after_reply(tip: Int)

pub data Notice { event: Event, actor_id: Text, poster_id: Text, at: Moment, is_read: Bool = false }

pub type State {
  // By user id. Show these to others, and not email addresses.
  pub names: store.Table<Text, UserName, store.InMemory, NameIndexes> = store.Table(),

  // The ids of disabled accounts. This is a copy, since a query of the State can't read accounts.
  pub disabled: store.Table<Text, ()> = store.Table(),

  // By id, which puts the oldest first.
  pub posters: store.Table<Text, Poster, store.InMemory, PosterIndexes> = store.Table(),
  pub tips: store.Table<TipKey, Tip, store.InMemory, TipIndexes> = store.Table(),

  // By poster. This is apart from the poster's row, so that showing one never reads what it
  // replaced.
  pub last_edits: store.Table<Text, LastEdit> = store.Table(),

  // By poster, and then by the id of each person who has ever hidden a tip on it.
  pub tip_hiders: store.Table<(Text, Text), ()> = store.Table(),

  // By poster and payee. A share that has no row here is owed.
  pub payments: store.Table<(Text, Text), Payment> = store.Table(),

  // How each member would like to be paid, by user id.
  pub pay_to: store.Table<Text, Private<Note>> = store.Table(),

  // By the member who is told, and then by id.
  pub notices: store.Table<(Text, Text), Notice> = store.Table(),
}

pub State is store.Tables

// Each poster's tips are numbered from 1, with no gaps. rules.stet proves that this stays true.
spec fn State.has_no_gaps(self) -> Bool {
  every key: TipKey {
    (@tips.row(key) is not none) == (1 <= key.1 <= @tips.count_in(:under(key.0)))
  }
}

pub proof fn new_state_has_no_gaps() { claim State {}.has_no_gaps() }

// Nobody has a tip on a poster where they've hidden one. rules.stet proves that this stays true.
spec fn State.has_no_tips_by_hiders(self) -> Bool {
  every key: TipKey {
    if @tips.row(key) is some(tip) { @tip_hiders.row((key.0, tip.author_id)) is none }
  }
}

// All of a poster's tips, in order of number.
pub fn State.tips_of(self, id: Str) -> List<Tip> {
  claim result.size == @tips.count_under(id)
  claim every i in 0..result.size { @tips.row((id, i + 1)) == result[i] }

  List.filled_by(@tips.count_under(id), i => @numbered_tip(id, i + 1))
}

// `number` has to be from 1 to the poster's count of tips.
pub fn State.numbered_tip(self, id: Str, number: Int) -> Tip {
  @tips.get((id, number)) else panic("tips are numbered from 1, with no gaps")
}

pub fn State.is_built_on(self, key: TipKey) -> Bool {
  // A rule and the mutations both call this, so only this claim would notice a wrong index.
  claim result == any number: Int {
    @tips.row((key.0, number)) is some(tip) and tip.parents.has(key.1)
  }

  @tips.count_by(it => it.parent, key) > 0
}

pub fn State.has_tip_by(self, id: Str, author_id: Str) -> Bool {
  claim result == any number: Int { @tips.row((id, number))?.author_id == author_id }

  @tips.count_by(it => it.poster_and_author, (id, author_id)) > 0
}

pub fn State.payment_of(self, id: Str, payee_id: Str) -> Payment {
  @payments.get((id, payee_id)) else :owed
}

// Whether poster `id` is this seeker's, and has a share that this payee hasn't yet received.
pub spec fn State.still_owes(self, seeker_id: Str, id: Str, payee_id: Str) -> Bool {
  @posters.row(id) is some(owing)
    and owing.seeker_id == seeker_id
    and owing.status is :found(settled)
    and (any share in settled.shares { share.person_id == payee_id })
    and @payments.row((id, payee_id)) is not some(:received)
}

pub const database = saved_state.Database<State>.new()

// Users sign in with an email address that they've shown is theirs. Their session is in a cookie.
pub const store_options: saved_state.Options = saved_state.Options {
  members: members.Options {
    token_transport: :cookie,
    names: :confirmed_emails,
    // So that an admin who leaves can be removed by another. Any admin can then demote or disable
    // the rest.
    top_role: Role.admin.rank(),
  },
  files: attachments.Options { max_bytes_per_owner: 100_000_000, max_files_per_owner: 1_000 },
  // Each save's answer is kept in memory for a day, in case the save is sent again.
  max_idempotency_keys_per_caller: 2_000,
}
