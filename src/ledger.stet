// What a member owes and is owed. They pay each other outside the app, and keep track of it here.
import calls { Seen }
import fields
import server/backend { Tx, User }
import ../share/money { Usd }
import ../share/split { Share }
import ./access
import ./names
import ./news
import ./state { Payment, Poster, State }

// A share, and how far its payment has got.
pub data Debt { poster_id: Text, payee_id: Text, payment: Payment }

// `person` is the other party, and `may_become` is what this user may say about the payment.
pub data Entry {
  debt: Debt,
  title: Text,
  person: Text,
  amount: Usd,
  may_become: List<Payment>,
  pay_to: Text = "",
}

pub Debt is fields.Fields
pub Entry is fields.Fields

// The newest posters come first.
pub data Ledger { to_pay: List<Entry> = [], to_collect: List<Entry> = [] }

export query mine(user: User, db: State) -> Ledger {
  claim succeeds and is_ledger_for(db, user, result)

  // privacy.stet can't follow a secret that's read in a loop, so this adds it afterwards.
  Ledger { to_pay, to_collect } = without_pay_to(db, user)
  Ledger { to_pay: to_pay.map(owed => with_pay_to(db, user, owed)), to_collect }
}

spec fn is_ledger_for(db: State, user: User, ledger: Ledger) -> Bool {
  only_own_debts = every shown in ledger.to_pay {
    is_entry_for(db, user, shown) and db.posters.row(shown.debt.poster_id)?.seeker_id == user.id
  }

  only_own_shares = every shown in ledger.to_collect {
    is_entry_for(db, user, shown) and shown.debt.payee_id == user.id
  }

  only_own_debts and only_own_shares
}

// An entry is for a share that was saved, and doesn't give away a hidden poster's title.
spec fn is_entry_for(db: State, user: User, shown: Entry) -> Bool {
  some(:found(find)) = db.posters.row(shown.debt.poster_id)?.status else return false
  access.is_title_for(db, user, shown.debt.poster_id, shown.title) and any share in find.shares {
    share.person_id == shown.debt.payee_id and share.amount == shown.amount
  }
}

fn with_pay_to(db: State, user: User, owed: Entry) -> Entry {
  Debt { poster_id, payee_id, .. } = owed.debt
  Entry { ..owed, pay_to: access.pay_to_for_share(db, user, poster_id, payee_id) else "" }
}

fn without_pay_to(db: State, user: User) -> Ledger {
  claim is_ledger_for(db, user, result)

  var ledger = Ledger {}
  for row in db.posters.all_with_key(it => it.party, user.id).reversed() {
    invariant is_ledger_for(db, user, ledger)

    (id, poster) = (row.key(), row.value())
    prove db.posters.row(id) == poster
    for share in poster.shares() {
      invariant is_ledger_for(db, user, ledger)

      match access.party(user, poster, share.person_id) {
        :seeker => ledger.to_pay.push(entry(db, user, id, poster, share))
        :payee => ledger.to_collect.push(entry(db, user, id, poster, share))
        :outsider => {}
      }
    }
  }

  ledger
}

fn entry(db: State, user: User, id: Str, poster: Poster, share: Share) -> Entry {
  party = access.party(user, poster, share.person_id)
  payment = db.payment_of(id, share.person_id)
  Entry {
    debt: Debt { poster_id: id, payee_id: share.person_id, payment },
    title: access.title(db, user, id),
    person: names.name_of(db, if party is :seeker { share.person_id } else { poster.seeker_id }),
    amount: share.amount,
    may_become: access.next_payments(party, payment),
  }
}

export mutation record(
  user: User,
  edit db: State,
  edit tx: Tx,
  seen: Seen<Debt>,
  payment: Payment,
) {
  Debt { poster_id, payee_id, .. } = seen.value
  saved = access.payment(db, user, poster_id, payee_id, payment)
  seen.check_unchanged(Debt { poster_id, payee_id, payment: saved })
  if payment == saved { return }
  db.payments.put((poster_id, payee_id), payment)

  // This reaches whichever of the two isn't the caller.
  seeker_id = db.posters.get(poster_id)?.seeker_id else panic("its share has just been found")
  for party_id in [seeker_id, payee_id] {
    news.tell(edit db, edit tx, party_id, poster_id, :payment(payment))
  }
}
