// A trail of tips, and what each person on it gets.
import avatar { Avatar }
import ../../src/poster_page { ShownShare, ShownTip }
import ../../src/state { Payment }
import ./tip_text { TipText }
import ./wording { dollars }

// Draws the tips on one string, from the first to the one that worked.
pub view TrailSteps(trail: [ShownTip]) {
  <ol class="trail">
    for i, tip in trail {
      <li>
        <span class="pin on-trail">{tip.number}</span>
        <div>
          <p>
            <strong>{tip.author}</strong>
            <span class="muted">
              " {part_played(is_first: i == 0, is_last: i == trail.size - 1)}"
            </span>
          </p>
          <TipText tip={tip}/>
        </div>
      </li>
    }
  </ol>
}

table part_played(is_first: Bool, is_last: Bool) -> Str {
  _    | true => "tracked it down"
  true | _    => "started the trail"
  _    | _    => "built on that"
}

pub view ShareList(shares: [ShownShare]) {
  equal_part = shares.map(share => share.amount).min() else return

  <ul class="shares">
    for share in shares {
      <li>
        <Avatar name={share.name}/>
        <div>
          <span class="name">{share.name}</span>
          <strong>{dollars(share.amount)}</strong>
          if share.payment is some(payment) { <PaymentBadge payment={payment}/> }
          if share.amount > equal_part {
            <small>"with the leftover {(share.amount - equal_part).units}¢"</small>
          }
        </div>
      </li>
    }
  </ul>
}

pub view PaymentBadge(payment: Payment) {
  match payment {
    :owed => <span class="badge warning">"Owed"</span>
    :sent => <span class="badge">"Sent"</span>
    :received => <span class="badge success">"Received"</span>
  }
}
