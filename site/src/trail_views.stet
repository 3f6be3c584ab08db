// A trail of tips, and what each person on it gets.
import avatar { Avatar }
import ../../share/tip_names { tip_names }
import ../../src/poster_page { ShownShare, ShownTip }
import ../../src/state { Payment }
import ./tip_body { TipBody }
import ./typed_text { Typed }
import ./wording { dollars }

// Lists a trail's tips, ending with the one that worked. A string joins two neighbors only if the
// second builds on the first.
pub view TrailSteps(trail: [ShownTip], credits: [Int]) {
  has_one_start = trail.count(tip => tip.parents.is_empty()) == 1

  <ol class="trail">
    for i, tip in trail {
      next: read ShownTip? = trail.get(i + 1)
      part = part_played(tip, trail.get(i - 1)?.number, next is none, has_one_start)

      <li class.leads-on={next is some(below) and below.parents.has(tip.number)}>
        <span class="pin on-trail">{tip.number}</span>
        <div>
          <p><strong><Typed text={tip.author}/></strong><span class="muted">" {part}"</span></p>
          if credits.has(tip.number) { <CreditBadge/> }
          <TipBody tip={tip}/>
        </div>
      </li>
    }
  </ol>
}

// `above` is the number of the tip that's listed just before this one.
fn part_played(tip: ShownTip, above: Int?, is_last: Bool, has_one_start: Bool) -> Text {
  if tip.parents.is_empty() {
    if not is_last {
      return if has_one_start { "started the trail" } else { "gave a fresh tip" }
    }

    return if has_one_start { "tracked it down" } else { "tracked it down with a fresh tip" }
  }

  if tip.parents.all(parent => parent == above) {
    return if is_last { "tracked it down" } else { "built on that" }
  }

  sources = tip_names(tip.parents)
  if is_last { "tracked it down, building on {sources}" } else { "built on {sources}" }
}

pub view CreditBadge() { <span class="badge credited">"Credited by the seeker"</span> }

pub view ShareList(shares: [ShownShare]) {
  equal_part = shares.map(share => share.amount).min() else return

  <ul class="shares">
    for share in shares {
      <li>
        <Avatar name={share.name}/>
        <div>
          <span class="name">{share.name}</span>
          <strong>{dollars(share.amount)}</strong>
          if share.payment is some(payment) { <PaymentBadge payment={payment}/> }
          if share.amount > equal_part {
            <small>"with the leftover {(share.amount - equal_part).units}¢"</small>
          }
        </div>
      </li>
    }
  </ul>
}

pub view PaymentBadge(payment: Payment) {
  match payment {
    :owed => <span class="badge warning">"Owed"</span>
    :sent => <span class="badge">"Sent"</span>
    :received => <span class="badge success">"Received"</span>
  }
}
