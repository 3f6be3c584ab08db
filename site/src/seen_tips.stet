// The page's half of src/seen_tips.stet, which says what a Quote and a Revision are each for.
import calls { CallError }
import ../../src/poster_page { ShownTip }
import ../../src/seen_tips { Quote, Revision }

pub fn quote_of(tip: ShownTip) -> Quote { Quote { number: tip.number, lead: tip.lead } }

fn revision_of(tip: ShownTip) -> Revision {
  Revision { number: tip.number, lead: tip.lead, edited_at: tip.edited_at }
}

// The tips that a form relies on, beginning with `first`. Each is held as it was when the person
// came to it, and doesn't follow an edit, which they may not notice. The server refuses them once,
// and they can then send the form again.
pub helper held_tips(poster_id: Str, first: [ShownTip]) {
  pub var revisions = first.map(revision_of)
  pub live numbers = @revisions.map(seen => seen.number)

  // Changing the choice doesn't count as reading an edit to a tip that's already held.
  pub fn hold(tips: [ShownTip]) {
    @revisions = tips.map(tip => {
      @revisions.first_where(seen => seen.number == tip.number) else revision_of(tip)
    })
  }

  // Once a refusal has told the person of the edits, the same tips are held as they are now.
  pub fn catch_up_after(refusal: CallError) {
    if refusal.code != "tip_edited" { return }
    latest = await Server.poster_page.get(poster_id)
    @revisions = @revisions.map(seen => revision_of(latest.tips[seen.number - 1]))
  }
}
