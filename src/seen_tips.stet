// A tip as someone saw it. Its author can reword it until it's built on, so a request that relies
// on its words sends back what the screen showed, and is refused if that's out of date.
// site/src/seen_tips.stet is the page's half of this.
//
// There are two shapes, which differ over an edit that has been undone.
import calls
import ../share/lead { Lead }
import ../share/tip_names { tip_names }
import ./state { State, Tip }

// For retracting a tip, or marking it as the one that worked. That's a decision about its words
// alone, so it stands if they're the same again. It's sent in a `calls.Seen`, which does the check.
pub data Quote { key number: Int, lead: Lead? }

// For building on a tip, crediting it or replying to it. The person goes on writing or choosing
// while their screen follows the tip, so they may be answering words that have come and gone. Any
// edit since they began therefore counts, and the date tells of one that was undone.
pub data Revision { key number: Int, lead: Lead?, edited_at: Moment? }

fn Revision.is_current(self, saved: Tip) -> Bool {
  @lead == saved.lead and @edited_at == saved.edited_at
}

// What the mutations claim. It doesn't use `is_current`, or a mistake there would change it too.
pub spec fn are_as_seen(db: State, id: Str, chosen: [Revision]) -> Bool {
  every seen in chosen {
    db.tips.row((id, seen.number)) is some(saved)
      and saved.lead == seen.lead
      and saved.edited_at == seen.edited_at
  }
}

// Someone chooses tips to build on or to credit, and replies to just one.
pub type Purpose = choosing | replying

// The page knows this refusal by its code, and then brings its revisions up to date.
pub fn check_unedited(db: State, id: Str, revisions: [Revision], purpose: Purpose) {
  edited = revisions.filter(seen => not seen.is_current(db.numbered_tip(id, seen.number)))
  if edited.is_empty() { return }

  fail calls.invalid(refusal(purpose, edited.map(seen => seen.number))).with_code("tip_edited")
}

fn refusal(purpose: Purpose, edited: [Int]) -> Text {
  match purpose {
    :replying => "That tip has just been edited. Read it again before you reply."
    // This names every tip that was edited, since sending the request again accepts them all.
    :choosing => {
      (has, it) = if edited.size == 1 { ("has", "it") } else { ("have", "them") }
      "The {tip_names(edited)} that you chose {has} just been edited. Read {it} again first."
    }
  }
}
