// The tips that someone has chosen, each as it was when they chose it.
import ../../src/poster_page { ShownTip }
import ../../src/tips { Revision }

pub fn revision_of(tip: ShownTip) -> Revision {
  Revision { number: tip.number, lead: tip.lead, edited_at: tip.edited_at }
}

// The same choices, once the person has been told of the edits. `tips` is all of the poster's.
pub fn brought_up_to_date(chosen: [Revision], tips: [ShownTip]) -> List<Revision> {
  chosen.map(seen => revision_of(tips[seen.number - 1]))
}
