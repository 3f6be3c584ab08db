// Posters that already have tips, for scenes to start from.
import server/scenarios { TestClient }
import ../share/money { Reward }
import ./account { joined, signed_in }
import ./moderation { hide_tip }
import ./posters { posted }
import ./tips { add_tip, retract_tip }

pub data Hunt {
  id: Text,
  ann: TestClient,
  bo: TestClient,
  cy: TestClient,
  di: TestClient,
  ed: TestClient,
}

// Ann wants a lamp shade, and four others have joined.
fn new_hunt(reward: Reward) -> Hunt {
  ann = joined("ann")
  id = posted(ann, reward: reward)
  Hunt { id, ann, bo: joined("bo"), cy: joined("cy"), di: joined("di"), ed: joined("ed") }
}

// Ann offers $20, and gets these tips. Tip 6 is the one that works in most tests, and it pays Bo
// $6.68, and Cy and Di $6.66 each.
//
//     1 Cy ─┬─ 2 Bo ─── 5 Di ─── 6 Bo ─── 7 Ed
//           └─ 3 Ed
//     4 Ed
pub fn lamp_hunt() -> Hunt {
  hunt = new_hunt(20.00)
  Hunt { id, bo, cy, di, ed, .. } = hunt
  add_tip(cy, id, "Try the market")
  add_tip(bo, id, "On Sundays", on: [1])
  add_tip(ed, id, "Or the other market", on: [1])
  add_tip(ed, id, "Ask a glazier")
  add_tip(di, id, "Near the gate", on: [2])
  add_tip(bo, id, "It's stall 4", on: [5])
  add_tip(ed, id, "Me too", on: [6])
  hunt
}

// Ann offers $10.03, and gets these tips.
//
//     1 Bo, fresh    3 Di, on 1     5 Ed, on 2, 3 and 4
//     2 Cy, on 1     4 Cy, fresh    6 Flo, on 1 and 3
pub fn joined_hunt() -> Hunt {
  hunt = new_hunt(10.03)
  Hunt { id, bo, cy, di, ed, .. } = hunt
  add_tip(bo, id, "It's a Luxo")
  add_tip(cy, id, "The L-1", on: [1])
  add_tip(di, id, "From 1962", on: [1])
  add_tip(cy, id, "Try Harlow's")
  add_tip(ed, id, "Harlow's has one", on: [2, 3, 4])
  add_tip(joined("flo"), id, "Or 1963", on: [1, 3])
  hunt
}

// Ann offers $20. Bo adds 1, which staff hide, and Cy 2 on 1. Di adds 3, and Ed 4 on 3. Flo adds 5.
pub fn hunt_with_hidden_start() -> Hunt {
  hunt = new_hunt(20.00)
  Hunt { id, bo, cy, di, ed, .. } = hunt
  add_tip(bo, id, "Spam and a hunch")
  add_tip(cy, id, "It's a Luxo", on: [1])
  add_tip(di, id, "Try Harlow's")
  add_tip(ed, id, "Harlow's has one", on: [3])
  add_tip(joined("flo"), id, "Me too")
  hide_tip(signed_in("admin"), id, 1)
  hunt
}

// Ann offers $10. Bo adds 1, and Cy 2 on 1. Di adds 3, and Ed 4 and 5, all fresh.
pub fn hunt_with_loose_leads() -> Hunt {
  hunt = new_hunt(10.00)
  Hunt { id, bo, cy, di, ed, .. } = hunt
  add_tip(bo, id)
  add_tip(cy, id, on: [1])
  for member in [copy di, copy ed, copy ed] { add_tip(member, id) }
  hunt
}

// Bo has six fresh tips, of which 5 is retracted and 6 is hidden. Returns the poster's id, and Bo.
pub fn six_fresh_tips() -> (Text, TestClient) {
  (id, bo) = (posted(joined("ann")), joined("bo"))
  for number in 1..=6 { add_tip(bo, id, "Lead {number}") }
  retract_tip(bo, id, 5)
  hide_tip(signed_in("admin"), id, 6)
  (id, bo)
}
