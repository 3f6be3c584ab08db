// Which tips came early enough for a seeker to credit. The server refuses the others, and the page
// doesn't offer them.

pub const max_credits = 3

// `tips_at_edit` is how many tips the poster had when this one was last edited. Unlike the dates,
// that can't tie, or be misled by a clock that's set back. But an earlier release didn't save it.
pub data Timing { number: Int, posted_at: Moment, edited_at: Moment?, tips_at_edit: Int? }

// Whether a tip was there before the winner got its final words.
pub fn came_in_time(tip: Timing, winner: Timing) -> Bool {
  if tip.number < winner.number { return true }
  if winner.tips_at_edit is some(count) { return tip.number <= count }
  winner.edited_at is some(edited_at) and tip.posted_at < edited_at
}

test "the dates decide for an edit that an earlier release saved, and a tie is too late" {
  start = Moment.epoch()
  winner = Timing { number: 1, posted_at: start, edited_at: start + 1m, tips_at_edit: none }
  tip = Timing { number: 2, posted_at: start + 59s, edited_at: none, tips_at_edit: none }
  expect came_in_time(tip, winner)
  expect not came_in_time(Timing { ..tip, posted_at: start + each(60s, 61s) }, winner)
  expect not came_in_time(tip, Timing { ..winner, edited_at: none })
}
