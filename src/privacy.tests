// Tests of every query at once, which use the list that the proofs keep.
import tasks
import server/backend
import ./board { little_memory, wordy_board }

test "no query holds every poster's words in memory at once" (query: Query) {
  db = wordy_board()
  for user_id in ["ann", "bo"] {
    user = backend.fake_user(user_id)
    expect tasks.isolated(limits: little_memory, () => ask(db, user, query) is not :fault(_))
  }
}
