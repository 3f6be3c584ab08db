// The rules about saved data. They run after every change, whichever mutation, job or sign-up made
// it, and if one is broken, nothing is saved. Each `proved require` also has `stet prove` show that
// no mutation can break that rule, including any that's added later.
part of state

pub State is saved_state.Stored {
  keeps_members = true
  keeps_jobs = true
  staff_role = Role.staff.rank()  // The lowest rank for an export that takes `Staff`.

  fn rules(before: State, after: State, edit tx: saved_state.Tx) {
    // A new table won't compile until it's listed here.
    State { names, posters } = after

    only_own_name = names.all_changes(before.names, (member_id, _, _) => member_id == tx.user_id)
    tx.guard_rule(
      "only staff can set someone else's name",
      only_own_name or tx.role >= Role.staff.rank(),
    )

    in_own_name = tx.keeps_rule(
      "nobody puts up a poster in someone else's name",
      posters.all_new_values(before.posters, poster => poster.seeker_id, id => id == tx.user_id),
    )
    proved require in_own_name

    own_posters = tx.keeps_rule(
      "only its seeker changes a poster",
      posters.all_old_rows(before.posters, poster => poster.seeker_id == tx.user_id),
    )
    proved require own_posters
  }
}
