// The rules that every change has to follow, whichever mutation makes it. If one is broken, nothing
// is saved. `stet prove` also shows that no mutation can break one that says `proved require`.
part of state

pub State is saved_state.Stored {
  keeps_members = true
  keeps_jobs = true
  staff_role = Role.warden.rank()  // The lowest rank for an export that takes `Staff`.

  fn rules(before: State, after: State, edit tx: saved_state.Tx) {
    // A new table won't compile until it's listed here.
    State { names, park, species, last_public_id: _ } = after
    is_warden = tx.role >= Role.warden.rank()

    only_own_name = names.all_changes(before.names, (member_id, _, _) => member_id == tx.user_id)
    tx.guard_rule("only a warden can set someone else's name", is_warden or only_own_name)

    same_species = species.all_changes(before.species, (_, _, _) => false)
    kept_by_wardens = tx.keeps_rule(
      "only a warden changes the map or a species",
      is_warden or (park == before.park and same_species),
    )
    proved require kept_by_wardens
  }

  // These are also tested on all the saved rows when a new release starts.
  fn invariants(before: State, after: State, edit checks: saved_state.Checks) {
    is_well_formed = after.park == before.park or after.park.is_well_formed()
    checks.guard_rule("each place is listed once, inside another", is_well_formed)
  }
}
