// The rules that every change has to follow, whichever mutation makes it. If one is broken, nothing
// is saved. `stet prove` also shows that no mutation can break one that says `proved require`.
part of state

pub State is saved_state.Stored {
  keeps_members = true
  keeps_jobs = true
  staff_role = Role.warden.rank()  // The lowest rank for an export that takes `Staff`.

  fn rules(before: State, after: State, edit tx: saved_state.Tx) {
    // A new table won't compile until it's listed here.
    State { names, park, species, sightings, reports, last_public_id: _ } = after
    is_warden = tx.role >= Role.warden.rank()

    only_own_name = names.all_changes(before.names, (member_id, _, _) => member_id == tx.user_id)
    tx.guard_rule("only a warden can set someone else's name", is_warden or only_own_name)

    same_species = species.all_changes(before.species, (_, _, _) => false)
    kept_by_wardens = tx.keeps_rule(
      "only a warden changes the map or a species",
      is_warden or (park == before.park and same_species),
    )
    proved require kept_by_wardens

    is_ranger = tx.role >= Role.ranger.rank()
    only_own_log = sightings.all_changes(before.sightings, (_, old_row, new_row) => {
      match (old_row?.owner, new_row?.owner) {
        (some(owner), none) => is_warden or (is_ranger and owner == tx.user_id)
        (some(owner), some(new_owner)) =>
          new_owner == owner and (is_warden or (is_ranger and owner == tx.user_id))
        (none, new_owner) => is_ranger and new_owner == tx.user_id
      }
    })

    tx.guard_rule(
      "a sighting stays its ranger's, and only they or a warden change it",
      only_own_log,
    )

    same_reports = reports.all_changes(before.reports, (_, _, _) => false)
    kept_releases = tx.keeps_rule(
      "only a warden releases a sighting or changes a report",
      is_warden or same_reports,
    )
    proved require kept_releases

    never_narrows = reports.all_changes(before.reports, (_, old_report, new_report) => {
      previous = old_report else return true
      new_report is some(report) and report.place.contains(previous.place)
    })

    kept_wide = tx.keeps_rule("a report's location never narrows", never_narrows)
    proved require kept_wide

    keeps_holes = park == before.park or before.park.sites.all(site => {
      site.place is not :hole(_, _, _)
        or park.place(site.place.id()) == site.place
        or not before.has_report_over(site.place)
    })

    tx.guard_rule("a water hole that a report covers stays on the map", keeps_holes)

    is_frozen = sightings.all_changes(before.sightings, (id, old_row, _) => {
      old_row is none or not before.reports.has(id)
    })

    kept_frozen = tx.keeps_rule("a released sighting never changes", is_frozen)
    proved require kept_frozen

    is_true = reports.all_changes(before.reports, (id, _, new_report) => {
      report = new_report else return true
      stored = sightings.get(id) else return false
      stored.read(private_rows.read_as(stored.owner)) is some(seen) and report.is_true_to(seen)
    })

    tx.guard_rule("a report is true to its sighting", is_true)

    // `invariants` guards this one, and here it's proved that no mutation trips that guard.
    if not tx.skips_proof {
      proved require if before.hides_every_report() { after.hides_every_report() }
    }
  }

  // These are also tested on all the saved rows when a new release starts.
  fn invariants(before: State, after: State, edit checks: saved_state.Checks) {
    is_well_formed = after.park == before.park or after.park.is_well_formed()
    checks.guard_rule("each place is listed once, inside another", is_well_formed)

    // A change to the map or to a species can uncover a report that the change didn't touch.
    is_same_ground =
      after.park == before.park and after.species.all_changes(before.species, (_, _, _) => false)
    are_hidden = if is_same_ground {
      after.reports.all_changes(before.reports, (_, _, new_report) => {
        after.hides(new_report else return true)
      })
    } else {
      after.reports.all().values().all(report => after.hides(report))
    }

    checks.guard_rule("every report covers its species' minimum", are_hidden)
    proved require if before.hides_every_report() and checks.have_passed() {
      after.hides_every_report()
    }
  }
}

fn State.hides(self, report: Report) -> Bool {
  @species.get(report.species_id) is some(species) and @park.cover(report.place) >= species.minimum
}

pub spec fn State.hides_every_report(self) -> Bool {
  every id: Text {
    if @reports.row(id) is some(report) {
      @species.row(report.species_id) is some(species)
        and @park.cover(report.place) >= species.minimum
    }
  }
}

pub proof fn new_state_hides_every_report() { claim State {}.hides_every_report() }
