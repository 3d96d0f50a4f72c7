// The rules that every change has to follow, whichever mutation makes it. If one is broken, nothing
// is saved. `stet prove` also shows that no mutation can break one that says `proved require`.
part of state

pub State is saved_state.Stored {
  keeps_members = true
  keeps_jobs = true
  staff_role = Role.warden.rank()  // The lowest rank for an export that takes `Staff`.

  fn rules(before: State, after: State, edit tx: saved_state.Tx) {
    // A new table won't compile until it's listed here.
    State {
      names,
      park: _,
      openings: _,
      closings: _,
      species: _,
      sightings,
      reports,
      receipts,
      last_public_id: _,
    } = after

    is_warden = tx.role >= Role.warden.rank()

    // ## Who may change what

    only_own_name = names.all_changes(before.names, (member_id, _, _) => member_id == tx.user_id)
    tx.guard_rule("only a warden can set someone else's name", is_warden or only_own_name)

    kept_by_wardens = tx.keeps_rule(
      "only a warden changes the map or a species",
      is_warden or after.has_same_ground(before),
    )
    proved require kept_by_wardens

    only_own_log = sightings.all_changes(before.sightings, (_, old_row, new_row) => {
      may_change_sighting(tx.user_id, tx.role, old_row?.owner, new_row?.owner)
    })

    tx.guard_rule(
      "a sighting stays its ranger's, and only they or a warden change it",
      only_own_log,
    )

    tx.guard_rule("no ranger has too many unreleased sightings", limits_backlogs(before, after))

    kept_receipts = tx.keeps_rule(
      "a receipt is added only by its own ranger, and never changes",
      receipts.all_changes(
        before.receipts,
        (key, old_row, _) => old_row is none and key.0 == tx.user_id,
      ),
    )
    proved require kept_receipts

    kept_releases = tx.keeps_rule(
      "only a warden releases a sighting or changes a report",
      is_warden or reports.all_changes(before.reports, (_, _, _) => false),
    )
    proved require kept_releases

    // ## What protects the animals

    kept_wide = tx.keeps_rule("a report's location never narrows", never_narrows(before, after))
    proved require kept_wide

    tx.guard_rule("a water hole that a report covers stays on the map", keeps_holes(before, after))

    kept_frozen = tx.keeps_rule("a released sighting never changes", keeps_released(before, after))
    proved require kept_frozen

    tx.guard_rule(
      "no story is published while it names a place or a better-protected species",
      vets_stories(before, after),
    )

    tx.guard_rule(
      "no protected species is given a description that names a place",
      vets_descriptions(before, after),
    )

    // `invariants` guards these two, and here it's proved that no mutation trips those guards.
    if not tx.skips_proof {
      proved require if before.hides_every_report() { after.hides_every_report() }
      proved require if before.tells_the_truth() { after.tells_the_truth() }

      // Guards for these would have to go through every report, so they're only proved.
      proved require fixes_each_location(before, after)
      proved require moves_faithfully(before, after)
      proved require dates_each_reopening(before, after, tx.now)
      proved require dates_each_listing(before, after, tx.now)
      proved require dates_each_closing(before, after, tx.now)
      proved require remembers_openings(before, after, tx.now)
      proved require blurs_each_release(before, after)
      proved require hides_each_release_in_its_day(before, after)
      proved require follows_the_ground(before, after)
      proved require changes_one_at_a_time(before, after)
      proved require puts_back_on_purpose(before, after)
    }
  }

  // These are also tested on all the saved rows when a new release starts.
  fn invariants(before: State, after: State, edit checks: saved_state.Checks) {
    is_well_formed = after.park == before.park or after.park.is_well_formed()
    checks.guard_rule("each place is listed once, inside another", is_well_formed)

    guard_reports(before, after, edit checks)
    proved require if before.hides_every_report() and checks.have_passed() {
      after.hides_every_report()
    }

    proved require if before.tells_the_truth() and checks.have_passed() { after.tells_the_truth() }
  }
}

fn guard_reports(before: State, after: State, edit checks: saved_state.Checks) {
  // A start has no reports in `before`.
  claim if checks.have_passed() and before.reports.size() == 0 {
    after.tells_the_truth() and after.hides_every_report()
  }

  checks.guard_rule("a report is true to its sighting", stays_true(before, after))
  checks.guard_rule("every report covers its species' minimum", stays_hidden(before, after))
}

// Whether the map and the species are as they were.
fn State.has_same_ground(self, before: State) -> Bool {
  @park == before.park
    and @openings == before.openings
    and @closings == before.closings
    and @species.all_changes(before.species, (_, _, _) => false)
}

// An owner is none before a sighting is logged, and after it's deleted.
fn may_change_sighting(user_id: Str, rank: Int, old_owner: Text?, new_owner: Text?) -> Bool {
  if rank < Role.ranger.rank() { return false }
  owner = old_owner else return new_owner == user_id
  (new_owner is none or new_owner == owner) and (owner == user_id or rank >= Role.warden.rank())
}

// Someone who was over the limit before there was one can still correct and delete theirs.
fn limits_backlogs(before: State, after: State) -> Bool {
  after.sightings.all_changes(before.sightings, (_, old_row, new_row) => {
    row = new_row else return true
    old_row is not none or after.unreleased_by(row.owner) <= max_unreleased
  })
}

// Removing a report counts as narrowing it, since the sighting could then be released afresh.
fn never_narrows(before: State, after: State) -> Bool {
  after.reports.all_changes(before.reports, (_, old_report, new_report) => {
    previous = old_report else return true
    new_report is some(report) and report.place.contains(previous.place)
  })
}

fn keeps_holes(before: State, after: State) -> Bool {
  after.park == before.park or before.park.sites.all(site => {
    site.place is not :hole(_, _, _)
      or after.park.place(site.place.id()) == site.place
      or not before.has_report_over(site.place)
  })
}

fn keeps_released(before: State, after: State) -> Bool {
  after.sightings.all_changes(before.sightings, (id, old_row, _) => {
    old_row is none or not before.reports.has(id)
  })
}

// A story is published when it's released, reworded or put back.
fn vets_stories(before: State, after: State) -> Bool {
  after.reports.all_changes(before.reports, (_, old_report, new_report) => {
    report = new_report else return true
    if old_report is some(was) and was.story == report.story {
      if report.is_withdrawn or not was.is_withdrawn { return true }
    }

    own = after.species.get(report.species_id) else return true  // The invariants refuse that.
    stories.place_named_in(after.park, report.story) is none
      and stories.rarer_species_named_in(after.species.all().values(), own, report.story) is none
  })
}

fn vets_descriptions(before: State, after: State) -> Bool {
  after.species.all_changes(before.species, (_, old_species, new_species) => {
    species = new_species else return true
    old_species?.about == species.about
      or (species.delay_days, species.minimum) == (0, 1)
      or stories.place_named_in(after.park, species.about) is none
  })
}

// A report can be made untrue by a change to either row.
fn stays_true(before: State, after: State) -> Bool {
  if before.reports.size() == 0 { return after.has_only_true_reports() }

  after.reports.all_changes(before.reports, (id, _, _) => after.is_true_at(id))
    and after.sightings.all_changes(before.sightings, (id, _, _) => after.is_true_at(id))
}

fn State.has_only_true_reports(self) -> Bool {
  claim if result { @tells_the_truth() }

  @reports.all().keys().all(id => @is_true_at(id))
}

fn State.is_true_at(self, id: Str) -> Bool {
  report = @reports.get(id) else return true
  @sighting_behind(id) is some(seen) and report.is_true_to(seen)
}

fn State.sighting_behind(self, id: Str) -> Sighting? {
  stored = try @sightings.get(id)
  stored.read(private_rows.read_as(stored.owner))
}

// A change to the map or to a species can uncover a report that the change didn't touch.
fn stays_hidden(before: State, after: State) -> Bool {
  if before.reports.size() == 0 or not after.has_same_ground(before) {
    return after.has_only_hidden_reports()
  }

  after.reports.all_changes(before.reports, (_, _, new_report) => {
    after.hides(new_report else return true)
  })
}

fn State.has_only_hidden_reports(self) -> Bool {
  claim if result { @hides_every_report() }

  @reports.all().values().all(report => @hides(report))
}

fn State.hides(self, report: Report) -> Bool {
  @species.get(report.species_id) is some(species) and @park.cover(report.place) >= species.minimum
}
