// What the server saves. Rows are held in memory, and each change is synced to a log on disk before
// the reply is sent.
part promises
part rules

import server/members
import server/private_rows { Private }
import server/saved_state
import server/store
import ../share/accepting { Closings }
import ../share/blur { blur }
import ../share/calendar
import ../share/fixing { Openings }
import ../share/moving { Move }
import ../share/park { Park, Place, Site }
import ../share/wildlife { Species }
import ./records { Receipt, Report, Sighting }
import ./roles { Role }
import ./stories

// A form shows the message that follows each `where`.
pub type UserName = Text
  where not it.is_blank() and it.char_count() <= 100, "Enter a name of up to 100 characters."

pub data SightingIndexes { ranger: store.Index<Text> }

pub SightingIndexes is store.Indexes<Text, Private<Sighting>> {
  fn add_keys(edit self, _id: Text, sighting: Private<Sighting>) { @ranger.add(sighting.owner) }
}

pub type State {
  // By user id. Show these to other staff, and not email addresses.
  pub names: store.Table<Text, UserName> = store.Table(),
  pub park: Park = Park {},
  // Visitors aren't sent these two, since they say which water holes were dry.
  pub openings: Openings = Map(),
  pub closings: Closings = Map(),
  pub species: store.Table<Int, Species> = store.Table(),
  pub last_public_id: Int = 0,
  // Each belongs to the ranger who logged it. access.stet says who may look inside.
  pub sightings: store.Table<Text, Private<Sighting>, store.InMemory, SightingIndexes> =
    store.Table(),
  // By the id of the sighting. A report is never removed, so its location can't start afresh.
  pub reports: store.Table<Text, Report> = store.Table(),
  // By the ranger's id and their phone's key. One is never removed, since a phone can be any age.
  pub receipts: store.Table<(Text, Text), Receipt> = store.Table(),
}

pub State is store.Tables { openings as "reopenings" }

// Returns an id for something that visitors see. One from `tx.new_id()` starts with a counter, so
// it would tell them how many sightings had been logged.
pub fn State.new_public_id(edit self) -> Int {
  @last_public_id += 1
  @last_public_id
}

// For the id in a sighting or a report, whose species is never deleted.
pub fn State.species_with_id(self, id: Int) -> Species {
  @species.get(id) else panic("a species that has been seen stays listed")
}

// Returns the sighting with its location fixed afresh.
pub fn State.with_fixed_place(self, sighting: Sighting) -> Sighting {
  minimum = @species_with_id(sighting.species_id).minimum
  place = fixing.fix_location(@park, @openings, sighting.hole, sighting.day, minimum)
  Sighting { ..sighting, fixed_place: place }
}

// The narrowest location that a warden can release.
pub fn State.offer_for(self, sighting: Sighting) -> Place {
  minimum = @species_with_id(sighting.species_id).minimum
  fixing.offer(@park, @openings, sighting.starting_place(), sighting.day, minimum)
    else panic("no minimum is more than the park's open water holes")
}

// The wardens' screens read every unreleased sighting, so no one ranger may pile up too many. This
// is over a month's worth, at 30 a day.
pub const max_unreleased = 1_000

pub fn State.unreleased_by(self, ranger_id: Text) -> Size {
  @sightings.all_with_key(it => it.ranger, ranger_id).keys().count(id => not @reports.has(id))
}

pub fn State.has_report_over(self, place: Place) -> Bool {
  @reports.all().values().any(report => report.place.contains(place))
}

pub const database = saved_state.Database<State>.new()

// Users sign in with an email address that they've shown is theirs. Their session is in a cookie.
pub const store_options: saved_state.Options = saved_state.Options {
  members: members.Options {
    token_transport: :cookie,
    names: :confirmed_emails,
    top_role: Role.warden.rank(),  // so that a warden who leaves can be removed by another
  },
}
