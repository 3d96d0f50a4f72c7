// How a phone hands over what was logged on it. It gives each sighting a random key, and may send
// that any number of times. Only the first to be accepted counts, and the rest get its receipt.
import calls
import uuid { Uuid }
import server/backend { Tx, User }
import ./access
import ./access { Ranger }
import ./records { Receipt, Sighting }
import ./sightings
import ./sightings { Entry }
import ./state { State }

// A phone asks this first, and names the answer in what it then sends.
export query whose_phone(user: User) -> Text { access.ranger(user).id }

// Another tab may have signed someone else in since the phone asked. A page from an earlier release
// names nobody, since Stet checks that for it.
fn sender(user: User, ranger_id: Text?) -> Ranger {
  if ranger_id is some(id) and id != user.id { fail calls.refusal(:signed_out) }
  access.ranger(user)
}

// `revision` counts the corrections that were made on the phone.
export mutation deliver(
  user: User,
  edit db: State,
  edit tx: Tx,
  key: Uuid,
  revision: Int,
  entry: Entry,
  ranger_id: Text? = none,
) -> Receipt {
  run in background

  receive(sender(user, ranger_id), edit db, edit tx, "{key}", revision, entry)
}

fn receive(
  ranger: Ranger,
  edit db: State,
  edit tx: Tx,
  key: Text,
  revision: Int,
  entry: Entry,
) -> Receipt {
  spec earlier = (old db).receipts.row((ranger.id, key))

  // Sending it again gets the same answer, and changes nothing.
  claim if earlier is some(receipt) { succeeds and result == receipt and identical(db, old db) }

  // The first time, it adds one sighting, as typed and under this ranger's name.
  claim if earlier is none and succeeds {
    result is :arrived(id, arrived_revision)
      and arrived_revision == revision
      and db.receipts.row((ranger.id, key)) == result
      and (old db).sightings.row(id) is none
      and db.sightings.differs_only_at((old db).sightings, id)
      and db.sightings.row(id)?.owner == ranger.id
      and db.sighting_of(id) is some(saved)
      and is_as_typed(saved, entry)
      and db.is_freshly_fixed(saved)
  }

  if db.receipts.get((ranger.id, key)) is some(receipt) { return receipt }

  receipt = Receipt.arrived(sightings.save_new(ranger, edit db, edit tx, entry), revision)
  db.receipts.insert((ranger.id, key), receipt)
  receipt
}

spec fn is_as_typed(saved: Sighting, entry: Entry) -> Bool {
  (saved.species_id, saved.hole.id(), saved.day, saved.time, saved.animals)
      == (entry.species_id, entry.hole_id, entry.day, entry.time, entry.animals)
    and saved.story == entry.story
    and saved.notes == entry.notes
}

// Makes sure that a try which is still on its way won't be accepted. If one already has been, the
// sighting stays in the log.
export mutation discard(user: User, edit db: State, key: Uuid, ranger_id: Text? = none) -> Receipt {
  run in background

  ranger = sender(user, ranger_id)
  if db.receipts.get((ranger.id, "{key}")) is some(earlier) { return earlier }

  db.receipts.insert((ranger.id, "{key}"), :discarded)
  :discarded
}
