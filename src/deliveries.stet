// How a phone hands over what was logged on it. It gives each sighting a random key, and may send
// that any number of times. Only the first to be accepted counts, and the rest get its receipt.
import uuid { Uuid }
import server/backend { Tx, User }
import ./access
import ./records { Receipt }
import ./sightings
import ./sightings { Entry }
import ./state { State }

// `revision` counts the corrections that were made on the phone.
export mutation deliver(
  user: User,
  edit db: State,
  edit tx: Tx,
  key: Uuid,
  revision: Int,
  entry: Entry,
) -> Receipt {
  run in background

  ranger = access.ranger(user)
  if db.receipts.get((ranger.id, "{key}")) is some(earlier) { return earlier }

  receipt = Receipt.arrived(sightings.save_new(ranger, edit db, edit tx, entry), revision)
  db.receipts.insert((ranger.id, "{key}"), receipt)
  receipt
}

// Makes sure that a try which is still on its way won't be accepted. If one already has been, the
// sighting stays in the log.
export mutation discard(user: User, edit db: State, key: Uuid) -> Receipt {
  run in background

  ranger = access.ranger(user)
  if db.receipts.get((ranger.id, "{key}")) is some(earlier) { return earlier }

  db.receipts.insert((ranger.id, "{key}"), :discarded)
  :discarded
}
