// What a phone holds of a sighting, until the server has answered for it.
import calls { CallError, RefusalBody }
import json { Json }
import uuid { Uuid }
import ../../src/records { Receipt }
import ../../src/sightings { Entry }

// It has the names that its ranger chose, since a warden may take either off the list meanwhile.
pub data Typed { entry: Entry, species: Text, hole: Text }

// `revision` counts its corrections, so a receipt can say whether the latest has arrived.
pub data Unsent { typed: Typed, revision: Int = 0, refusal: Text? = none }

pub type Change = correction | discard

// Only the first of these has any of the sighting's details.
pub type Stage =
  | unsent(Unsent)
  | discarded  // The server has yet to say whether it had arrived.
  | too_late(sighting_id: Text, change: Change)  // The ranger has yet to read that it had.

// `number` is its place in the order that they were logged, whatever the phone's clock does.
pub data Item { key key: Uuid, number: Int, stage: Stage }

pub Item is Json { is_saved = true }

pub fn Item.unsent(self) -> Unsent? {
  if @stage is :unsent(sighting) { sighting } else { none }
}

// Whether it goes by itself.
pub fn Item.is_due(self) -> Bool {
  match @stage {
    :unsent(sighting) => sighting.refusal is none
    :discarded => true
    :too_late(_, _) => false
  }
}

pub fn Unsent.corrected(self, typed: Typed) -> Unsent {
  Unsent { typed, revision: if typed.entry == @typed.entry { @revision } else { @revision + 1 } }
}

// What's left on the phone once the server has given this receipt.
pub fn Stage.after(self, receipt: Receipt) -> Stage? {
  // A sighting is never dropped in silence, unless its latest version has arrived or it was given
  // up.
  claim if self is :unsent(sighting) and result is none {
    receipt is :discarded or receipt is :arrived(_, revision) and revision == sighting.revision
  }

  // A discard that came too late is never passed over, and no details outlast a receipt.
  claim if self is :discarded and receipt is :arrived(_, _) {
    result is some(:too_late(_, :discard))
  }

  claim result is not some(:unsent(_))

  match (self, receipt) {
    (_, :discarded) => none
    (:unsent(sighting), :arrived(_, revision)) if revision == sighting.revision => none
    (:unsent(_), :arrived(id, _)) => some(:too_late(id, :correction))
    (:discarded, :arrived(id, _)) => some(:too_late(id, :discard))
    (:too_late(_, _), _) => self
  }
}

// What the server replies if a call panics.
data Crash { error: Text }

Crash is Json

// The reason, if the server has judged this sighting. Any other failure, such as a gateway's, would
// befall the next one too.
pub fn refusal_in(error: CallError) -> Text? {
  reply = try error.reply
  if error.status == 500 and json.try_decode<Crash>(reply) is not none {
    return Text(calls.refusal(:failed).message)
  }

  body = try json.try_decode<RefusalBody>(reply)
  if body.kind is "invalid" | "forbidden" | "not_found" { body.message } else { none }
}
