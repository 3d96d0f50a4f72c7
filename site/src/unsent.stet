// A sighting that's on a phone, until the server has it.
import calls { CallError }
import json { Json }
import uuid { Uuid }
import ../../src/sightings { Entry }

// It has the names that its ranger chose, since a warden may take either off the list meanwhile.
pub data Typed { entry: Entry, species: Text, hole: Text }

pub data Unsent {
  key key: Uuid,
  number: Int,  // Its place in the order that they were logged, whatever the phone's clock does.
  typed: Typed,
  refusal: Text? = none,
}

pub Unsent is Json { is_saved = true }

// Whether the server has judged this sighting. Any other failure would befall the next one too.
pub fn is_refusal(error: CallError) -> Bool {
  match error.fault {
    some(fault) => fault is :bug
    none => error.kind is :invalid | :forbidden | :not_found
  }
}
