// The fields in which a sighting is logged or corrected, and the phone's own check of them.
import editing { Draft }
import icons { Icon }
import time { Date }
import ../../share/accepting
import ../../share/park { Site }
import ../../src/field { Kit }
import ../../src/sightings { Entry }
import ./layout { Field }
import ./parts { species_in }
import ./unsent { Typed }

pub view EntryFields(edit entry: Draft<Entry>, kit: Kit) {
  <div class="pair">
    <div>
      <label>
        "Species"
        <select id="species" value={edit @entry.species_id} required>
          <option value="">"Choose…"</option>
          for it in kit.listed { <option value={it.id}>{it.species.name}</option> }
        </select>
      </label>
    </div>
    <Field label="How many" type="number" min="1" value={edit @entry.animals} required/>
  </div>
  <div>
    <label>
      "Water hole"
      <select value={edit @entry.hole_id} required>
        <option value="">"Choose…"</option>
        <HoleOptions kit={kit} day={@entry.day.value()} chosen_id={@entry.hole_id.value()}/>
      </select>
    </label>
  </div>
  <div class="pair">
    <Field label="Day" type="date" value={edit @entry.day} required/>
    <Field label="Time in Namibia" type="time" value={edit @entry.time} required/>
  </div>
  <div>
    <label>
      "Story for visitors"
      <textarea
        value={edit @entry.story}
        placeholder="What were they doing? Leave out places, landmarks and rarer animals."
      ></textarea>
    </label>
  </div>
  <div>
    <label>
      <span class="with-icon"><Icon name={icons.lock}/>"Field notes"</span>
      <textarea
        value={edit @entry.notes}
        placeholder="Only you and the wardens can read these."
      ></textarea>
    </label>
  </div>
}

// A closed water hole is offered for a day up to its closing, or if it's already chosen.
view HoleOptions(kit: Kit, day: Date?, chosen_id: Int?) {
  live park = kit.park

  fn is_offered(hole: Site) -> Bool {
    not hole.is_closed
      or hole.place.id() == chosen_id
      or day is some(seen_on) and accepting.takes_sightings(hole, kit.closings, seen_on)
  }

  for area in @park.sites if area.place is :area(_, _) {
    <optgroup label="{area.name}, {@park.name_of(area.place.parent())}">
      for hole in @park.sites_in(area.place) if is_offered(hole) {
        <option value={hole.place.id()}>{hole.name}</option>
      }
    </optgroup>
  }
}

// Refuses what the server would, as far as the phone can tell.
pub fn checked(kit: Kit, entry: Entry) -> Typed {
  accepting.check_was_open(kit.park, kit.closings, entry.hole_id, entry.day)
  accepting.check_has_come(entry.day, entry.time, Clock.now())
  Typed {
    entry,
    species: species_in(kit.listed, entry.species_id).name,
    hole: kit.park.site(entry.hole_id)?.name else "Unlisted water hole",
  }
}
