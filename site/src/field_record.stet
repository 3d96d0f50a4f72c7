// A sighting exactly as it was logged. Only its ranger and the wardens are sent this.
import icons { Icon }
import locale
import time
import ../../share/park { Park }
import ../../share/wildlife { Species }
import ../../src/releases { ShownSighting }
import ./parts { clock_time }
import ./spoor { Emblem }

// A slip in the month or the year would make a delay seem to have passed.
const suspicious_days = 7

pub view FieldRecord(sighting: ShownSighting, species: Species, park: Park) {
  live entry = sighting.entry
  live hole = park.place(@entry.hole_id) else :park
  live days_late = time.days_between(@entry.day, sighting.logged_on)

  <div class="stack record">
    <div class="row">
      <Emblem spoor={species.spoor}/>
      <h2><a href="/log/{sighting.id}">"{species.name} × {@entry.animals}"</a></h2>
      <span class="badge end"><Icon name={icons.lock}/>"Private"</span>
    </div>
    <dl class="facts">
      <dt>"Water hole"</dt>
      <dd>
        <b>{park.name_of(@hole)}</b>
        ", {park.name_of(@hole.parent())}, {park.name_of(@hole.parent().parent())}"
      </dd>
      <dt>"Seen"</dt>
      <dd>"{locale.date(@entry.day)}, {clock_time(@entry.time)}"</dd>
      <dt>"Ranger"</dt>
      <dd>{sighting.ranger}</dd>
      if not @entry.notes.is_blank() {
        <dt>"Field notes"</dt>
        <dd>{@entry.notes}</dd>
      }
    </dl>
    if @days_late > suspicious_days {
      <p class="alert warning">
        "This arrived {@days_late} days after it was seen. Check the day, since the delay runs from it."
      </p>
    }
  </div>
}
