// Small pieces that several screens draw.
import icons { Icon }
import locale
import time { Date, TimeOfDay }
import ../../share/calendar
import ../../share/park { Park, Place }
import ../../share/wildlife { DelayDays, Species }
import ../../src/log { Status }
import ../../src/species { Listed }
import ./clock { ticking_clock }

// The list of species may arrive a moment after a sighting that names a new one.
pub fn species_in(listed: [Listed], id: Int) -> Species {
  listed.first_where(it => it.id == id)?.species
    else Species { name: "Unlisted species", delay_days: 0, minimum: 1 }
}

pub fn holes(count: Int) -> Text { count.with_noun("water hole", "water holes") }

pub fn clock_time(at: TimeOfDay) -> Text { "{at.hour.zero_pad(2)}:{at.minute.zero_pad(2)}" }

// An area may have the same name as a water hole, so this says which is meant.
pub fn title_of(park: Park, place: Place) -> Text {
  if place is :park { park.name_of(place) } else { "{park.name_of(place)} {place.kind()}" }
}

// One animal's report, as a visitor reads it.
pub view ReportText(park: Park, name: Str, animals: Int, place: Place, day: Date, story: Str) {
  <div class="report-text">
    <div class="report-title">
      <h3>{name} <span class="muted">" × {animals.with_commas()}"</span></h3>
      <time class="muted">{locale.date(day)}</time>
    </div>
    if not story.is_blank() { <p class="story">{story}</p> }
    <Location park={park} place={place}/>
  </div>
}

view Location(park: Park, place: Place) {
  live is_exact = place is :hole(_, _, _)

  <p class="location" class.blurred={not @is_exact}>
    <Icon name={if @is_exact { icons.map_pin } else { icons.circle_dashed }}/>
    <span>
      {title_of(park, place)}
      if not @is_exact {
        <span class="muted">", among {holes(park.cover(place))}"</span>
      }
    </span>
  </p>
}

pub view Protection(species: Species) {
  <ul class="protection">
    <li class="badge" class.warning={species.delay_days > 0}>
      <Icon name={icons.hourglass}/>
      match species.delay_days {
        0 => "No delay"
        else => "Delayed {species.delay_days.with_noun("day", "days")}"
      }
    </li>
    <li class="badge" class.warning={species.minimum > 1}>
      <Icon name={icons.droplets}/>
      match species.minimum {
        1 => "Exact water hole"
        else => "Among {species.minimum}+ water holes"
      }
    </li>
  </ul>
}

// Says when a sighting that isn't released yet could appear.
pub view PublicDay(seen_on: Date, delay: DelayDays) {
  live clock = ticking_clock()

  <p class="with-icon">
    <Icon name={icons.hourglass}/>
    if calendar.first_public_day(seen_on, delay) is some(first) and first > @clock.today {
      "Once released, it's public from {locale.date(first)}."
    } else {
      "It's public as soon as it's released."
    }
  </p>
}

pub view FetchedAt(at: Moment) {
  live when = "{locale.date(calendar.today(at))}, {clock_time(calendar.time_of_day(at))}"

  <p>"Map and species last fetched {@when}."</p>
}

pub view HoldReason(reason: Text?) {
  if reason is some(text) { <p class="alert danger">"The warden says: {text}"</p> }
}

pub table status_label(status: Status) -> Str {
  :waiting   => "Waiting"
  :held      => "Held back"
  :delayed   => "Delayed"
  :public    => "Public"
  :withdrawn => "Withdrawn"
}

pub view StatusBadge(status: Status) {
  <span
    class="badge"
    class.danger={status == :held}
    class.warning={status == :delayed}
    class.success={status == :public}
    class.hue-1={status == :waiting}
  >
    {status_label(status)}
  </span>
}
