// The counts of reports by species and by week.
import locale
import ../../src/search { Tally, Week }
import ../../src/species { Listed }
import ./parts { species_in }
import ./spoor { Emblem }

pub view SpeciesBars(
  listed: List<Listed>,
  tallies: Map<Int, Tally>,
  chosen_id: Int?,
  on.choose: Int?,
) {
  live most_first =
    tallies.map((id, tally) => (id, tally)).sorted_by(((_, tally)) => -tally.reports)
  live most = @most_first.first()?.1.reports else 1

  <ul class="bars">
    for (id, tally) in @most_first key id {
      species = species_in(listed, id)
      <li>
        <button
          class="plain spoor-{species.spoor.name}"
          aria-pressed={chosen_id == id}
          on.click={on.choose(if chosen_id == id { none } else { id })}
        >
          <Emblem spoor={species.spoor}/>
          <span class="bar-name">{species.name}</span>
          <small>
            "{tally.reports.with_noun("report", "reports")}, {tally.animals.with_noun("animal", "animals")}"
          </small>
          <span class="bar" style.width="{percent(tally.reports, @most)}%"></span>
        </button>
      </li>
    }
  </ul>
}

pub view WeekColumns(weeks: List<Week>) {
  live most = weeks.map(week => week.reports).max() else 0

  <ol class="weeks">
    for week in weeks {
      <li aria-label="Week of {locale.date(week.monday)}: {week.reports}">
        <small>{week.reports}</small>
        <span class="column" style.height="{percent(week.reports, @most)}%"></span>
      </li>
    }
  </ol>
  if weeks.first() is some(first) {
    <p class="row muted weeks-axis">
      <small>{locale.date(first.monday, :month_and_day)}</small>
      <small class="end">"This week"</small>
    </p>
  }
}

fn percent(part: Int, whole: Int) -> Int {
  if whole == 0 { 0 } else { part * 100 / whole }
}
