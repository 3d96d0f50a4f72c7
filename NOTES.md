# Notes

## Rules that must always hold
Who may see and do what:
- **Visitors** need no account. They see the map with its water holes' names, the species and the
  public reports, and change nothing. The app holds no coordinates.
- **Rangers** also log sightings. They see only their own, and correct or delete them until they're
  released. They're sent the days on which each water hole was listed or last reopened, and last
  closed, and visitors aren't.
- **Wardens** also see and correct every sighting. Only they keep the map and the species, move a
  water hole, release sightings, change reports and manage accounts.

What protects the animals:
- A report's location always covers at least its species' minimum number of open water holes, even
  after the minimum is raised or a water hole is closed.
- No one report of a rare animal can be narrowed down by elimination: at least the minimum number of
  open water holes would have given the same report, even if its own has since closed. Each report
  has to hide the animal by itself, and no more.
- A rare animal is hidden among the water of its own day, both when its location is fixed and when
  it's released, however late it arrived and whatever was deleted, reopened, listed, moved or raised
  while it waited. A water hole that was dry on that day, or was listed or reopened on it or later,
  doesn't count. If too few are left, its location is the whole park.
- A report is never narrower than the location that was fixed for its sighting, and never narrows
  after its release. That's so whatever is reopened, listed, moved or lowered, and if it's withdrawn
  and put back. A water hole that a report covers is never moved or taken off the map.
- The app widens a report only when a water hole closes or its minimum rises, and only as far as the
  blurring takes it, since that can't be undone.
- A report tells the truth: its species, day and number of animals are the sighting's, and its
  location includes the water hole. A released sighting never changes.
- No story is released, reworded or put back while it names a place or a better-protected species,
  which is one with a longer delay or a higher minimum than the report's own.
- Visitors see, find and count a report only once a warden has released it and its delay has passed.
- Nothing that a visitor is sent depends on the exact water hole, the time of day, the ranger or the
  field notes, beyond the blurred location itself.

What a move does:
- A move never loses or doubles a water hole or a sighting. One that's refused or cancelled changes
  nothing.

What a phone does with a sighting:
- One that the phone has accepted reaches the log exactly once, as typed and under its own ranger's
  name, or stays on the phone until that ranger gives it up.
- Sending one again, however much later, never doubles it, undoes a correction or brings back a
  deleted sighting. Two that were logged separately are two, even if they're alike.
- The app shows a ranger's unsent sightings to no other account and to no visitor, and no other
  account sends them.
- For working with no signal, the phone stores no sightings but the unsent ones and a half-typed
  one, and erases each once it has arrived.
- A half-typed sighting comes back exactly as it was left, with its day and time, and only to its
  own ranger. That's so however long it's been, with a signal or without. It goes only when it's
  logged or cancelled, or its ranger signs out. Of two tabs, the one that was typed in last is kept,
  and if the phone can't store it, the form says so.

## Other rules
Locations:
- When a region's small areas have too few open water holes to hide one another, its smallest area
  that's large enough is reported as the region too. Otherwise a report of the region would point at
  the small ones. That's also so beside an area that has dried up, and for regions within the park.
- A sighting that arrives with a minimum of 1 is fixed as its own water hole, even a closed one.
  While that's closed, it's offered as the nearest place around it that has an open one. One that
  was saved before locations were fixed is offered as if it arrived now.
- Where a warden is offered a wider location than today's map alone would give, the review screen
  says why. They can choose a wider one still, at release or later.
- No minimum can be more than the number of open water holes in the park.

The map and the species:
- No two species share a name, and nor do two places of the same kind.
- A closed water hole hides nothing, and can be reopened. It takes a sighting that's dated on or
  before the day that it last closed, and the form offers it for such a day. A sighting that's
  already there can still be released and corrected, but its day can't be moved to after the
  closing.
- A water hole can be deleted only if nothing was seen there and no report covers it. An area or a
  region can be deleted once it's empty, whatever reports cover it. A species can be deleted only if
  it has no sightings.
- A warden is asked before a move, and told what it will widen. The water hole keeps its name,
  whether it's closed, and its turn in the order of listing. A sighting that arrives afterwards goes
  by the new map, whatever its day.
- A move within a region widens each unreleased sighting that was fixed as either area to that
  region. A move between regions widens each that was fixed as either region, or an area of either,
  to the whole park. One that was fixed as its own water hole stays so.
- A move is refused, with the reason, if the water hole or the area has gone, or if someone has
  moved it since its dialog was opened. That dialog stays open if someone else deletes the water
  hole, and a change there then says so.
- A warden can load a sample park only while there's no map, and is asked first.

Days and delays:
- Days and times are Namibia's (UTC+2), wherever the reader is.
- A sighting can't be in the future, give or take a quarter of an hour for a phone's clock.
- A report appears at the first midnight after its delay has passed, so that the moment doesn't give
  away the time of day. With no delay, it appears on release.
- A report follows its species' current delay. Lengthening that can hide it again, and shortening it
  can show it sooner.

Logging:
- An untouched "Log a sighting" shows the present day and time. From the ranger's first entry, they
  never change by themselves. While its day is before today, it says by how many days.
- "Log and add another" keeps the water hole, day and time, and resets the rest. If nothing more is
  entered, the form is new again after an hour, a reload or "Cancel". What it keeps isn't stored,
  since it says where a logged animal was.
- Every new sighting is stored on the phone first, even with a signal. If it can't be, the form says
  so and stays filled. The form refuses at once a bad count, overlong text, a time that's in the
  future by the phone's clock, and a water hole that the phone's map has as closed by that day.
- Unsent sightings go in the order logged. The server judges each by its own map, species and limit.
  One that it refuses holds up no other, and is tried again only by "Send now" or a correction.
- Nobody can have more than 1,000 unreleased sightings, counting those that are held back. Past that
  they can't log another until one is released or deleted.
- Nothing says or suggests that a sighting wasn't saved if it has arrived or is still on the phone.
- If an unsent sighting is corrected or discarded when it had in fact arrived, the log keeps it as
  it arrived. The phone says that the change wasn't made, until the ranger dismisses that.
- "Sign out" says how many unsent sightings it would erase. A session that ends in any other way, as
  when someone sets a password on that phone, leaves them for the account's next sign-in.
- With no signal, staff can log and see what's unsent, and other screens say that they need one. A
  phone that learns that its ranger has been made a visitor hides the log, and keeps what's unsent.

Releasing:
- The review screen shows the oldest 20 sightings that are waiting, and counts the rest.
- A release is refused, and can be made again, if the sighting, its species' protection or the
  location that the app chose has changed since it was shown.
- A warden can hold a sighting back, with a reason for its ranger. Correcting it puts it back in the
  queue, but a correction is refused if the hold has changed since it was shown.
- Wherever a warden can release a sighting that's dated more than 7 days before it arrived, they're
  warned, with the number of days.

Stories and descriptions:
- A text names a place on the map whatever its case, accents, punctuation and click signs, and even
  if the name's words are run together.
- A story names a species if it has, in the same way, its whole name or that name's last word, with
  or without a final "s" or "es". So "a wild dog" names "Wild dogs", and "a badger" names
  "Honey-badger". The last word alone doesn't count if the report's own species ends in it too,
  unless it's the other's whole name.
- A story's refusal says which place or species it names. Withdrawing and widening are never refused
  for the story.
- A description that names a place is refused if its species has a delay, or a minimum above 1. It's
  checked when the species is added or the description changes, so it never stops a warden from
  changing only the protection.

Searching:
- A search, of the reports or of the log, can have up to 200 characters.
- Choosing a place in the Place list or on the map finds the reports inside it, and also those that
  were blurred to a wider place around it. The page says how many are of each kind. Typing its name
  doesn't find the wider ones.
