# Notes

## Open questions
1. **Should what "Log and add another" keeps outlast a reload?** It's to last for an hour, but it
   says where and when a logged animal was, and a rule below has the phone erase that once it has
   arrived. So it isn't stored until the ranger enters something more.

## Rules that must always hold
Who may see and do what:
- **Visitors** need no account. They see the map with its water holes' names, the species and the
  public reports, and change nothing. The app holds no coordinates.
- **Rangers** also log sightings. They see only their own, and correct or delete them until they're
  released. They're sent the days on which each water hole was listed or last reopened, and last
  closed, and visitors aren't.
- **Wardens** also see and correct every sighting. Only they keep the map and the species, move a
  water hole, release sightings, change reports and manage accounts.

What a move does:
- A move never loses or doubles a water hole or a sighting.
- A move that's refused or cancelled changes nothing.

What a phone does with a sighting:
- One that the phone has accepted reaches the log exactly once, as typed and under its own ranger's
  name, or stays on the phone until that ranger gives it up.
- Sending one again, however much later, never doubles it, undoes a correction or brings back a
  deleted sighting. Two that were logged separately are two, even if they're alike.
- The app shows a ranger's unsent sightings to no other account and to no visitor, and no other
  account sends them.
- For working with no signal, the phone stores no sightings but the unsent ones and a half-typed
  one, and erases each once it has arrived.
- A half-typed sighting comes back exactly as it was left, and only to its own ranger.

What protects the animals:
- A report's location always covers at least its species' minimum number of open water holes, even
  after the minimum is raised or a water hole is closed.
- No one report of a rare animal can be narrowed down by elimination: at least the minimum number of
  open water holes would have given the same report, even if its own has since closed. Each report
  has to hide the animal by itself, and no more.
- However late a sighting arrives, it's hidden among the water of its own day. Fixing its location
  counts no water hole that was dry on that day, or that was listed on it or later.
- A rare animal is released hidden among the water of its own day, whatever was deleted, reopened,
  listed, moved or raised while it waited.
- A report is never narrower than the location that was fixed for its sighting, whatever is
  reopened, listed, moved or lowered afterwards.
- A report's location never narrows, even if the minimum is lowered, or the report is withdrawn and
  put back. A water hole that a report covers is never moved or taken off the map.
- The app widens a report only when a water hole closes or its minimum rises, and only as far as the
  blurring takes it, since that can't be undone.
- A report tells the truth: its species, day and number of animals are the sighting's, and its
  location includes the water hole. A released sighting never changes.
- No story is released, reworded or put back while it names a place or a better-protected species,
  which is one with a longer delay or a higher minimum than the report's own.
- Visitors see, find and count a report only once a warden has released it and its delay has passed.
- Nothing that a visitor is sent depends on the exact water hole, the time of day, the ranger or the
  field notes, beyond the blurred location itself.

## Other rules
- When a region's small areas have too few open water holes to hide one another, its smallest area
  that's large enough is reported as the region too. Otherwise a report of the region would point at
  the small ones. That's also so beside an area that has dried up, and for regions within the park.
- Closing a water hole blurs every report again for today's map, even one that didn't rely on it. So
  list all of a new area's or region's water holes before closing any.
- A sighting's narrowest location is fixed when it arrives, and afresh only when a correction
  changes its species, water hole or day. If the minimum is above 1, each water hole that was listed
  or reopened on or after that day counts as closed. If too few are left, it's the whole park.
- A water hole that was listed while the log had no sightings, or by an earlier version, counts as
  always listed.
- A warden can move a water hole to any other area, and is asked first. It keeps its name, its
  dates, whether it's closed, and its turn in the order of listing. Its sightings go with it, and
  one that arrives afterwards goes by the new map, whatever its day. An emptied area stays.
- A move is refused, with the reason, if the water hole or the area has gone, if someone has moved
  it since its dialog was opened, or if a report covers it, even a delayed or withdrawn one.
  A report of the new area is no bar.
- A water hole's dialog stays open if someone else deletes it, and a change there then says so.
- A move within a region widens each unreleased sighting that was fixed as either area to that
  region. A move between regions widens each that was fixed as either region, or an area of either,
  to the whole park. One that was fixed as its own water hole stays so. The warden is told first.
- A warden is offered the wider of two locations: the fixed one, blurred again for today's map and
  minimum, and what the same sighting would be offered if it arrived now. Where that's wider than
  today's map alone would give, the review screen says why.
- A sighting that was saved before locations were fixed is offered as if it arrived now. Reopenings
  from before then count for nothing.
- A sighting that arrives with a minimum of 1 is fixed as its own water hole, even a closed one.
  While that's closed, it's offered as the nearest place around it that has an open one.
- No minimum can be more than the number of open water holes in the park.
- A delay runs from the sighting, and a report appears at the first midnight after it has passed, so
  that the moment doesn't give away the time of day. With no delay, it appears on release.
- A report follows its species' current delay. Lengthening that can hide it again, and shortening it
  can show it sooner.
- Days and times are Namibia's (UTC+2), wherever the reader is.
- A sighting can't be in the future, give or take a quarter of an hour for a phone's clock.
- Nobody can have more than 1,000 unreleased sightings, counting those that are held back. Past that
  they can't log another until one is released or deleted.
- A text names a place on the map whatever its case, accents, punctuation and click signs, and even
  if the name's words are run together.
- A story names a species if it has, in the same way, its whole name or that name's last word, with
  or without a final "s" or "es". So "a wild dog" names "Wild dogs", and "a badger" names
  "Honey-badger". The last word alone doesn't count if the report's own species ends in it too,
  unless it's the other's whole name.
- A story's refusal says which place or species it names. Withdrawing and widening are never refused
  for the story. The warden has the last word on its wording.
- A description that names a place is refused if its species has a delay, or a minimum above 1. It's
  checked when the species is added or the description changes, so it never stops a warden from
  changing only the protection.
- A warden can choose a wider location than the app does, at release or later.
- A release is refused, and can be made again, if the sighting, its species' protection or the
  location that the app chose has changed since it was shown.
- A warden can hold a sighting back, with a reason for its ranger. Correcting it puts it back in the
  queue, but a correction is refused if the hold has changed since it was shown.
- Wherever a warden can release a sighting that's dated more than 7 days before it arrived, they're
  warned, with the number of days.
- A half-typed sighting comes back with every field, the day and time too, however long it's been,
  with a signal or without. It goes only when it's logged or cancelled, or its ranger signs out,
  which doesn't ask about it. If the phone can't store it, the form says so. Of two tabs, the one
  that was typed in last is kept.
- Every new sighting is stored on the phone first, even with a signal. If it can't be, the form says
  so and stays filled. The form refuses at once a bad count, overlong text, a time that's in the
  future by the phone's clock, and a water hole that the phone's map has as closed by that day.
- An untouched "Log a sighting" shows the present day and time. From the ranger's first entry, they
  never change by themselves. While its day is before today, it says by how many days.
- "Log and add another" keeps the water hole, day and time, and resets the rest. If nothing more is
  entered, the form is new again after an hour, a reload or "Cancel".
- Unsent sightings go in the order logged. The server judges each by its own map, species and limit.
  One that it refuses stays on the phone with the reason, holds up no other, and is tried again only
  by "Send now" or a correction.
- Nothing says or suggests that a sighting wasn't saved if it has arrived or is still on the phone.
  Any other change that's lost as a page closes gets a warning on the next.
- If an unsent sighting is corrected or discarded when it had in fact arrived, the log keeps it as
  it arrived. The phone says that the change wasn't made, until the ranger dismisses that.
- "Sign out" with unsent sightings asks first, says how many, and erases them. A session that ends
  in any other way, as when someone sets a password on that phone, leaves them for the account's
  next sign-in.
- With no signal, staff can log and see what's unsent, and other screens say that they need one. A
  phone that learns that its ranger has been made a visitor hides the log, and keeps what's unsent.
- A warden can withdraw a report from public view, and put it back.
- No two species share a name, and nor do two places of the same kind.
- A warden can load a sample park, but only while there's no map. They're asked first, and told
  that its map and made-up reports can't be deleted.
- A closed water hole hides nothing, and can be reopened. It takes a sighting that's dated on or
  before the day that it last closed, and the form offers it for such a day. One that an earlier
  version closed takes none. A sighting that's already there can still be released and corrected,
  but its day can't be moved to after the closing.
- A place can be deleted only if nothing is listed or was seen in it, and no report covers it. A
  species can be deleted only if it has no sightings.
- The review screen shows the oldest 20 sightings that are waiting, and counts the rest.
- A search, of the reports or of the log, can have up to 200 characters.
- A search for a place finds the reports inside it, and also those that were blurred to a wider
  place around it. The page says how many are of each kind.
- Nobody joins by themselves. A warden invites each ranger by email.
