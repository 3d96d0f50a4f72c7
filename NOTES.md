# Notes

## Open questions
1. **Should a water hole count as cover for a day before it was listed?** It does if the sighting is
   logged, or its species, water hole or day is corrected, after the listing. Only reopenings are
   dated. So a late sighting at an area's only water hole names that area if two more were listed in
   between. Dating the listings too would widen every sighting from before the map was drawn to the
   whole park. For now, have rangers log what they've seen before you list a water hole.
2. **Should a higher minimum count only the water of the sighting's day?** It counts what's open
   when it's applied. So a sighting that was logged with a minimum of 1, at an area's only water,
   names that area if the rains come and the minimum is then raised to 3. A warden can widen it.

## Rules that must always hold
Who may see and do what:
- **Visitors** need no account. They see the map with its water holes' names, the species and the
  public reports, and change nothing. The app holds no coordinates.
- **Rangers** also log sightings. They see only their own, and correct or delete them until they're
  released. They're sent the day on which each water hole was last reopened, and visitors aren't.
- **Wardens** also see and correct every sighting. Only they keep the map and the species, release
  sightings, change reports and manage accounts.

What protects the animals:
- A report's location always covers at least its species' minimum number of open water holes, even
  after the minimum is raised or a water hole is closed.
- No one report of a rare animal can be narrowed down by elimination: at least the minimum number of
  open water holes would have given the same report, even if its own has since closed. Fixing its
  location counts no water hole that was dry on the day of the sighting. Each report has to hide the
  animal by itself, and no more.
- A report is never narrower than the location that was fixed for its sighting, whatever is
  reopened, listed or lowered afterwards.
- A report's location never narrows, even if the minimum is lowered, or the report is withdrawn and
  put back. A water hole that a report covers is never moved or taken off the map.
- The app widens a report only when a water hole closes or its minimum rises, and only as far as the
  blurring takes it, since that can't be undone.
- A report tells the truth: its species, day and number of animals are the sighting's, and its
  location includes the water hole. A released sighting never changes.
- No story is released, reworded or put back while it names a place or a better-protected species,
  which is one with a longer delay or a higher minimum than the report's own.
- Visitors see, find and count a report only once a warden has released it and its delay has passed.
- Nothing that a visitor is sent depends on the exact water hole, the time of day, the ranger or the
  field notes, beyond the blurred location itself.

## Other rules
- When a region's small areas have too few open water holes to hide one another, its smallest area
  that's large enough is reported as the region too. Otherwise a report of the region would point at
  the small ones. That's also so beside an area that has dried up, and for regions within the park.
- Closing a water hole blurs every report again for today's map, even one that didn't rely on it. So
  list all of a new area's or region's water holes before closing any.
- A sighting's narrowest location is fixed when it's logged, and afresh only when a correction
  changes its species, water hole or day. If the minimum is above 1, each water hole that was
  reopened on or after that day counts as closed. If too few are left, it's the whole park.
- A release blurs that location again for today's map and minimum. Where that's wider than today's
  map alone would give, the review screen says why.
- A sighting that was saved before locations were fixed is blurred from its water hole, until such a
  correction. Reopenings from before then count for nothing.
- A species whose minimum is 1 is reported at the water hole itself, or if that's closed, at the
  nearest place around it that has an open one.
- No minimum can be more than the number of open water holes in the park.
- A delay runs from the sighting, and a report appears at the first midnight after it has passed, so
  that the moment doesn't give away the time of day. With no delay, it appears on release.
- A report follows its species' current delay. Lengthening that can hide it again, and shortening it
  can show it sooner.
- Days and times are Namibia's (UTC+2), wherever the reader is.
- A sighting can't be in the future, give or take a quarter of an hour for a phone's clock.
- Nobody can have more than 1,000 unreleased sightings, counting those that are held back. Past that
  they can't log another until one is released or deleted.
- A text names a place on the map whatever its case, accents, punctuation and click signs, and even
  if the name's words are run together.
- A story names a species if it has, in the same way, its whole name or that name's last word, with
  or without a final "s" or "es". So "a wild dog" names "Wild dogs", and "a badger" names
  "Honey-badger". The last word alone doesn't count if the report's own species ends in it too,
  unless it's the other's whole name.
- A story's refusal says which place or species it names. Withdrawing and widening are never refused
  for the story. The warden has the last word on its wording.
- A description that names a place is refused if its species has a delay, or a minimum above 1. It's
  checked when the species is added or the description changes, so it never stops a warden from
  changing only the protection.
- A warden can choose a wider location than the app does, at release or later.
- A release is refused, and can be made again, if the sighting, its species' protection or the
  location that the app chose has changed since it was shown.
- A warden can hold a sighting back, with a reason for its ranger. Correcting it puts it back in the
  queue, but a correction is refused if the hold has changed since it was shown.
- A half-typed sighting stays on the phone, with its water hole, until it's saved or its ranger signs
  out.
- A warden can withdraw a report from public view, and put it back.
- No two species share a name, and nor do two places of the same kind.
- A warden can load a sample park, but only while there's no map. They're asked first, and told
  that its map and made-up reports can't be deleted.
- A closed water hole hides nothing and takes no new sightings, though earlier ones can still be
  released. It can be reopened.
- A place can be deleted only if nothing is listed or was seen in it, and no report covers it. A
  species can be deleted only if it has no sightings.
- The review screen shows the oldest 20 sightings that are waiting, and counts the rest.
- A search, of the reports or of the log, can have up to 200 characters.
- A search for a place finds the reports inside it, and also those that were blurred to a wider
  place around it. The page says how many are of each kind.
- Nobody joins by themselves. A warden invites each ranger by email.
