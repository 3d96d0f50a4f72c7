# Notes

## Open questions
1. **Is it enough for a place to cover the minimum?** Not against someone who knows how the app
   works. Say that a region has one area of five water holes and another of one, and the rhino's
   minimum is three. If sightings in the large area were reported by that area, then every report
   that named the region would come from the lone water hole. So the app sometimes widens further
   than the brief asks: when too few water holes are left over to hide one another, the smallest
   area (or region) that's large enough is reported along with them. That goes on even if all of
   those water holes are closed, since what was seen there can still be published, and they may
   fill again. So an area that has dried up costs a neighbor its name for as long as its water
   holes are on the map. The owner may prefer the narrower reports, and the risk.
2. **Should rangers see each other's exact sightings?** The brief doesn't say. They don't, so a lost
   phone or a bribed ranger gives away one log and not all of them.
3. **Is the list of water holes itself a secret?** It's taken to be public, as on a tourist map. The
   app holds names and no coordinates.
5. **Must two reports of the same animal hide it together?** Only each by itself does. Say that a
   region has areas of three, three and one, and a rhino always drinks at the lone water hole. Its
   reports name the region, which means there or the first area. If that area gains a water hole,
   the second keeps the lone one company instead, so only the lone one fits both an old report and a
   new one. The app could remember which areas have given company and never name them again, which
   would make reports wider as the years go by.
6. **Should closing a water hole widen reports that didn't rely on it?** It blurs every report again
   for today's map. So if a small area was listed since a report was released, a closing anywhere in
   the park can widen that report for good. Sparing those would need a new proof that elimination
   fails. Until then, list all of a new area's or region's water holes before closing any.
7. **Should other public text be checked for places?** Only a story is, when it's released or
   reworded. A species' description can say "Drinks at Chudop", and a story isn't checked again when
   it's put back, or when a place is listed or renamed. Refusing those would also stop harmless
   text, such as where to see elephants.
8. **Is 1,000 unreleased sightings enough for one ranger?** The brief has no limit, but without one
   a stolen phone could fill the server. The number is `max_unreleased` in src/state.stet.
9. **Should a half-typed sighting stay on the phone?** The browser keeps it, with its water hole,
   until it's saved or the ranger signs out. Keeping it off would lose it at a reload.

## Rules that must always hold
Who may see and do what:
- **Visitors** need no account. They see the map, the species and the public reports, and change
  nothing.
- **Rangers** also log sightings. They see their own, and correct or delete them until they're
  released. They're sent the day on which each water hole was last reopened, and visitors aren't.
- **Wardens** also see and correct every sighting. Only they keep the map and the species, release
  sightings, change reports and manage accounts.

What protects the animals:
- A report's location always covers at least its species' minimum number of open water holes, even
  after the minimum is raised or a water hole is closed.
- No one report of a rare animal can be narrowed down by elimination: at least the minimum number of
  open water holes would have given the same report, even if its own has since closed. Fixing its
  location counts no water hole that was dry on the day of the sighting.
- A report is never narrower than the location that was fixed for its sighting, whatever is
  reopened, listed or lowered afterwards.
- A report's location never narrows, even if the minimum is lowered, or the report is withdrawn and
  put back. A water hole that a report covers is never moved or taken off the map.
- The app widens a report only when a water hole closes or its minimum rises, and only as far as the
  blurring takes it, since that can't be undone.
- A report tells the truth: its species, day and number of animals are the sighting's, and its
  location includes the water hole. A released sighting never changes.
- No story is released, reworded or put back while it names a place or a better-protected species,
  which is one with a longer delay or a higher minimum than the report's own.
- Visitors see, find and count a report only once a warden has released it and its delay has passed.
- Nothing that a visitor is sent depends on the exact water hole, the time of day, the ranger or the
  field notes, beyond the blurred location itself.

## Other rules
- A sighting's narrowest location is fixed when it's logged, and afresh only when a correction
  changes its species, water hole or day. If the minimum is above 1, each water hole that was
  reopened on or after that day counts as closed. If too few are left, it's the whole park.
- A release blurs that location again for today's map and minimum. Where that's wider than today's
  map alone would give, the review screen says why.
- A sighting that was saved before locations were fixed is blurred from its water hole, until such a
  correction. Reopenings from before then count for nothing.
- A species whose minimum is 1 is reported at the water hole itself, or if that's closed, at the
  nearest place around it that has an open one.
- No minimum can be more than the number of open water holes in the park.
- A delay runs from the sighting, and a report appears at the first midnight after it has passed, so
  that the moment doesn't give away the time of day. With no delay, it appears on release.
- A report follows its species' current delay. Lengthening that can hide it again, and shortening it
  can show it sooner.
- Days and times are Namibia's (UTC+2), wherever the reader is.
- A sighting can't be in the future, give or take a quarter of an hour for a phone's clock.
- Nobody can have more than 1,000 unreleased sightings, counting those that are held back. Past that
  they can't log another until one is released or deleted.
- A text names a place on the map whatever its case, accents, punctuation and click signs, and even
  if the name's words are run together.
- A story names a species if it has, in the same way, its whole name or that name's last word, with
  or without a final "s" or "es". So "a wild dog" names "Wild dogs", and "a badger" names
  "Honey-badger". The last word alone doesn't count if the report's own species ends in it too,
  unless it's the other's whole name.
- A story's refusal says which place or species it names. Withdrawing and widening are never refused
  for the story. The warden has the last word on its wording.
- A description that names a place is refused if its species has a delay, or a minimum above 1. It's
  checked when the species is added or the description changes, so it never stops a warden from
  changing only the protection.
- A warden can choose a wider location than the app does, at release or later.
- A release is refused, and can be made again, if the sighting, its species' protection or the
  location that the app chose has changed since it was shown.
- A warden can hold a sighting back, with a reason for its ranger. Correcting it puts it back in the
  queue, but a correction is refused if the hold has changed since it was shown.
- A warden can withdraw a report from public view, and put it back.
- No two species share a name, and nor do two places of the same kind.
- A warden can load a sample park, but only while there's no map. They're asked first, and told
  that its map and made-up reports can't be deleted.
- A closed water hole hides nothing and takes no new sightings, though earlier ones can still be
  released. It can be reopened.
- A place can be deleted only if nothing is listed or was seen in it, and no report covers it. A
  species can be deleted only if it has no sightings.
- The review screen shows the oldest 20 sightings that are waiting, and counts the rest.
- A search, of the reports or of the log, can have up to 200 characters.
- A search for a place finds the reports inside it, and also those that were blurred to a wider
  place around it. The page says how many are of each kind.
- Nobody joins by themselves. A warden invites each ranger by email.
