# Spoor

Spoor is a rangers' sighting log for a Namibian park. Rangers log what they see at each water hole, a warden releases it, and visitors browse and count the reports. A rare animal's report comes late, and names only an area, a region or the whole park, so that nobody learns where it drinks.

## From a sighting to a visitor's screen
You need Stet, and Node 22.15 or later. This starts a server that keeps its data in tmp/example, which you can delete afterwards:

    DATA=tmp/example ADMIN_EMAIL=you@example.com ADMIN_PASSWORD=a-long-password stet run

1. Open http://127.0.0.1:8080, choose **Staff sign-in**, and give that address and password. You're now the warden.
2. Under **Park**, add the region East, the area Halali inside it, and the water holes Goas, Nuamses and Salvadora inside that.
3. Under **Animals**, choose **Add a species**. Add Black rhino, with a delay of 14 days and 3 water holes to hide among.
4. Under **Log**, choose **Log a sighting**. Enter a Black rhino at Salvadora on 1 December 2026, so that its delay has passed, and choose **Log it**.
5. Under **Review**, the rhino is offered as "Halali area (3 water holes)", with a warning about its old date. Choose **Release**.
6. Choose **Sign out**, which makes you a visitor. The first screen has this report, with nothing to say which of the three it was:

       Black rhino × 1    Dec 1, 2026
       Halali area, among 3 water holes

In a real park, rangers do step 4. Nobody joins by themselves, so invite them under **People**. `stet run` prints the mail with their link. A warden can also withdraw a report and put it back, and demote or disable another warden. For a fuller demonstration, an empty **Park** offers a sample, which can't be deleted once it's loaded.

## What's proved, and what's only tested
`stet prove` checks the proofs, and `stet test --scripts` runs the tests.

A *sighting* is what a ranger logs, and its *report* is what a warden releases. *Blurring* widens a location until it covers its species' minimum number of open water holes. A sighting is first blurred when it arrives, which gives its *fixed location*. A water hole *had water* on a day if it's open now, and has no listing or reopening recorded on or after that day.

**These are proved of every change that the server saves** (src/rules.stet and src/promises.stet):
- Every report covers at least its species' minimum number of open water holes. It has its sighting's species, day and number of animals, and its location includes the water hole.
- No report is narrowed or removed, and no released sighting changes.
- A release is at least as wide as the blurring gives, both from its water hole and from its fixed location. That's fixed afresh only when the species, water hole or day is corrected.
- A rare animal is released as a place where at least its minimum number of water holes had water on its day, or else as the whole park.
- Closing a water hole blurs every report again, and raising a minimum blurs that species' reports, each just as far as the blurring takes it. No other change to the map or to a species touches a report. Any other change touches one at most, and never puts one back along with another change to it.
- A move changes the place of one water hole, which no report covers, and keeps its dates. Every sighting keeps its water hole, details, ranger and hold, though its fixed location may widen.
- Closing or reopening a water hole records that day, and so does listing one unless the log is empty.
- Only a warden releases a sighting, or changes a report, a species or the map.

A server that refused every change would keep those too. That a fair one is accepted is only tested.

**These are proved of the blurring** (the files share/*_proof.stet):
- No one report can be undone by elimination. If the minimum is more than 1, at least that many open water holes would have given the same report, at its release and each time that it's blurred again.
- The same goes for the fixed location and for the one that a warden is offered, counting only the water holes that had water on the day. If the park has too few of those, it's the whole park. The offer is the wider of the fixed location, blurred for today's map, and what the sighting would be offered if it arrived now.
- On any one map, an open water hole is blurred no further than it must be. A large enough area or region goes unnamed only if the small ones beside it can't hide one another.

Those don't cover a wider location that a warden chooses, or one that an earlier version fixed. That the review screen shows this offer, and that a release takes nothing narrower, is only tested.

**These are proved of a visitor's search** (src/visitors.stet and src/search_spec.stet), while the server's clock is between 1970 and 9999:
- It's made over just the reports that aren't withdrawn and whose whole delay has passed. Its answer is the same whatever else is in the log, though the time that it takes may not be.
- The server's totals are right, and so are its counts by species, location and week. Each page has the right reports, newest day first. Matching words, the periods' lengths, looking up the chosen place, the order within a day and the map's adding up are only tested.

**These are proved of a sighting that a phone sends** (src/deliveries.stet and site/src/unsent.stet):
- When it's first accepted, it adds one sighting, as it was sent and under the sender's name. Sending it again gets the same receipt, which never changes, and does nothing else.
- Given a receipt, the phone decides to drop a sighting without a word only if its latest correction arrived, or it was discarded.

It's also proved that a refused move changes nothing, that an accepted one goes between the areas that were named, and that a saved sighting is opened only for its ranger or a warden. Where its contents go from there is only tested. The compiler checks that a phone sends its sightings by no call that Stet would report as unsaved. Every proof takes the store's word for what it saves, and says nothing of a call that crashes.

**These are checked on every change, and tested.** A water hole that a report covers stays on the map, and none is listed twice. Only its ranger or a warden changes a sighting, and nobody logs past their limit. Stories and descriptions pass the checks in [NOTES.md](NOTES.md).

**Everything else is only tested.** That includes the rest of the page, such as how a phone stores, sends and erases sightings, and keeps accounts apart. It also includes what counts as naming a place or a species, and that a correction or a release saves what was typed. Scenes try lost replies, races and restarts, two simulated poachers try elimination, and src/secrecy.tests looks for leaks in every reply. Chromium is taken through a patrol with no server, but no real phone or other browser has been tried.

## Getting a phone ready for a patrol
1. At camp, open the app at its https address and sign in. Don't use a private window.
2. Open **Log a sighting**, and bookmark it, since on a weak signal the first screen can take half a minute.
3. Turn on flight mode, close the browser, and check that the bookmark opens.

In the field, the log lists what's **Not sent yet**. That goes by itself whenever the app is open with a signal, so open it back at camp and see that the list empties. One that's refused stays there with the reason, and you can correct it, discard it or choose **Send now**.

## Limits, and what to do about them
**The map**
- Under **Park** you can move a water hole to any other area, but not once a report's location includes it, even a delayed or withdrawn one. So one report of the whole park stops every move, and a move between regions can widen a waiting sighting that far. Make all your moves before you release.
- Since a closing blurs every report again, and for good, list all of a new area's or region's water holes before you close any.
- A water hole that was listed while the log was empty counts as always listed, even for a first patrol that's still out. Finish the map before that patrol.

**What a poacher could still learn**
- After a release, cover counts every water hole that's open, even one that was dry, unlisted or elsewhere on the day. If you raise a minimum or close a water hole, widen by hand the reports that rest on those.
- Each report hides the animal by itself. Two of one animal, from before and after a change to the map, can together leave a single water hole. Someone who knows the animal's habits, or of a dry water hole that wasn't marked as closed, can rule more out. A common animal's exact report can hint at a patrol's route. Widen such reports or hold them back before their release, since nothing takes a report from those who have read it.
- The delay runs from the day that the ranger's form had, so a wrong date or a slow phone can skip it. Check the day before you release.
- The checks on stories miss nicknames, misspellings, odd plurals, hints and parts of names, such as "Charl Marais" for "Charl Marais (dam)". Read each story, and keep brackets out of names.
- Species' names aren't checked for places. A description is checked only for places, and only if its own species is protected. Leave water holes out of both.
- Published text isn't checked again. After you list or rename a place or a species, or change its protection, search the reports for that name and read the descriptions.

**Wardens**
- A disabled or demoted warden's invitations still work. Under **People**, delete any invited account that you don't know.
- A second tap on **Release** can release the next sighting. Tap once, and withdraw a report that went by mistake.
- A warden who is rewording a story isn't shown the ranger's correction of it. If a release is refused as changed, open the sighting in a new tab and read it there.
- A ranger can tell from a new water hole's date whether the log was empty when it was listed.

**Phones**
- A sign-in ends after 30 days, with no warning. After that, or after **Sign out**, the phone can't log until it has a signal. Before a long patrol, send what's unsent and sign in afresh. If a sign-in does end, sign in again as the same person to send what's unsent.
- **Sign out** erases unsent sightings after asking, and a half-typed one without asking. Clearing the browser's data erases both too, and a browser may do that when it's short of space, or in Safari after a week without a visit. Send them soon.
- Whoever holds the unlocked phone can read what's unsent or half typed, even while someone else is signed in. Disabling a lost phone's account erases nothing on it, so give the phone a screen lock.
- If you change a half-typed sighting in a second tab and log it there, the first tab still has the earlier version, so cancel that.

**Visitors**
- An open page keeps the old map and species, and counts new reports by those, until it's reloaded.
- A link to a deleted water hole shows the whole park. Choose another in the **Place** list.
- The search box matches parts of words, so "lion" finds "stallion", and it misses plurals. Type the singular, or use the **Animal** list. To find the reports that were blurred around a place, use the **Place** list.

**Size**
- The wardens' log can fail before the visitors' search does, as each runs out of a request's 256 MiB. With the longest notes, the log worked at 80,000 sightings and failed at 90,000. The search took 0.35 s at 100,000 reports, and failed at 150,000. Well before then, raise `memory` for those routes (`stet doc SERVER-DEFAULTS`).
- With the longest texts, a move that touched 6,000 unreleased sightings worked, and one of 7,000 was refused. If that happens, raise `max_change_bytes` in `store_options`.
- A phone holds about 1,000 of the longest unsent sightings. The server keeps a small receipt for good for each that's sent or discarded.

## Putting it online
Stet's pages are experimental. For a hosting service, run `stet release --verify --target x86_64-linux-gnu` and then `stet deploy docker`. Ship everything in out/, and give it these settings. `stet doc DEPLOY BACKUPS` has the rest.
- HOST=0.0.0.0 serves other machines, and PORT is 8080 by default. HOSTS lists the names that people call it by, separated by commas. The server refuses any other, apart from an address or a local name.
- STET_BEHIND_PROXY=https says that a proxy in front of it handles TLS. With no proxy, set it to `none`. Passwords and cookies then travel unencrypted, and phones can't open the app with no signal.
- DATA is the folder that it saves in, which has to be on a disk that lasts. After the first start, set DATA_THERE=1, so that it won't start empty if that disk is missing. Back it up with `out/backup --from FOLDER --to NEW_FOLDER`, and never with cp. That folder and its backups hold every exact location.
- ADMIN_EMAIL and ADMIN_PASSWORD add a warden. Use an address that's yours, since its mail can reset the password. If no warden can sign in, a new address adds another.
- SMTP is the mail relay's HOST:PORT, and SMTP_LOGIN is user:password@HOST if it needs a login. MAIL_FROM is the sender's address, and SITE_URL is where a mail's links lead.

## Upgrading
Back up first, since an earlier version may not open the data once this one has.
- Old reports are checked for their cover and their truth, but aren't blurred again. To have that done, reopen a closed water hole and close it at once, or else close one and reopen it. It then counts as dry for sightings up to that day.
- Listings and reopenings that an earlier version didn't date count for nothing, so widen by hand a rare animal's report from a drought back then. A closing with no date takes no sightings, until you reopen the water hole and close it again.
- An earlier version fixed a sighting at a closed water hole as a wider place, even with a minimum of 1. If a move widens one of those and the minimum then rises, release it as the whole park.
- A sighting that was half typed in a version that didn't store every field is only quoted in a notice.

## Working on the code
[NOTES.md](NOTES.md) has the other rules, and [AGENTS.md](AGENTS.md) says where things are.

The page uses Stet's look, data table, pagination, dialogs, toasts, avatars and icons. It leaves out `combobox`, since a `<select>` gives a ranger their phone's own picker, and `tree_view` and `zoomable`, since the map has three levels that reflow side by side. What's not sent yet is a plain list, since it has nothing to sort or search. This copy of Stet has no `offline.queue`, and `drafts.Autosave` would erase an old draft, so the page does those two jobs itself.
