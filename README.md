# Spoor

A rangers' sighting log for a Namibian park. Rangers log what they see at each water hole, a warden releases it, and visitors browse and count the reports. A rare animal's report comes late, and names only an area, a region or the whole park, so that nobody learns where it drinks.

    ADMIN_EMAIL=you@example.com ADMIN_PASSWORD=a-long-password stet run --watch
    stet prove && stet test

Open http://127.0.0.1:8081, choose **Staff sign-in**, and you're the warden. Under **Park**, draw your map or load the sample one. Under **People**, invite rangers: `stet run` prints the mail with their link. Wardens can demote or disable each other. Visitors need no account. Stet needs Node 22.15 or later for this and for the tests.

[NOTES.md](NOTES.md) has the rules, and the open questions about them. In the code, start with share/blur.stet, which widens a location, share/fixing.stet, which hides one among the water of the sighting's own day, and src/rules.stet, which every change has to pass. src/access.stet says who reads a sighting, and src/visitors.stet what a visitor is sent. The page is in site/. On the phone, a sighting is kept by site/src/half_typed.stet and then by site/src/outbox.stet, which sends it to src/deliveries.stet.

## Moving a water hole
Under **Park**, choose the water hole, and an area under **Move to**. Its sightings go with it. Do that before you release anything there: **a water hole can't move once a report's location includes it,** even a report that's withdrawn. One report of the whole park stops every move, so none of the sample park's can move.

A move widens the unreleased sightings that have to be blurred, on both sides of it (share/moving.stet). Those in the two areas become their region, or if it's between regions, those in both regions become the whole park. To keep the detail of one whose location doesn't include the water hole, release it first.

## Getting a phone ready for a patrol
1. At camp, with a signal, open the app at its https address and sign in. Don't use a private window. Over plain http, a browser won't open the app with no signal.
2. Open **Log**, and then **Log a sighting**. It says when the map and the species were last fetched. Bookmark it, since the first screen waits for the server before it offers the log, and on a weak signal that can take half a minute.
3. Try it: turn on flight mode, close the browser, and open the bookmark.

Log as usual in the field. The log lists what's **Not sent yet**, and that goes by itself whenever the app is open with a signal. So open it back at camp, and see that the list empties. One that's refused says why: correct it, discard it, or choose **Send now** to try again. If the session has ended, sign in again as the same person.

A form that you haven't touched follows the clock. From your first entry it keeps its day and time, and it comes back as you left it until you log it or choose **Cancel**. If its day is before today, it says so beside its buttons.

- **With two tabs, only the half-typed sighting that was typed in last is kept.** The other stays on its screen until you leave it. If you change one in a second tab and log it there, the first tab still has the earlier version, so cancel that.
- **Whoever holds the unlocked phone can read what's unsent or half typed,** with its exact water holes. It isn't encrypted, and stays in the browser's storage even while someone else is signed in. Give the phone a screen lock. Disabling a lost phone's account stops it from sending, but erases nothing on it.
- **Clearing the browser's data loses both.** A browser may also do that by itself, when the phone is short of space, or in Safari after a week without a visit.
- **Signing out erases them too.** It asks first if anything is unsent.

## What's proved
A *sighting* is what a ranger logs, and its *report* is what a warden releases to visitors. *Blurring* widens a location until it covers its species' minimum number of open water holes. A sighting is first blurred when it arrives, for the water of its own day, and that's its *fixed location*. A water hole *had water* on a day if it's open now, and has no listing or reopening recorded on or after that day.

**Of every change that the server saves** (src/rules.stet and src/promises.stet):
- **Every report covers at least its species' minimum number of open water holes,** even after a minimum is raised or a water hole is closed.
- **No report is narrowed or removed,** and no released sighting changes.
- **A report is true to its sighting.** It has the same species, day and number of animals, and its location includes the water hole.
- **No report is narrower than its sighting's fixed location.** That's fixed afresh only when the species, water hole or day is corrected. A move may widen it, and keeps every water hole in it.
- **A release is at least as wide as the blurring gives,** both from its water hole and from its fixed location.
- **A rare animal is released as a place with at least its minimum number of water holes that had water on its day,** or else as the whole park. That goes by the map and the minimum at its release, whatever happened while it waited.
- **Closing a water hole blurs every report again, and raising a minimum blurs that species' reports,** each just as far as the blurring takes it. No other change to the map or to a species touches a report, and any other change touches one at most.
- **A move changes the place of one water hole, which no report covers, and nothing else on the map.** Its dates stay. **No sighting is lost or added,** and each keeps its water hole, details, ranger and hold.
- **Closing or reopening a water hole records that day, and so does listing one unless the log is empty.** The day of a listing or reopening is kept until the next reopening, or until the water hole is deleted.
- **The server's receipt for a phone's sighting is never changed or removed,** and only its own ranger adds it.
- **A withdrawn report is never put back along with another change to it,** such as a new story.
- **Only a warden** releases a sighting, or changes a report, a species or the map.

A server that refused every change would keep those too. That a fair one is accepted is only tested. Reports that an earlier version saved are checked at the start for their cover and their truth, but aren't blurred again.

**Of a warden's move** (src/places.stet): **one that's refused changes nothing, and one that's accepted takes the water hole from the area that was named to the one that was chosen.** That the page names the area that it showed, and sends nothing if it's cancelled, is only tested.

**Of a sighting that a phone sends** (src/deliveries.stet and site/src/unsent.stet):
- **When it's first accepted, it adds one sighting to the log, with the details that were sent and under the sender's name.** Sending it again gets the same receipt, and changes nothing.
- **Once the server has answered, the phone drops a sighting without a word only if its latest correction is what arrived, or it was discarded.** A discard that came too late leaves a notice. Just that decision is proved. The phone's storing, sending and erasing are only tested, and nothing is proved of a form that's half typed.
- **The outbox sends by no call that Stet would report as unsaved.** The compiler checks that. What the page then says is only tested.

**Of the blurring** (share/blur_proof.stet, share/fixing_proof.stet and share/widening_proof.stet):
- **No one report can be undone by elimination.** If a species' minimum is more than 1, at least that many open water holes would have given the same report, even if the animal's own is now closed. That's so at its release and each time that it's blurred again, whatever maps and minimums came before. It's so whichever water holes were moved while the sighting waited.
- **The location that's fixed, and the one that a warden is offered, each hide the animal among the water of its own day.** If the minimum is then more than 1, at least that many water holes that had water would have been given the same location. If the park has too few of those, it's the whole park. For the offer, that's so whatever the map and the minimum were on arrival, and whatever has been moved since.
- **The offer is the wider of two locations:** the fixed one blurred for today's map, and what the same sighting would be offered if it arrived now.
- **On any one map, an open water hole is blurred no further than it must be.** If every area that has a water hole is large enough, that's its area at most. Otherwise, a large enough area or region goes unnamed only if the small ones beside it can't hide one another. It's then the only one, and the smallest.

The second stops at the release. After that, only the first holds, and it counts the water holes that are open at each blurring, even those that were dry, unlisted or elsewhere on the day.

None of these covers a wider location that a warden chooses, two reports of the same animal taken together, or a location that an earlier version fixed. That the review screen shows this offer, and that a release takes nothing narrower, is only tested, beyond what's proved of every change above.

**Of a visitor's search** (src/visitors.stet, src/visitors_proof.stet and src/search_spec.stet), while the server's clock is between 1970 and 9999:
- **A search is made over just the reports that aren't withdrawn and whose delay has passed by Namibia's date,** each of them once.
- **The server's counts are right:** the totals, and those by species, by published location and by week. Each page has the right reports, newest day first. Matching the words that were typed is only tested. So are the length of each period, looking up the chosen place, the order within a day, and the map's adding up of counts for an area or a region.
- **Its answer is the same whatever is in the rangers' log, and whatever reports are delayed or withdrawn.** That says nothing of how long it takes. That nothing else gives a sighting away, such as the map or the list of species, is only tested.
- **A delay counts as passed only once all of it has,** however late in the logged day the animal was seen, and no more than a day after that.

**A saved sighting is opened only for its ranger or a warden.** One function does that, and the compiler checks that nothing else can look inside but the rules for saving. Where its contents go from there is only tested.

All of this takes the store's word for what it saves and reads, and says nothing of a call that crashes or runs out of memory.

## Checked on every change, and tested
A water hole that a report covers stays on the map, and none is listed twice, which the counts of cover rely on. Only its ranger or a warden changes a sighting, and nobody logs one past their limit. No story is released, reworded or put back while it names a place or a better-protected species, and no protected species is given a description that names a place.

## Only tested
Everything else on the page, including that each account sees and sends only its own unsent sightings, and its own half-typed one, which rests on Stet's keeping accounts' storage apart. So are which days a closed water hole takes, that a correction is saved as it was typed, what counts as naming a place or a species, and that a warden's release or revision publishes the place and the story that they chose. Scenes also try lost replies, races, stale screens and restarts. src/secrecy.tests compares every reply to a visitor and to another ranger, with and without a secret. src/poacher.tests tries elimination on the real server's reports, while water holes close, reopen and move, and the minimum changes. src/rains.tests does so for a poacher who knows which were dry on the day, with deletions too. Other drawn tests leave the logging form open, close it half typed, and lose the outbox's requests. test/no_signal.mjs takes Chromium through a patrol with the server stopped, and then searches all that it has stored. No real phone, and no other browser, has been tried. test/limits.mjs sends the built server the longest searches, and all the sightings that one ranger can, and moves a water hole that has that many.

## What it can't protect against
- Nicknames and misspellings get through the checks on stories and descriptions, and so do a plural such as "oxen" and text that gives a place away without naming it. A common animal's exact report can also hint at where that day's patrol went. The warden can reword, widen or hold back a report.
- Published text isn't checked again when the map or a species changes. So after you list or rename a place or a species, or change a species' protection, search the reports for its name and read the descriptions. A description is only checked for places, and only if its own species is protected.
- Widening or withdrawing a report doesn't take it from those who have read it. Someone who knows a species' habits may still rule some water holes out. So may someone who knows of one that was dry but not marked as closed when the sighting arrived, or that was listed after its day but while the log was empty or by an earlier version.
- The server can't know of a phone's unsent sightings. So a water hole that's listed while the park's very first patrol is still out, and the log is empty, counts as cover for that patrol. Finish the map before the first patrol, or widen those reports by hand.
- A minimum that's raised after a report's release counts the water holes that are open by then, and not those of its day. A warden can widen it.
- The form takes the present day and time from the phone's clock, so it can't notice if that's slow.
- A report's cover counts a water hole that was listed in its location, or moved there, after its release. Someone who remembers the old map can rule that one out.
- The delay runs from the day that the ranger typed, so a wrong date can skip it. The warden is warned if that's more than 7 days before it arrived.
- Each report hides the animal by itself. Two reports of one animal, from before and after a change to the map, can together leave a single water hole.
- A ranger can tell from a new water hole's date whether the log had any sightings when it was listed.

## After an upgrade
An upgrade leaves released reports as they are. **To have reports from an earlier version blurred again,** reopen a closed water hole under **Park** and close it again at once, since a closing blurs every report for today's map. If none is closed, close one and reopen it. That can widen reports for good, and the water hole counts as dry for sightings up to that day that are logged later.

That doesn't know which water holes used to be dry. A waiting sighting's offer does, unless they were reopened by a version that didn't record the day. So if a rare animal was seen in a drought back then, widen its report by hand. Older stories and descriptions aren't checked again either.

An earlier version fixed a sighting at a closed water hole as a wider place, even with a minimum of 1, and it stays so. If a move widens it and the minimum is then raised, its report can show that its water hole was a closed one, so release it as the whole park.

A sighting that was half typed before the upgrade is only quoted in a notice, without its species and water hole.

A water hole that an earlier version closed takes no sightings, since its closing has no date. Reopening it and closing it again gives it today's.

Back up first, since an earlier version can't open the data once this one has.

## How large it can grow
Each visitor's search reads every report. With stories of 200 characters, that took 0.1 s at 50,000 reports and 0.35 s at 100,000. At 150,000 it needed more than a request's 256 MiB, so the first screen failed. Well before then, raise `memory` for that route (`stet doc SERVER-DEFAULTS`), or index the reports.

A move saves every sighting that it touches in one change, which can write 64 MiB. With the longest texts, 6,000 unreleased sightings took 0.15 s, and 7,000 were refused. If that happens, raise `max_change_bytes` in `store_options`.

The server keeps a small receipt for good for each sighting that a phone sends or discards, and nothing limits how many. A phone has about 5 MB for what's unsent. In Chromium on a PC, that held 1,000 sightings with the longest texts in plain letters, and sending them took 40 s.

## Ready-made parts
The page uses Stet's look, data table, pagination, dialogs, toasts, avatars and icons. It leaves out `combobox`, since a grouped `<select>` gives a ranger their phone's own picker, and `tree_view`, since the map has three fixed levels that read better side by side. The map is a diagram that reflows, so it needs no `zoomable`. What's not sent yet is a plain list and not a data table, since it has one order and nothing to search. This copy of Stet has no `offline.queue`, so site/src/outbox.stet does that job. The logging form leaves out `drafts.Autosave`, which erases a draft after six months, and asks before it brings back one from another day.

## Putting it online
Stet's pages are experimental.

For a hosting service, run `stet release --verify --target x86_64-linux-gnu` and then `stet deploy docker`, which adds a Dockerfile and out/backup. Ship everything in out/, and give it these settings. `stet doc DEPLOY BACKUPS` has the rest.
- HOST=0.0.0.0 serves other machines, and PORT is 8080 by default. HOSTS lists the names that people call it by, separated by commas, such as notes.example.com or a router's nas.lan or nas.fritz.box. The server refuses any other, apart from an address or a local name such as localhost.
- STET_BEHIND_PROXY=https says that a proxy in front of it handles TLS. With no proxy, as on a local network, set it to `none`. Passwords and cookies then travel unencrypted, and phones can't open the app with no signal.
- DATA is the folder that it saves in, which has to be on a disk that lasts. After the first start, set DATA_THERE=1, so that it won't start empty if that disk is missing. Back it up with `out/backup --from FOLDER --to NEW_FOLDER`, and never with cp. That folder and its backups hold every exact location.
- ADMIN_EMAIL and ADMIN_PASSWORD add a warden. Use an address that's yours, since its mail can reset the password. If no warden can sign in, a new address adds another.
- SMTP is the mail relay's HOST:PORT, and SMTP_LOGIN is user:password@HOST if it needs a login. MAIL_FROM is the sender's address, and SITE_URL is where a mail's links lead.
