# Spoor

A rangers' sighting log for a Namibian park. Rangers log what they see at each water hole, a warden releases it, and visitors browse and count the reports. A rare animal's report comes late, and names only an area, a region or the whole park, so that nobody learns where it drinks.

    ADMIN_EMAIL=you@example.com ADMIN_PASSWORD=a-long-password stet run --watch
    stet prove && stet test

Open http://127.0.0.1:8081, choose **Staff sign-in**, and you're the warden. Under **Park**, draw your map or load the sample one. Under **People**, invite rangers: `stet run` prints the mail with their link. Wardens can demote or disable each other. Visitors need no account. Stet needs Node 22.15 or later for this and for the tests.

[NOTES.md](NOTES.md) has the rules, and the open questions about them. In the code, start with share/blur.stet, which widens a location, and src/rules.stet, which every change has to pass. src/access.stet says who reads a sighting, and src/visitors.stet what a visitor is sent. The page is in site/.

## What's proved
- **Every report covers at least its species' minimum number of open water holes,** after any mutation, including one that raises a minimum or closes a water hole.
- **No mutation narrows a report's location or removes a report,** or changes a released sighting.
- **Only a warden** releases a sighting, or changes a report, a species or the map.
- **A visitor's search is given just the reports that aren't withdrawn and whose delay has passed,** and its answer is the same whatever is in the rangers' log. The searching and counting themselves are only tested.
- **A delay counts as passed only once all of it has,** however late in the day the animal was seen, and no more than a day after that.
- **Blurring can't be undone by elimination.** For a given map and minimum, at least that many open water holes blur to the same place. Where every area is large enough, it goes no wider than the area. That a release is at least that wide is only tested.
- **The one function that opens a saved sighting** does so just for its ranger or a warden. The compiler checks that nothing else but the store's rules can look inside. Where its contents go from there is only tested.

## Checked on every change, and tested
A report is true to its sighting. A water hole that a report covers stays on the map, and none is listed twice. Only its ranger or a warden changes a sighting.

## Only tested
Everything on the page, and the check that a story names no place. Scenes also try lost replies, races, stale screens and restarts. src/secrecy.tests compares every reply to a visitor and to another ranger, with and without a secret.

## What it can't protect against
- A story can give a place away without naming it, and a common animal's exact report can hint at where that day's patrol went. The warden can widen or hold back either.
- Widening or withdrawing a report doesn't take it from those who have read it. Someone who follows the map and the minimums as they change, or knows a species' habits, may still rule out some water holes.
- A browser keeps what's typed in a form until it's saved, and that includes a sighting.

## Ready-made parts
The page uses Stet's look, data table, pagination, dialogs, toasts, avatars and icons. It leaves out `combobox`, since a grouped `<select>` gives a ranger their phone's own picker, and `tree_view`, since the map has three fixed levels that read better side by side. The map is a diagram that reflows, so it needs no `zoomable`.

## Putting it online
Stet's pages are experimental.

For a hosting service, run `stet release --verify --target x86_64-linux-gnu` and then `stet deploy docker`, which adds a Dockerfile and out/backup. Ship everything in out/, and give it these settings. `stet doc DEPLOY BACKUPS` has the rest.
- HOST=0.0.0.0 serves other machines, and PORT is 8080 by default. HOSTS lists the names that people call it by, separated by commas, such as notes.example.com or a router's nas.lan or nas.fritz.box. The server refuses any other, apart from an address or a local name such as localhost.
- STET_BEHIND_PROXY=https says that a proxy in front of it handles TLS. With no proxy, as on a local network, set it to `none`. Passwords and cookies then travel unencrypted.
- DATA is the folder that it saves in, which has to be on a disk that lasts. After the first start, set DATA_THERE=1, so that it won't start empty if that disk is missing. Back it up with `out/backup --from FOLDER --to NEW_FOLDER`, and never with cp. That folder and its backups hold every exact location.
- ADMIN_EMAIL and ADMIN_PASSWORD add a warden. Use an address that's yours, since its mail can reset the password. If no warden can sign in, a new address adds another.
- SMTP is the mail relay's HOST:PORT, and SMTP_LOGIN is user:password@HOST if it needs a login. MAIL_FROM is the sender's address, and SITE_URL is where a mail's links lead.
