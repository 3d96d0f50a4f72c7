# Reviews

## 2027-01-09, at a65db33
I tried scenes, the built server, and Chromium with the server stopped. Apart from what's below,
these held up: a closing while a warden releases or rewords, a move with no signal, strangers' calls,
two wardens demoting each other at once, a killed server, dates from the year 0 to 9999, odd
spellings in stories, and odd page numbers. With 100,000 reports, a search, the log, a closing and a
move each took under 0.3 s.

The cases use the park and the species of the ticket about moves, and start on 1 March. Halali has
Goas, Nuamses, Rietfontein and Salvadora, and a rhino hides among 3 water holes.

### Bugs, worst first
**1. Deleting a water hole lets a waiting rhino be published with too little of its own day's water.**
- Input: close Goas on 1 March. On 3 March, log a rhino at Salvadora for 2 March, and then delete
  Nuamses as listed by mistake. On 5 March, reopen Goas, and release the rhino as offered.
- Right answer: East or wider, or else a refusal of the deletion. NOTES.md says that a sighting is
  "hidden among the water of its own day". Only two of Halali's had water on 2 March, and a deletion
  shows everyone that nothing was seen at Nuamses.
- It did: offered East after the deletion, went back to Halali once Goas reopened, and published
  Halali. The same sighting, logged on 5 March, is offered as East. If Rietfontein is deleted too and
  a new water hole is listed, it's still offered as Halali, with no warning, though that can then
  only mean Salvadora.

**2. A half-typed sighting is lost.**
- Input: in **Log a sighting**, choose Black rhino and a water hole, and type field notes. Then do
  any of these:
  - (a) Close the browser, and open the form 25 hours later.
  - (b) Choose **Log** in the header, and then **Log a sighting**.
  - (c) Reload, if it's the second sighting, after **Log and add another**.
- Right answer: the form as it was left. NOTES.md says "A half-typed sighting stays on the phone,
  with its water hole, until it's logged or its ranger signs out."
- It did: showed a blank form each time, in scenes and in Chromium. In (a) it said nothing at all.
  In (b) and (c) a notice quoted what was typed, but the species and the water hole were gone, and
  in (c) so were the day and the time that had been kept from the first sighting.

**3. A half-typed sighting comes back with a different day and time.**
- Input: open **Log a sighting** at 11:00 on 1 March, and leave the day and time as they are, since
  they're right. Choose a rhino at Salvadora, type a note, and close the browser. Open the form at
  07:00 on 2 March, and choose **Log it**.
- Right answer: 1 March at 11:00, as the form had it. The ranger is told "What you had typed here has
  been put back", and the day is what visitors read and what the location is fixed for.
- It did: put back the rhino, the water hole and the note under 2 March at 07:00, with no word of
  that, and logged it so. A reload changes them too, with no notice. Seen in scenes and in Chromium.

### For the owner to decide
These are new:
- **A form that's left open keeps the day on which it was opened.** After 6 days in a hidden tab, a
  rhino that was logged without touching the day was dated 6 days early. With a delay of 5 days it
  was public at once, and the warden got no warning, which starts after 7 days.
- **A warden who has begun to reword a story isn't shown the ranger's correction of it.** The ranger
  changed "A cow and her calf." to "Two bulls." The first **Release** was refused as changed, but
  the new story was nowhere on the screen. The second published the cow and calf.
- **Typing a water hole's name in the search box misses the blurred reports around it.** "Salvadora"
  found nothing, with a rhino published as Halali. NOTES.md says that a search for a place finds
  those, which is so only of the **Place** list and the map.

README.md or NOTES.md names these gaps, and I saw each one:
- **A move can give away the exact water hole.** With the rhino's minimum at 1, close Salvadora, log
  a rhino there for February, move it to Namutoni, and raise the minimum to 3. It's offered as East,
  while one at any open water hole in the East is offered as its area. README.md says that this
  shows "a closed one", but where just one is closed, it names it.
- **Raising a minimum after the rains can too.** A rhino that was logged with a minimum of 1 at
  Dolomite's only water was offered as Dolomite, once the other two reopened and the minimum was 3.
- **So can listing water holes during the first patrol.** Two that were listed two days after an
  unsent rhino counted as its cover, so it was offered as an area that had just one on its day.
- **Water holes that came after a release count as cover.** A report of Dolomite, among 3, stayed so
  when the minimum rose to 6, since two had been listed there and one moved in.
- **Renaming a water hole can make a public story name it.** "At Sueda." stayed public after
  Salvadora was renamed Sueda.
- **"Rhinoceros" gets into an elephant's story,** and so does "a cheetah" if the species is listed
  as "Cheetah (female)". "At Charl Marais" passes for the water hole "Charl Marais (dam)".
- **One move between regions can end all moves.** It widens a waiting rhino to the whole park, and
  once that's released, no water hole can ever move again. The warden's question doesn't say so.

## 2027-01-09, a second look, at b42bc63
The program hasn't changed since the review above, so I looked elsewhere, mostly with the built
server and Chromium. The park and the species are the same. Apart from what's below, these held up:
- **Upgrades** from three earlier versions, each with its saved data and a tab that was left open.
- **Accounts:** inviting again, odd addresses, a disabled account's cookie and link, and restarts
  with other values of ADMIN_EMAIL.
- **The phone:** a browser that's killed just after a sighting is logged or discarded, a proxy that
  stalls or sends its own error pages, odd characters in notes, and Back and the browser's files
  after a sign-out.
- **Two people editing** one sighting, species or report, and a quick double click or tap on
  **Release**.
- **The server:** a stranger who follows live changes while rhinos are logged, a map of 458 water
  holes, a second server on the same data, and a data file that's cut short.

I couldn't try `stet deploy docker` or a backup, since this copy of Stet lacks the tool for that. I
found no new way to narrow one report, or to lose a sighting that had been logged.

### Bugs, worst first
**1. A ranger is told that a sighting wasn't saved, though it was.**
- Input: log a rhino on a weak signal, so that the page reaches the server but the sighting's own
  request is lost. Close the browser 4 seconds later, or 50. Open the log with a good signal.
- Right answer: no warning. The form said "Logged", and NOTES.md says that such a sighting reaches
  the log exactly once.
- It did: sent the rhino, and also said "Your last change wasn't saved before you left." That was
  still there 15 seconds later, with the rhino in the log. A ranger who believes it logs the rhino
  again, and NOTES.md counts that as two. Seen in Chromium, behind a proxy that dropped the request.
  A scene showed the same after an unsent sighting met an ended session, and its ranger signed in.

**2. A visitor's open page counts new reports on the old map.**
- Input: open the first screen as a visitor, and leave it showing. Do one of these elsewhere, and
  then, on the visitor's page, choose **Last 7 days** or type a search:
  - (a) Move Salvadora to Dolomite, and release an elephant there.
  - (b) List Okawao in Halali, add the species Giraffe, and release a giraffe at Okawao.
- Right answer: in (a), one report under Dolomite and West, "and not under Halali or East", as case
  2 of the ticket about moves has it. In (b), a giraffe at Okawao, counted in Halali and East.
- It did: in (a), counted the elephant under Halali and East, and choosing "Halali: 1" then said "No
  public reports match." In (b), showed "Unlisted species" at "The whole park water hole", and
  counted it nowhere on the map. Waiting didn't mend it, and a reload did. Seen in Chromium, and the
  water hole's name in a scene too.

### For the owner to decide
These are new:
- **A session that runs out on patrol stops the logging.** It ends 30 days after the sign-in, even
  with daily use. On day 29 the form gave no warning. On day 30, 10 seconds of signal were enough:
  the phone then couldn't log until it had a signal to sign in with. What was unsent was kept.
  README.md's steps for getting a phone ready don't mention the 30 days.
- **So does one tap on "Sign out" with no signal.** If nothing is unsent it doesn't ask, even with a
  half-typed sighting on the screen.
- **A disabled warden's invitations still work.** Selma invited another address as a warden, and was
  disabled. The link then made a new warden, who can read every exact location.
- **A second tap on "Release" can release the next sighting unread,** since its button takes the
  first one's place. Taps 0.52 s apart released an elephant and then a rhino, on a phone's screen.
- **A search matches parts of words, and misses plurals.** In the sample park, "rhino" finds 13
  reports, and "rhinos" and "rhino," find none. "Lion" counted an elephant whose story had "a zebra
  stallion".
- **A link to a deleted water hole shows the whole park's reports,** with a blank **Place** and no
  word of why.
- **The wardens' log can fail before the visitors' search does.** With notes of 2,000 characters, it
  worked at 80,000 released sightings and got a 507 at 90,000. README.md names only the search's
  limit of 150,000.

README.md names these gaps, which the review above doesn't list, and I saw each one:
- **Two reports of one rhino can name its water hole.** With Goas closed, one at Salvadora was
  published as Halali. Goas then reopened, Okawao was listed, and Nuamses and Rietfontein closed.
  The next was published as Halali too, and only Salvadora was open on both days.
- **The list of animals can say where a rhino drinks.** A giraffe's description of "Shares Salvadora
  with the black rhinos at dusk." was published at once. So was a protected species that was named
  "Black rhino (Salvadora bull)", and README.md doesn't say that names aren't checked.
- **A browser that's killed just after "Log it" offers the logged sighting again,** with "What you
  had typed here has been put back." That happened at 0.05 s, and not at 0.3 s.
