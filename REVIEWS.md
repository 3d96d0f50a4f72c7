# Reviews

## 2027-01-09, at a65db33
I tried scenes, the built server, and Chromium with the server stopped. Apart from what's below,
these held up: a closing while a warden releases or rewords, a move with no signal, strangers' calls,
two wardens demoting each other at once, a killed server, dates from the year 0 to 9999, odd
spellings in stories, and odd page numbers. With 100,000 reports, a search, the log, a closing and a
move each took under 0.3 s.

The cases use the park and the species of the ticket about moves, and start on 1 March. Halali has
Goas, Nuamses, Rietfontein and Salvadora, and a rhino hides among 3 water holes.

### Bugs, worst first
**1. Deleting a water hole lets a waiting rhino be published with too little of its own day's water.**
- Input: close Goas on 1 March. On 3 March, log a rhino at Salvadora for 2 March, and then delete
  Nuamses as listed by mistake. On 5 March, reopen Goas, and release the rhino as offered.
- Right answer: East or wider, or else a refusal of the deletion. NOTES.md says that a sighting is
  "hidden among the water of its own day". Only two of Halali's had water on 2 March, and a deletion
  shows everyone that nothing was seen at Nuamses.
- It did: offered East after the deletion, went back to Halali once Goas reopened, and published
  Halali. The same sighting, logged on 5 March, is offered as East. If Rietfontein is deleted too and
  a new water hole is listed, it's still offered as Halali, with no warning, though that can then
  only mean Salvadora.

**2. A half-typed sighting is lost.**
- Input: in **Log a sighting**, choose Black rhino and a water hole, and type field notes. Then do
  any of these:
  - (a) Close the browser, and open the form 25 hours later.
  - (b) Choose **Log** in the header, and then **Log a sighting**.
  - (c) Reload, if it's the second sighting, after **Log and add another**.
- Right answer: the form as it was left. NOTES.md says "A half-typed sighting stays on the phone,
  with its water hole, until it's logged or its ranger signs out."
- It did: showed a blank form each time, in scenes and in Chromium. In (a) it said nothing at all.
  In (b) and (c) a notice quoted what was typed, but the species and the water hole were gone, and
  in (c) so were the day and the time that had been kept from the first sighting.

**3. A half-typed sighting comes back with a different day and time.**
- Input: open **Log a sighting** at 11:00 on 1 March, and leave the day and time as they are, since
  they're right. Choose a rhino at Salvadora, type a note, and close the browser. Open the form at
  07:00 on 2 March, and choose **Log it**.
- Right answer: 1 March at 11:00, as the form had it. The ranger is told "What you had typed here has
  been put back", and the day is what visitors read and what the location is fixed for.
- It did: put back the rhino, the water hole and the note under 2 March at 07:00, with no word of
  that, and logged it so. A reload changes them too, with no notice. Seen in scenes and in Chromium.

### For the owner to decide
These are new:
- **A form that's left open keeps the day on which it was opened.** After 6 days in a hidden tab, a
  rhino that was logged without touching the day was dated 6 days early. With a delay of 5 days it
  was public at once, and the warden got no warning, which starts after 7 days.
- **A warden who has begun to reword a story isn't shown the ranger's correction of it.** The ranger
  changed "A cow and her calf." to "Two bulls." The first **Release** was refused as changed, but
  the new story was nowhere on the screen. The second published the cow and calf.
- **Typing a water hole's name in the search box misses the blurred reports around it.** "Salvadora"
  found nothing, with a rhino published as Halali. NOTES.md says that a search for a place finds
  those, which is so only of the **Place** list and the map.

README.md or NOTES.md names these gaps, and I saw each one:
- **A move can give away the exact water hole.** With the rhino's minimum at 1, close Salvadora, log
  a rhino there for February, move it to Namutoni, and raise the minimum to 3. It's offered as East,
  while one at any open water hole in the East is offered as its area. README.md says that this
  shows "a closed one", but where just one is closed, it names it.
- **Raising a minimum after the rains can too.** A rhino that was logged with a minimum of 1 at
  Dolomite's only water was offered as Dolomite, once the other two reopened and the minimum was 3.
- **So can listing water holes during the first patrol.** Two that were listed two days after an
  unsent rhino counted as its cover, so it was offered as an area that had just one on its day.
- **Water holes that came after a release count as cover.** A report of Dolomite, among 3, stayed so
  when the minimum rose to 6, since two had been listed there and one moved in.
- **Renaming a water hole can make a public story name it.** "At Sueda." stayed public after
  Salvadora was renamed Sueda.
- **"Rhinoceros" gets into an elephant's story,** and so does "a cheetah" if the species is listed
  as "Cheetah (female)". "At Charl Marais" passes for the water hole "Charl Marais (dam)".
- **One move between regions can end all moves.** It widens a waiting rhino to the whole park, and
  once that's released, no water hole can ever move again. The warden's question doesn't say so.
