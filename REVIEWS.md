# Reviews

Since these reviews, bugs 1 and 3 of the first have been fixed, and so have bugs 1, 2 and 4 of the
second. The others are still open.

## 2027-01-07, after the ticket for round figures

Tried: about 120 hand-written cases, aimed at starts, turns, names, totals, slips and bad values of
`--round`. Also 4,000 made-up towns with forked streets, through `revise` and `slip` at six
roundings, 20,000 damaged copies of the example walk, and a few long walks on a map of 3,600
corners. Nothing crashed or was slow. In the made-up towns, no story was lost, each revised walk
added up, and rounding changed only figures in whatever was printed. I found no bug in `--round`.

Unless a case gives its own, the map is examples/old-town.map, and the walk is:

    Total distance: 620 m. Start at Market Cross.

    1. Head east along High Street for 180 m.
    2. Turn left into Mill Lane and follow it for 180 m.
    3. Turn right into Dyers Row and walk 260 m to the Town Quay.

### Bugs, worst first

**1. A title or a story overrides "Start at", and the walk is printed along a closed street.**

    Meet the Merchants of the Corn Exchange

    Start at Market Cross.
    1. Head east along High Street to Mill Lane.
    2. Turn left into Mill Lane and follow it for 180 m.
    3. Turn right into Dyers Row and walk 260 m to the Town Quay.

- Closures: `High Street between Market Cross and the Corn Exchange`.
- Right: a detour from Market Cross, since README.md says that "Start at" gives the start. It's given
  if "Meet the merchants of the Corn Exchange" comes after "Start at Market Cross".
- Got: exit 0 and "No closure is on the route", with no warning. Step 1 still leads along the closed
  block, now with "(91 m)" for a leg of 182 m, and the total is 531 m. `slip` prints nothing. That
  breaks rules 1 and 2 of NOTES.md.
- "Begin your day with coffee at the Corn Exchange. Start at Market Cross." does the same. With the
  title "Meet the millers of the Old Mill", the usual walk is refused, as having no way "from the
  Old Mill".

**2. "Go straight on and follow" is traced as a left turn, so a closure is overlooked.** The map:

    corner a 0 0
    corner b 100 0
    corner c 210 0
    corner d 100 100
    corner e 160 -60
    street High Street: a b
    street Church Street: d b c
    street Back Lane: b e c
    place Market Cross: a

The walk:

    Start at Market Cross.
    1. Head east along High Street for 100 m.
    2. Go straight on and follow Church Street for 100 m.

- Closures: `Church Street between b and c`.
- Right: the walk goes straight on to c, and gets a detour by Back Lane. It does if step 2 says "Go
  straight on along Church Street for 100 m". NOTES.md says that the first wording gives a turn too.
- Got: `trace` ends at d, a right angle to the left. `revise` exits with 0, says "No closure is on
  the route", and sends the visitor straight on into the closed block, with no warning. That breaks
  rules 2 and 3.

**3. "At the second junction" is left to lead the visitor past the turn.**

    Start at Market Cross.
    1. Head east along High Street for 300 m.
    2. At the second junction, turn left and walk 190 m.
    3. Turn right into Dyers Row and walk 130 m to the Town Quay.

- Closures: `High Street between the Corn Exchange and Mill Lane`.
- Right: `slip` skips steps 1 to 2, as it does if step 2 says "Take the second left". README.md says
  so of "Take the second left" or the like, and so do TICKET.md and rule 16.
- Got: it skips only step 1, brings the visitor to the very corner of Fish Street, and says "Then go
  on from step 2". From there the next left is Wall Walk. There's no warning. "Turn left at the
  second junction" does the same.
- `revise` keeps such a count too. With "Turn left into the second street and walk 190 m" as step 2,
  it prints those words straight after "Turn left into High Street and follow it for 120 m to Fish
  Street", where Fish Street is the first street. There's no warning.

**4. An apostrophe makes a name another name.** README.md says "Names match whatever their case and
punctuation".
- A walk or a closure with "Dyer's Row" should match the map's "Dyers Row". Each is refused with exit
  2, the walk as "Dyer isn't a street on the map".
- A story about "St Annes Church", on a closed Fish Street, is flagged "[No longer on the route.]",
  and not "[Missed: St Anne's Church.]".
- It can also be silent. Give the street in two lines, `street Dyers Row: west-end mill-foot` and
  `street Dyer's Row: mill-foot fish-foot quay`, and close `Dyers Row` and `Wall Walk`. A walk to the
  Town Quay by High Street and Wall Walk should be refused, as its finish is cut off. It's printed,
  with "Turn right into Dyer's Row and follow it for 126 m".

**5. A story about stairs is reworded.** End step 3 with "Locals take the steps 3 at a time", and
close `Mill Lane`. The story should stay as it is (rule 6). It becomes "Locals take the steps 4 at a
time", and the report doesn't mention the change. "Two steps 3 inches high" is renumbered too.

### For the owner to decide

Each of these was seen. README.md or NOTES.md allows it, or doesn't rule it out, but it could hurt.
- **An unread last direction hides a closure.** End step 3 with "walk 140 m to Fish Street", add
  "4. Make your way to the Town Quay", and close `Dyers Row between Fish Street and the Town Quay`.
  The answer is "No closure is on the route", and there's no slip. The only warning is that the total
  is far from the traced length, so a walk with no total gets none. "Wander along it for 120 m" and
  "Wander along Dyers Row" are printed too, with a warning. Should a last step that goes "to" another
  place be refused?
- **Another walk's length is overwritten,** even with nothing closed. A closing advertisement, "The
  River Trail" and then "Distance: 8 km", becomes "Distance: 0.62 km". So does a sight's "Length:
  45 m" become the total. The report quotes the line, but as "Check for a missing leg", and doesn't
  say that it was changed. Should a labeled figure that's far off stay, if another one fits?
- **A second figure goes stale with no warning.** With `Mill Lane` closed, a step 1 of "210 m (230
  yards)" becomes "182 m (230 yards)". With `Fish Street` closed too, "Distance: 620 m one way,
  1,240 m return" becomes "812 m one way, 1,240 m return".
- **Added metres can seem to belong to the leg before.** "Turn left into Mill Lane after 180 m", with
  no length of its own, can become "after 180 m (200 m)". The 180 m is High Street's, and the 200 m
  is Mill Lane's, at `--round 50`.
- **The long side of a ring stays open.** If a ring's sides are 100 m and 300 m, "between" their ends
  closes the short one without saying so. A walk by the long side gets "No closure is on the route".
- **A file of closures whose lines end with CR alone** is ignored if it opens with a comment. The
  answer is "No closure is on the route".
- **Some open routes are refused** as "could be read as another route". That was 5 of the 4,000
  made-up walks with no rounding, and one more at `--round 20` and at 50. `slip` is refused with them.
- **Revising a revised walk keeps its old notices,** so it can say "Missed: the Old Mill" and "Mill
  Lane is closed" while it leads down Mill Lane. README.md says to revise the original, but nothing
  warns an author who doesn't.

## 2027-01-07, a second review of the same code

The code hasn't changed, so the five bugs above are still open. These six are new.

Tried: about 100 hand-written cases, aimed at turns that name no street, orders with no distance,
second figures, forked streets, Markdown and there-and-back walks. Also 8,000 made-up walks on small
grids, which cross and retrace themselves, with up to five closed blocks. A separate walker followed
each revised walk and each slip, and found no fault in their routes, stories or notices. Maps of up
to 90,000 corners took under two seconds. Files that were cut short at every character, doubled,
swapped, linked, piped or in UTF-16 caused no crash, and nor did a full disk.

The map and the usual walk are as above. Every walk here begins "Start at Market Cross."

### Bugs, worst first

**1. "Pass Mill Lane and take the next left" is traced down Mill Lane, so a closure is overlooked.**

    1. Head east along High Street.
    2. Pass Mill Lane and take the next left. Follow it to Dyers Row.
    3. Turn right into Dyers Row and walk to the Town Quay.

- Closures: `Fish Street`.
- Right: a detour, or a refusal. The next left after Mill Lane is Fish Street, which is what's traced
  if step 2 says "Take the second left".
- Got: exit 0 and "No closure is on the route", with no warning, even with a labeled total of 620 m.
  The steps still lead along Fish Street, now with Mill Lane's lengths, such as "(182 m)" for a leg
  of 302 m. `slip` prints nothing. That breaks rule 2 of NOTES.md.
- "Take the first left after Mill Lane", "Go past Mill Lane and take the next left" and "Cross Mill
  Lane, then take the next left" do the same.
- So does the end of a street. With `Wall Walk` closed, a last step 2 of "At the end of High Street,
  turn left and walk to Dyers Row" is traced down Mill Lane, 240 m before the end, and is printed
  with no warning. "Head east along High Street to the end" becomes "to the end (182 m)".

**2. "Go straight on" is left where the detour turns, and points into the closed block.**

    1. Head east along High Street for 180 m.
    2. Go straight on at the crossroads.
    3. Follow High Street for 240 m to Wall Walk.
    4. Turn left into Wall Walk and walk 210 m to the Town Quay.

- Closures: `High Street between Mill Lane and Fish Street`.
- Right: step 2 is dropped or quoted, and a slip skips it, since the way straight on is closed.
- Got: `revise` keeps step 2 with no flag, and then gives the detour's "Turn left into Mill Lane" at
  that same crossroads. `slip` skips only step 3. Neither warns. That breaks rules 2, 3 and 16.
- It's kept too as "At Mill Lane, go straight on", and at the end of step 1, as "for 180 m to Mill
  Lane and go straight on".
- It happens where a detour rejoins, too. In the usual walk, close `Mill Lane`, and make step 3 "At
  the crossroads, go straight on. Follow Bridge Street for 140 m to Castle Hill." That becomes "At
  the crossroads, go straight on. Turn right and follow Bridge Street…", with no warning.

**3. "To Fish Street and follow it" is traced along High Street, so a closure is overlooked.**

    1. Head east along High Street to Fish Street and follow it for 100 m.

- Closures: `Fish Street`.
- Right: the walk goes up Fish Street to St Anne's Church, 91 m away, so its finish is cut off and
  it's refused. Refusing the words as unclear would do too.
- Got: `trace` carries on along High Street to Wall Walk. `revise` exits with 0, prints the step, and
  says "No closure is on the route", with no warning. `slip` prints nothing. That breaks rule 2.
- "…as far as Fish Street. Follow this street for 100 m" does the same.

**4. A second figure is taken for the leg's length, in place of "walk 260 m".** Make step 3 of the
usual walk "Turn right into Dyers Row and walk 260 m, uphill for 130 m."
- Closures: `Dyers Row between Fish Street and the Town Quay`.
- Right: the leg is 260 m, and gets a detour. README.md says that a description, such as "cobbled for
  50 m", says where a leg ends "only if the rest of its direction doesn't".
- Got: the leg ends at Fish Street. The step is printed as it was, along the closed block, with "No
  closure is on the route" and no warning. The total is 490 m for legs of 180, 180 and 260 m. That
  breaks rules 2 and 4. "Walk 260 m (130 m of it cobbled)" does the same.
- It happens with nothing closed, too. "Walk 250 m (275 yards) to the Town Quay" gets "(262 m)" added,
  or "(300 m)" at `--round 100`, and a right total of 610 m becomes 622 m or 660 m. It should stay as
  typed, and it does with "walk for 250 m".

**5. A detour gives no turn where a street ends in a T of its own.** The map:

    corner a 0 0
    corner b 100 0
    corner t 0 200
    corner l -100 200
    corner r 100 200
    street High Street: a b
    street Park Road: a t
    street Park Road: r t l
    street Mill Lane: r b
    place Market Cross: a

The walk is "1. Head east along High Street for 100 m."
- Closures: `High Street` and `Park Road between t and l`.
- Right: "Head north along Park Road for 200 m", and then "Turn right along Park Road". That's what's
  printed if the map's line says `l t r`, which is the same street.
- Got: "Head north along Park Road for 300 m to Mill Lane", from both `revise` and `slip`. After 200 m
  the visitor has to choose left or right with no word on which, and the left is closed (rule 1).
- The author's own "Head north along Park Road for 300 m" ends at r or at l, by the order of that
  line, with no warning. README.md says that directions which could go either of two ways are refused.

**6. Links and file names are renumbered.** End step 3 of the usual walk with
`![The quay](photos/step3.jpg) Listen at https://example.org/audio/step3.mp3.`, and close `Mill Lane`.
- Right: both stay as they are (rule 6), since the files haven't been renamed.
- Got: `photos/step4.jpg` and `audio/step4.mp3`, so the leaflet has another step's picture and
  recording, or none. The report doesn't mention the change. `step_3` is changed too.

### For the owner to decide

Each of these was seen. README.md or NOTES.md allows it, or doesn't rule it out, but it could hurt.
- **Other words that tell which turning is meant are ignored.** Each of these is traced down Mill Lane
  after "Head east along High Street", and with `Fish Street` closed gets "No closure is on the route"
  and no warning: "Turn left at Fish St and walk 190 m", "Turn left towards St Anne's Church and walk
  to Dyers Row", and "Turn left and walk 190 m, passing St Anne's Church". So is a plain "Turn left"
  after "for three hundred metres", which becomes "for three hundred metres (182 m)". Should the
  report name the street that it chose for each turn that names none?
- **A sight's name can swallow a street's.** As a last step 2, "Follow old Mill Lane for 110 m" is
  traced along High Street, so closing `Mill Lane` gives no detour and no warning.
- **The way home isn't counted.** A last step of "Retrace your steps to the start" is taken for a
  story, with no warning, so the total that's added is half of the walk's length.
- **Advice after the walk can become part of it.** A closing paragraph, "Getting home: follow Wall
  Walk to High Street for the bus", moves the finish. With `Wall Walk` closed, it becomes three more
  numbered steps, and the total is 1,054 m.
- **A total in step 1 goes stale.** "1. Total distance: 620 m. Start at Market Cross." stays as it is,
  and the walk also ends with "Total distance: 812 m". The report doesn't point to the old one.
- **"See step three" and "stop 3" aren't renumbered,** and the report doesn't point to them.
- **Steps that are Markdown headings come out garbled.** With "## Step 3: The Town Quay" above its
  direction, and `Mill Lane` closed, the heading becomes "## Step 3: Turn left into Fish Street…", and
  "The Town Quay" is left under it, a step before the quay is reached.
