# Reviews

## 2027-01-07, after the ticket for round figures

Tried: about 120 hand-written cases, aimed at starts, turns, names, totals, slips and bad values of
`--round`. Also 4,000 made-up towns with forked streets, through `revise` and `slip` at six
roundings, 20,000 damaged copies of the example walk, and a few long walks on a map of 3,600
corners. Nothing crashed or was slow. In the made-up towns, no story was lost, each revised walk
added up, and rounding changed only figures in whatever was printed. I found no bug in `--round`.

Unless a case gives its own, the map is examples/old-town.map, and the walk is:

    Total distance: 620 m. Start at Market Cross.

    1. Head east along High Street for 180 m.
    2. Turn left into Mill Lane and follow it for 180 m.
    3. Turn right into Dyers Row and walk 260 m to the Town Quay.

### Bugs, worst first

**1. A title or a story overrides "Start at", and the walk is printed along a closed street.**

    Meet the Merchants of the Corn Exchange

    Start at Market Cross.
    1. Head east along High Street to Mill Lane.
    2. Turn left into Mill Lane and follow it for 180 m.
    3. Turn right into Dyers Row and walk 260 m to the Town Quay.

- Closures: `High Street between Market Cross and the Corn Exchange`.
- Right: a detour from Market Cross, since README.md says that "Start at" gives the start. It's given
  if "Meet the merchants of the Corn Exchange" comes after "Start at Market Cross".
- Got: exit 0 and "No closure is on the route", with no warning. Step 1 still leads along the closed
  block, now with "(91 m)" for a leg of 182 m, and the total is 531 m. `slip` prints nothing. That
  breaks rules 1 and 2 of NOTES.md.
- "Begin your day with coffee at the Corn Exchange. Start at Market Cross." does the same. With the
  title "Meet the millers of the Old Mill", the usual walk is refused, as having no way "from the
  Old Mill".

**2. "Go straight on and follow" is traced as a left turn, so a closure is overlooked.** The map:

    corner a 0 0
    corner b 100 0
    corner c 210 0
    corner d 100 100
    corner e 160 -60
    street High Street: a b
    street Church Street: d b c
    street Back Lane: b e c
    place Market Cross: a

The walk:

    Start at Market Cross.
    1. Head east along High Street for 100 m.
    2. Go straight on and follow Church Street for 100 m.

- Closures: `Church Street between b and c`.
- Right: the walk goes straight on to c, and gets a detour by Back Lane. It does if step 2 says "Go
  straight on along Church Street for 100 m". NOTES.md says that the first wording gives a turn too.
- Got: `trace` ends at d, a right angle to the left. `revise` exits with 0, says "No closure is on
  the route", and sends the visitor straight on into the closed block, with no warning. That breaks
  rules 2 and 3.

**3. "At the second junction" is left to lead the visitor past the turn.**

    Start at Market Cross.
    1. Head east along High Street for 300 m.
    2. At the second junction, turn left and walk 190 m.
    3. Turn right into Dyers Row and walk 130 m to the Town Quay.

- Closures: `High Street between the Corn Exchange and Mill Lane`.
- Right: `slip` skips steps 1 to 2, as it does if step 2 says "Take the second left". README.md says
  so of "Take the second left" or the like, and so do TICKET.md and rule 16.
- Got: it skips only step 1, brings the visitor to the very corner of Fish Street, and says "Then go
  on from step 2". From there the next left is Wall Walk. There's no warning. "Turn left at the
  second junction" does the same.
- `revise` keeps such a count too. With "Turn left into the second street and walk 190 m" as step 2,
  it prints those words straight after "Turn left into High Street and follow it for 120 m to Fish
  Street", where Fish Street is the first street. There's no warning.

**4. An apostrophe makes a name another name.** README.md says "Names match whatever their case and
punctuation".
- A walk or a closure with "Dyer's Row" should match the map's "Dyers Row". Each is refused with exit
  2, the walk as "Dyer isn't a street on the map".
- A story about "St Annes Church", on a closed Fish Street, is flagged "[No longer on the route.]",
  and not "[Missed: St Anne's Church.]".
- It can also be silent. Give the street in two lines, `street Dyers Row: west-end mill-foot` and
  `street Dyer's Row: mill-foot fish-foot quay`, and close `Dyers Row` and `Wall Walk`. A walk to the
  Town Quay by High Street and Wall Walk should be refused, as its finish is cut off. It's printed,
  with "Turn right into Dyer's Row and follow it for 126 m".

**5. A story about stairs is reworded.** End step 3 with "Locals take the steps 3 at a time", and
close `Mill Lane`. The story should stay as it is (rule 6). It becomes "Locals take the steps 4 at a
time", and the report doesn't mention the change. "Two steps 3 inches high" is renumbered too.

### For the owner to decide

Each of these was seen. README.md or NOTES.md allows it, or doesn't rule it out, but it could hurt.
- **An unread last direction hides a closure.** End step 3 with "walk 140 m to Fish Street", add
  "4. Make your way to the Town Quay", and close `Dyers Row between Fish Street and the Town Quay`.
  The answer is "No closure is on the route", and there's no slip. The only warning is that the total
  is far from the traced length, so a walk with no total gets none. "Wander along it for 120 m" and
  "Wander along Dyers Row" are printed too, with a warning. Should a last step that goes "to" another
  place be refused?
- **Another walk's length is overwritten,** even with nothing closed. A closing advertisement, "The
  River Trail" and then "Distance: 8 km", becomes "Distance: 0.62 km". So does a sight's "Length:
  45 m" become the total. The report quotes the line, but as "Check for a missing leg", and doesn't
  say that it was changed. Should a labeled figure that's far off stay, if another one fits?
- **A second figure goes stale with no warning.** With `Mill Lane` closed, a step 1 of "210 m (230
  yards)" becomes "182 m (230 yards)". With `Fish Street` closed too, "Distance: 620 m one way,
  1,240 m return" becomes "812 m one way, 1,240 m return".
- **Added metres can seem to belong to the leg before.** "Turn left into Mill Lane after 180 m", with
  no length of its own, can become "after 180 m (200 m)". The 180 m is High Street's, and the 200 m
  is Mill Lane's, at `--round 50`.
- **The long side of a ring stays open.** If a ring's sides are 100 m and 300 m, "between" their ends
  closes the short one without saying so. A walk by the long side gets "No closure is on the route".
- **A file of closures whose lines end with CR alone** is ignored if it opens with a comment. The
  answer is "No closure is on the route".
- **Some open routes are refused** as "could be read as another route". That was 5 of the 4,000
  made-up walks with no rounding, and one more at `--round 20` and at 50. `slip` is refused with them.
- **Revising a revised walk keeps its old notices,** so it can say "Missed: the Old Mill" and "Mill
  Lane is closed" while it leads down Mill Lane. README.md says to revise the original, but nothing
  warns an author who doesn't.
