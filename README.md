# detour

This command is for the author of a printed walk, whose numbered steps mix directions with stories
about the sights. When a street closes, it rewrites the walk to go round the closure. It works out
left and right where the detour leaves and rejoins, and updates the distances, the total and the step
numbers. It keeps your stories, and flags the sights that are now missed.

## Revising a walk

You give it three text files: [your walk](examples/walk.txt), [a street map](examples/old-town.map)
and [a list of closures](examples/closures.txt). To try it on these examples, in which Mill Lane is
closed, run this in the project's folder:

    stet build
    tmp/main revise examples/walk.txt examples/old-town.map examples/closures.txt

It prints the [whole revised walk](examples/revised.txt). Step 2 used to turn left into Mill Lane,
and these steps now take its place:

    2. [Detour: the way along Mill Lane is closed. Missed: the Old Mill.]
       Go straight on along High Street and follow it for 120 m to Fish Street.
       [Missed: the Old Mill.] The Old Mill
       ground flour until 1920. Its wheel still turns on feast days.

    3. Turn left into Fish Street and follow it for 186 m to Dyers Row.

It also prints a report to standard error, which lists the steps to read over before you print them:

    Closed: Mill Lane. A detour of 306 m replaces 316 m.
    Missed: the Old Mill.
    Check step 4: its words were written for a stretch that's now only partly walked.
    Total: 1,144 m.

The command never writes a file. Keep your original walk, and revise that each time.

The program can misread English, so check a new walk with `trace`. It lists the legs that it found,
each of which is one stretch of one street:

    tmp/main trace examples/walk.txt examples/old-town.map

If the leaflets are already printed, `slip` makes a note to hand out with them. Both `slip` and
`revise` can round their figures, with an option such as `--round 10`.

    tmp/main slip examples/walk.txt examples/old-town.map examples/closures.txt

## What's proved, and what's only tested

The program reads your files, plans a route, and puts the plan into words. The proofs are about the
plan. Reading is only tested, so if your start, a turn or a name is misread, a visitor can still be
sent along a closed street. No proof rules out a crash.

These things are **proved** of the plan:
- The route goes from the walk's start to its finish with no jumps, and uses no closed block. A block
  is the stretch of street between two neighboring corners. A closure that's just a street's name
  closes all of that street's blocks.
- A route is found whenever an open way leads from the start to the finish. That isn't proved for a
  circular walk, and a route that's found can still be refused by the checks below.
- The legs cover the route exactly, in order. Each leg's turn is on the side where its street really
  lies as the walker arrives.
- A block's length is the distance between its corners, to the nearest metre. A leg's distance is the
  sum of its blocks, or else it's your own figure, within a fifth or 15 m of that sum. With
  `--round`, that sum goes to the nearest multiple, unless the leg is marked to stay exact. A half
  goes up, and no leg becomes 0 m.
- The total is the sum of the legs. These rules for legs and the total also hold for a leaflet with
  its slip.
- The sights that are kept are on the route, in your order. A sight is kept if your walk comes to it,
  or leaves it, by an open block that can still be reached from the start. A sight where your walk
  turns back or ends is kept if it can be reached at all.
- A sight is listed as missed exactly when your route passes it and the new one doesn't. One that the
  new route passes only out of its turn is listed as passed at another point.

These things are **checked on every run** of `revise` or `slip`. It's proved that nothing is printed
unless the checks pass, and that the walk which `revise` prints is the text that was checked. That
each check catches what it should is only tested, except for the last.
- Your walk has no direction that isn't understood, and no lettered or indented step number. `trace`
  checks this too.
- Every closure is understood, and none could mean two ways.
- The revised walk is read and traced again. It has to give exactly the planned route, with distances
  that add up to its total, a notice of each detour and its missed sights, and no lettered or
  indented step number. With `--round`, a figure fits any length that rounds to it. The same reader
  does this, so it misses whatever it misread before. A slip's own text isn't traced again.
- For a slip, no two steps share a number.

Everything else is **only tested**, with written cases and with made-up walks that a simulated
visitor follows. The tests cover:
- how the three files are read, including which blocks "between" closes, where the walk goes, and
  which figures are its total;
- that the route stays as it was away from the closures, and that detours are short;
- that a leg keeps to one street, the choice of "bear" or "sharp", and which legs keep your figure or
  stay exact;
- that no "straight on", way back, count of turnings or street to pass is left where a detour makes
  it untrue;
- that no story is lost, reworded or reordered, and the flags on stories;
- which steps a slip skips, that it joins up with the leaflet, and all of its words;
- that rounding changes neither the route nor the steps to skip;
- the numbering and the report.

## Known limits

**These can hide a closure,** often with no warning, so that the report says "No closure is on the
route". For the wordings, `trace` shows what was read.
- On a street that forks, "Go straight on and follow Church Street" can be traced along a side arm.
  Write "Go straight on along Church Street".
- "Head east to Fish Street and follow it" carries on along the first street, and so does "Follow
  this street" there. Give the turn into Fish Street.
- A last step such as "Make your way to the Town Quay", "Wander along it for 120 m" or "Retrace your
  steps to the start" is taken for a story. Its leg is neither checked nor counted in the total.
- "At Fish St", "towards St Anne's Church", "passing St Anne's Church" and "for three hundred metres"
  don't say which turning is meant, so the first is taken. Name the street as the map does.
- "Walk 285 yards, uphill for 130 m" is taken for 130 m.
- A sight's name can swallow a street's, as the Old Mill does in "Follow old Mill Lane".
- An apostrophe makes another name. "Dyer's Row" in a walk or a closure is refused if the map has
  "Dyers Row", and a story about "St Annes Church" isn't flagged as St Anne's. If the map has both
  spellings, they're two streets, and closing one leaves the other open.
- Where a street ends in a T of its own, the order of its line in the map decides which arm your
  direction takes. A detour can leave out the turn there, even if the other arm is closed.
- If one side of a ring is more than twice as long as the other, "between" closes only the short one.
- A file of closures whose lines end with CR alone is ignored if it opens with a comment.

**These can print something wrong:**
- Closing advice, such as "Getting home: follow Wall Walk to High Street", becomes part of the walk.
  Put it in [square brackets].
- Any number after "step" can be renumbered, as in "take the steps 3 at a time" or
  `photos/step3.jpg`, and the report doesn't say so. "See step three" and "stop 3" never are.
- Any labeled length before or after the steps is overwritten with the total, even another walk's
  "Distance: 8 km", and even if nothing is closed.
- A second figure can go out of date, as in "210 m (230 yards)" or "620 m one way, 1,240 m return".
  So can a total in step 1.
- In "Turn left into Mill Lane after 180 m (200 m)", the added 200 m is Mill Lane's length, though it
  seems to belong to the leg before.
- A story such as "Go straight to the ticket desk" is taken for a bare "go straight on", so a detour
  may quote it in brackets.
- Steps that are Markdown headings, such as "## Step 3: The Town Quay", come out garbled.
- Revising a revised walk keeps its old notices, with no warning.

**These can get a good walk refused:**
- "You have walked 420 m", straight after a last direction that a detour cuts, can get the walk
  refused.
- A few other open routes are refused because they "could be read as another route".

## The exact rules

These are for when a walk isn't read as you meant. [NOTES.md](NOTES.md) has the finer points.

### The commands

`revise` and `slip` take a walk, a map and a file of closures. `trace` takes only the first two.

The exit code is 1 if a direction isn't understood, the directions don't fit the map or no open walk
can be given, 2 if a file or the command line can't be read or a slip's walk uses a step number
twice, and 3 if the output couldn't be written.

### The map

    corner market 0 0              # a label, then metres east and north
    corner exchange 90 10          # bends and sights need corners too
    corner mill-top 180 20
    street High Street: market exchange mill-top
    place Market Cross: market     # somewhere to start, stop or turn
    sight the Corn Exchange: exchange

A map can give all its corners in degrees instead, as in `corner market 51.7520N 1.2577W`. A street
that forks or has a gap takes several lines. Names match whatever their case, and whatever
punctuation comes between their words. But an apostrophe parts a word, so "Dyer's Row" isn't "Dyers
Row".

### The closures

    Mill Lane
    Dyers Row between Fish Street and the Town Quay

Each end is a street, a place, a sight or a corner's label. A closed street can still be crossed.

Ends that are neighboring corners on the street mean the block between them. Otherwise the shortest
way along the street is closed. But if it has another way between the ends, as a ring does, that's no
more than twice as long and passes no corner twice, the closure is refused with exit code 2, wherever
the walk goes. Close it in parts, by naming a corner on the side that you mean:

    The Circus between West Road and the Statue
    The Circus between the Statue and East Road

### Directions and stories

The walk is English text. A direction is an order to the reader, such as:

    Head east along High Street for 180 m.
    At the pump, take the second left into Mill Lane. Follow it as far as the Old Mill.
    Turn back along Dyers Row, then turn right into Bridge Street.
    After 140 m, bear left up Castle Hill and climb to Wexcombe Castle.

Every other sentence is a story, and so is anything in [square brackets]. Directions that don't fit
the map are refused with their line number. So are those that could go either of two ways, except
at some forks in a street (see the known limits).

A story is placed and flagged by the sights that it names. If none of the stories between two
directions names a place, the program guesses what they're about from the first direction:
- It's the direction's destination, if that's a place.
- Otherwise it's the last sight that the direction names on its leg, as in "passing the Corn
  Exchange". A sight that only says where the leg begins, as in "At the Old Mill, turn back", doesn't
  count.

The stories are then treated as if the first of them named it. If the guess is wrong, name the right
place in the story.

### The start

Before the first direction, the walk has to say "Start at Market Cross" or "Start at the corner of
High Street and Mill Lane".

The first "Start at" that has a place or a corner straight after it gives the start. An order comes
ahead of "tours start at" or "we start at". Other wordings, such as "Meet at", "The walk begins at"
or a first direction's "From", count only where there's no "Start at" of either kind. Then a title
such as "Meet the Merchants of the Corn Exchange" can still be taken for the start.

### Step numbers

Steps are numbered like `1.`, `1)` or `Step 1:`, in one sequence. Another numbered list, such as tips
or notes, stays as it is.

After the first step, a line is refused if its number has a letter, as in `3a.`, `3a)` or `Step 3a:`,
or is indented further than the first step's, and the first sentence after that number is a
direction. Every command then exits with 2, whatever is closed. Line the steps up, and number them in
one sequence. A number that only ends a sentence from the line before stays prose, and so do lists
with no directions, and anything in square brackets. A number in the middle of a line, or one like
`3.1` or `3(a)`, is prose too, and is only renumbered if it follows the word "step".

### Where a leg begins and ends

A leg is one stretch of one street. It ends at one of the map's corners, which is found from its
distance, its destination or the next street. The last leg needs one of the first two, or "to the
end". A distance may be out by a fifth, or by 15 m.

If a direction has neither a distance nor a destination, and the next only carries on along the same
street, the two are one leg, even with a step number or a story between them. The distance is counted
from the turn, so this is 180 m of Mill Lane in all, and `trace` lists it under step 2:

    2. Turn left into Mill Lane. It was once a cart track.
    3. Follow it for 180 m.

To have a distance counted from somewhere else, start a new sentence that says where, as in "At the
Old Mill, continue for 90 m" or "After 90 m, continue for 90 m". That begins a leg of its own. Or
give the first direction its own distance or destination.

If a direction opens with "At" or "From" and a place on the map, and its leg in your walk doesn't
begin there, the report names the place and gives the line, whatever is closed. It isn't refused,
since a landmark can be seen from along the road.

### Distances and the total

"Walk 260 m" means "walk for 260 m", and likewise after "go", "climb", "follow it" and the other
orders. Of several figures that follow an order or "for", or are in parentheses, the leg's length is
the first that's in whole metres, or else the first. So "walk 260 m, uphill for 130 m" is 260 m, but
"walk 285 yards, uphill for 130 m" is taken for 130 m.

"Turn left after 180 m", like "After 180 m, turn left", gives the length of the leg before the turn.
A description, such as "which leads to the Town Quay" or "cobbled for 50 m", says where a leg ends
only if the rest of its direction doesn't. "Passing the Old Mill after 90 m" and "80 m long" never
do.

Give the total in figures, before or after the steps, as in "Total distance: 1.2 km" or "This ¾ mile
walk". The report quotes each unlabeled figure that it changes. A total in words, such as "half a
mile", is printed as it is. If it's labeled as the total, then after a detour the report quotes it,
and says that it wasn't updated.

In a total or a leg, whole kilometres and then metres are one distance if only white space parts
them, as in "1 km 60 m", and so are whole miles and then yards. One that's still right stays as
written, and one that changes becomes one figure in its first unit, such as "1.054 km". "1 km, 60 m"
and "1 km and 60 m" are one distance too in a labeled total, where they end its sentence or come just
before a parenthesis, and likewise in miles and yards. Elsewhere they're two, so only the "1 km"
would be updated.

### Compass points and turning round

A compass point needn't come first. "Follow Mill Lane south", "Walk 90 m south along Mill Lane" and
"Take Mill Lane, heading south" all mean "Head south along Mill Lane". One that comes with a turn, as
in "Turn left and follow Mill Lane north", has to fit the leg too, and so does the side in "Follow
Dyers Row left". One that describes something else, as in "on the south side", is only prose.

"Back" can mean turning round, or only homeward. A direction along the street that the walker is on,
named or not, turns the walker round and begins a leg, just as "Turn back" does, if any of these is
true:
- Its order is "return", "walk back", "go back" or "head back".
- It says "back" elsewhere, and its destination lies behind, as in "Follow Mill Lane back to High
  Street".
- It follows a direction with neither distance nor destination, and its compass point is opposite to
  the way the walker entered the street, or next to that opposite.

But if its destination lies ahead on that street, or turning round doesn't fit the map, it's read like
any other direction. So, coming from Dyers Row, "Turn left into West Street. Walk back to Market
Cross." is one leg. Step numbers and stories between the two directions make no difference. With no
distance out, the walker turns at the nearest corner from which the remaining directions fit. In a
row of orders such as "Return along High Street", each is judged by its own destination, so each
can turn the walker round, but the last doesn't if its destination lies ahead.

### Which turning is meant

A turn that names no street comes beyond any street that its sentence says to pass or cross first,
as in "Pass Mill Lane and take the next left" or "Go straight on at Mill Lane, then head north", or
names as in "the first left after Mill Lane". Any count begins there.

"At the end of High Street", "at the end" and "to the end" mean where the street goes no further,
unless the leg's distance or destination, or the next street's name, settles the corner.

The walk is refused if there's no such turn. These two rules have limits:
- The street has to be passed in the turn's own sentence. In "Pass Mill Lane. Turn left", the first
  sentence is a story. Passing a sight, as in "Pass the Corn Exchange", doesn't move a turn.
- The leg before has to reach the turn. "Walk to Mill Lane. Cross Mill Lane and take the next left"
  is refused, and so is "Cross Dyers Row and turn left" for a turn into Dyers Row itself. Name the
  street that you turn into.
- Only "end" is known, and not "top", "bottom" or "until it ends". The end of another street, or of
  something like "the wall", says nothing of the walker's. A ring has no end, and a street that
  forks is followed along its straightest arm.
- After a direction that has its distance or destination, "Continue to the end" is a further leg.

"Take the second left" and "Turn left into the second street" count the turnings on that side, from
where the leg before begins. "At the second junction, turn left" and "Turn left at the second
junction" count the corners with a turning on either side, and so do "crossroads" and "corner". Any
count will do, such as "fifth" or "21st". Only the map's streets are counted, so if no turning fits
the count, the nearest to it is taken. "After two turnings" and "Follow it to the second junction"
aren't counted when the walk is traced.

If a detour changes the way to a turn, its count is taken out. Where that can't be done cleanly, or
it says "Pass Mill Lane" or "After two turnings", the whole direction is replaced.

### "Go straight on"

"Go straight on at the crossroads", with no street to follow, distance or destination, belongs to
the next leg if that goes straight on, by the map and by its words. Otherwise it belongs to the leg
before. It can be a sentence, or come at the end of a direction. Where it no longer holds, it's
corrected, dropped or quoted like that leg's other directions, and a slip skips it with that leg.

It never begins a leg or decides where one ends, so the program can't tell which crossroads you
meant. It has to be an order, such as "keep straight ahead" or "straight on at the lights". "Carry
on at the crossroads" and "the path goes straight on" are stories, and so is anything before the
first step or in a closing paragraph. But a story that opens as an order does, such as "Go straight
to the ticket desk", is taken for one.

### Directions that aren't understood

"Make your way along Dyers Row for 260 m" isn't an order that the program knows, and it can't always
tell such words from a story. So from the first direction on, outside square brackets, it refuses a
sentence in which words that no leg uses have both:
- "along", "up", "down", "into", "onto" or "follow" just before a street's name, with or without
  "the";
- a distance other than the total or, if no direction comes later, "to" just before a place on the
  map other than where the traced walk ends.

That includes the unread end of a direction, as in "..., then north along Mill Lane for 180 m". Every
command then exits with 1 and prints no walk, whatever is closed. The message quotes the
first such sentence, with the line where it begins. Reword it as a plain order, such as "Turn right
into Dyers Row and walk 260 m", or if it's a story, put it in [square brackets].

The rule has limits:
- It refuses some true stories, such as "The tea room is 50 m along Wall Walk".
- It misses a direction that has only one of the two, as in "Wander along Dyers Row", "Wander along it
  for 260 m" or "Wander along leafy Dyers Row for 260 m". It also misses one that comes before the
  first direction, has its halves in two sentences, or only goes "to" a place in the middle of the
  walk. Those are taken for stories.
- It misses a figure that a leg takes for its own, as in "Follow High Street, and north along Mill
  Lane for 180 m". Only after "then" is the figure known to be another leg's.
- It misses a skipped turn or compass point if the leg uses the street and the distance, as in
  "..., then facing south, follow Mill Lane for 90 m".
- After the last direction, a figure near the traced length is taken for the total if it's worded as
  one, as in "A 180 m stroll up Mill Lane ends the day". Label your total, as in "Total distance:
  360 m", and only a figure within a quarter of that is.
- It's applied to the walk that you wrote, and not to the revised one, where a detour may leave a
  story after the last direction.

Other unread words, such as "with a view down Mill Lane", don't stop the walk. The report warns of
some, but not all. It also warns if a labeled total is more than a tenth away from the traced
length, which often means that a leg was missed. So read the report, and check with `trace` that
every leg is there.

### A slip for printed leaflets

`slip` takes the same files as `revise`. Its note leads a visitor who has the unchanged leaflet along
the same route, as in [examples/slip.txt](examples/slip.txt):

    Detour: the way along Mill Lane is closed. Missed: the Old Mill.
    Skip the directions in steps 2 to 3.
    From the corner of High Street and Mill Lane:
    - Go straight on along High Street and follow it for 120 m to Fish Street.
    - Turn left into Fish Street and follow it for 186 m to Dyers Row.
      See St Anne's Church.
    - Turn right into Dyers Row and follow it for 126 m to the Town Quay.
      See the Town Quay (step 3).
    Then go on from step 4.

A step is skipped if it directs a leg that's partly or wholly lost, or is now reached another way. A
step and the next with a direction are skipped together if the first's last leg has neither distance
nor destination, or is still described in the second, as in "Follow it for 180 m" or "After 140 m". A
step that opens with "Take the second left", "At the second junction", "Pass Mill Lane" or the like
is also skipped if the one before it is, since the slip ends at that very turning.

Skipped steps in a row, with any stories between them, make one section, which uses the leaflet's
numbers. It has the notice of each of its detours, without repeats, and its whole route is divided,
worded and measured as a detour is. It starts "From there" at a corner that has only a label, and has
no "From" if there's nothing to walk. Each sight is named once in a section, under the direction that
reaches it, with the first of the section's steps that names it.

The title is the leaflet's first line, if a blank line follows it, it doesn't give the walk's start,
and it has no step number or distance. The total adds the slip's figures to the legs that aren't
skipped, counted as `revise` counts them with nothing closed. So it can differ a little from the
revised walk's.

`slip` refuses whatever `revise` does. After that, it exits with 2 if two steps share a number. It
exits with 1 if its plain words for one of your legs would fit two arms of a street, which only your
own words told apart. Otherwise, if no closure is on the route, it prints nothing and exits with 0.
Its report lists the detours and the missed sights, and warns of what may have been misread, by the
leaflet's numbers.

### Round figures

tmp/main revise examples/walk.txt examples/old-town.map examples/closures.txt --round 10

`revise` and `slip` take whole metres from 1 to 100, and exit with 2 for anything else. Each leg
that's measured from the map is rounded as a whole, to the nearest multiple, and a half goes up.
That covers a detour's directions, a slip's, a leg of yours that's cut short or comes just before a
change, and the metres that are added in parentheses. Your other figures stay as you typed them.

The total is the sum of the legs as they're printed, in its old place and unit. The report gives
that total, but its other lengths are exact. The route is the same as without the option, and so are
the steps that a slip skips.

A leg keeps its exact metres, and the report names it, if its round figure would be 0 m or could
lead to another corner. That's a corner that fits the rest of the direction, from which the next
direction can be followed too, and which is as near to the figure, or fits it on another arm of the
street. If several round figures together could still be read as another route, the command exits
with 1, and suggests a smaller number. Both are rare unless the number is large for the town's
blocks.

## Finding your way in the code

src/main.stet reads the files, and takes a walk through these stages. The other modules use no ports.

| Stage | Modules in src/ |
|-|-|
| Reading the walk | `guide` puts it together. `orders` tells orders from stories, `clauses` cuts sentences, `reader` reads each clause into one of `directions`, and `ties` judges which of its words survive a detour. |
| Tracing it on the map | `tracing` chooses among the `departures` and `endings` of each leg, by their `penalties`. |
| Planning | `revision` holds the plan, which comes from `splice`, `sights` and `itinerary`. A slip's comes from `skips` and `slips`. |
| Wording | `layout`, `wording`, `totals`, `references` and `printing` make the text, and `proofreading` checks it. `slip_text`, `trace_text` and `report` make the rest. |

A module's tests are beside it. Those that run the whole command are in src/end_to_end/, by subject,
with their helpers in src/main.tests. `stet prove` proves the claims, and `stet test --scripts` runs
the tests.
