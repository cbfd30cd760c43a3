# Ferry Deck Plan Reader

This command is for a ferry's loading officer. It reads a sketch of the vehicle deck, and finds
which vehicles will be trapped behind traffic for a later port. For each port it prints a plan, a
departure order that works, and the vehicles that are blocked, with what blocks them.

## A first run
This sketch is examples/small.deck. The ferry calls at Mariehamn and then at Turku. It has three
lanes, and its ramp, `1`, is on the right. Each vehicle is marked with its port's code, and can
change lanes only where the line is drawn with `:`.

```
port MHQ Mariehamn via ramp 1
port TKU Turku via ramp 1

##########################
#.[MHQ>..................#
#--------::::::::--------#
#..................[MHQ>.1
#------------------------1
#.[MHQ>..[TKU======>.....1
##########################
```

Build the program, and run it on that sketch:

    stet release -o out/ferry-deck
    out/ferry-deck examples/small.deck

```
Mariehamn (MHQ), by ramp 1: 2 unloaded, 1 blocked

    1       10        20
    ##########################
  1 #.[1==>..................#
    #--------::::::::--------#
  2 #..................[2==>.1
    #------------------------1
  3 #.X3XX>..!4 TKU !!!>.....1
    ##########################

  Departure order
    #2  lane 2, columns 20-24  straight ahead
    #1  lane 1, columns 3-7    to lane 2 at column 14

  Blocked
    #3  lane 3, columns 3-7  blocked by #4 (for Turku)

Turku (TKU), by ramp 1: 1 unloaded, 0 blocked

    1       10        20
    ##########################
  1 #........................#
    #--------::::::::--------#
  2 #........................1
    #------------------------1
  3 #.[MHQ>..[4 TKU ===>.....1
    ##########################

  Departure order
    #4  lane 3, columns 10-20  straight ahead

Key: [1=> leaves here   X2X> is blocked   !3!> is in the way   [ABC> stays aboard
4 vehicles: 3 unloaded, 1 blocked
```

Car #3 can't get off at Mariehamn, because truck #4 stands in front of it until Turku. Three options
change the plan, and each is described below:

- `--shunt` frees such a car, by driving the truck ashore and backing it in again.
- `--keep 3,7`, with `--shunt`, names vehicles that mustn't be moved in that way.
- `--by-lane` lists the departures lane by lane.

With no file, the command reads standard input. It exits with 0 if every vehicle gets off, 1 if any
is blocked, 2 if the sketch can't be read or an option is wrong, and 3 if the output couldn't be
written. A closed pipe, as after `| head`, ends it with 141.

It's proved that every route is clear, that every vehicle counts once, and that none is called
blocked if some order would get it off. Reading the ports and the options, and printing the answer,
are only tested. "How far to trust it" has the full account.

## Drawing a sketch
List the ports in the order of call, as `port CODE NAME via ramp N`. A code is made of letters, and
the name is optional. Then draw the deck from above. Its first and last rows are the hull, and
between them lanes and lane lines take turns. Every row begins and ends with the hull or a ramp.

| Draw | For |
|-|-|
| `#` | the hull, or a wall |
| `O` | a pillar, in a lane or on a lane line |
| `.` or a space | free deck in a lane |
| `-` | a lane line, which can't be crossed |
| `:` | an opening in a lane line |
| `1` to `9` | a ramp, at the end of each row that it spans |
| `[TKU===>` `<TKU===]` | a vehicle drawn to length, with its port's code and its nose at the arrow |
| `//` | a comment, on its own line above or below the drawing |

Draw a wide vehicle on each lane and lane line that it covers, with the code on at least one. The
line that it hides counts as solid for the whole voyage.

This fuller sketch is examples/baltic.deck, which the sections below use:

```
// The evening sailing from Stockholm. The bow is on the right, and a column is about a metre.
port MHQ Mariehamn via ramp 1
port TKU Turku via ramp 1
port HEL Helsinki via ramp 2

########################################################
#..[MHQ======>..[MHQ>......[TKU=====>..................###
#---------------:::::::----------------:::::::::::::::---###
#..[TKU>.................O..[MHQ>..........................#
#----------::::::::::::::::----------------::::::::::::::::#
2..<HEL=======]............................[MHQ========>...1
2--<==========]----------O------------O--------------------1
2..<==========]..<HEL]......[TKU===========>.....[MHQ>.....1
#----------------------------------------------:::::::-----#
#..[MHQ>..[MHQ>..[TKU>..................................####
#########################################################
```

## The rules of driving
Vehicles only drive forward. A lane change has a *run*, which is a third of the vehicle's length,
rounded up: 1 column for a length of 3, 2 for 4 to 6, and 5 for 15. The vehicle moves forward by its
run as it moves one lane over. From its tail at the start to its nose at the end, every lane line
that it touches has to be an opening, and every lane has to be clear. The next change may begin as
soon as that one ends, and the last has to end before the ramp.

A vehicle either drives all the way off or doesn't move, so none pulls forward just to let another
pass. Vehicles are tried nearest the ramp first, and one that can't go yet is tried again after the
rest, in the same order. Each takes the route with the fewest lane changes that's clear at its turn.
A vehicle that's blocked stays aboard for the rest of the voyage, and may block others at later
ports.

## Reading the answer
This is what `out/ferry-deck examples/baltic.deck` prints for the first port:

```
Mariehamn (MHQ), by ramp 1: 4 unloaded, 3 blocked

    1       10        20        30        40        50        60
    ########################################################
  1 #..X1 MHQ XXX>..[2==>......!3 TKU !!>..................###
    #---------------:::::::----------------:::::::::::::::---###
  2 #..[TKU>.................O..[5==>..........................#
    #----------::::::::::::::::----------------::::::::::::::::#
  3 2..<HEL=======]............................[7 MHQ =====>...1
    2--<==========]----------O------------O--------------------1
  4 2..<==========]..<HEL]......[TKU===========>.....[10=>.....1
    #----------------------------------------------:::::::-----#
  5 #..X11X>..X12X>..!13!>..................................####
    #########################################################

  Departure order
     #7  lane 3, columns 44-56  straight ahead
    #10  lane 4, columns 50-54  straight ahead
     #5  lane 2, columns 29-33  to lane 3 at column 48
     #2  lane 1, columns 17-21  to lane 2 at column 21, then to lane 3 at column 23

  Blocked
     #1  lane 1, columns 4-14   blocked by #3 (for Turku)
    #11  lane 5, columns 4-8    blocked by #13 (for Turku) and #12 (also blocked)
    #12  lane 5, columns 11-15  blocked by #13 (for Turku)
```

The plan shows the deck on arrival. Vehicles drawn with `X` are blocked, and those with `!` are in
their way. The others leave here if they have a number, or stay aboard if they have just a code. On
a terminal these are red, yellow, green and plain, unless `NO_COLOR` is set. Vehicles are numbered
in reading order, and columns are the sketch's own. A lane change begins when the vehicle's nose is
at the column given. Where two ports have exactly the same name, a blocker's port is followed by its
code, as in "(for Mariehamn, MB)".

## Shunting
With `--shunt`, the crew may drive a vehicle ashore at a port that isn't its own, unload the others,
and back it in again. It drives forward, by the usual rules, to the ramp in use there, so it has to
face that ramp and be able to reach it, perhaps after other shunts. It backs in along the same route
to its own place. A vehicle may be shunted at several ports, even after it has missed its own.

`--keep 3,7` names vehicles, by their printed numbers, that must never be shunted, such as trailers
without a driver. They still leave at their own ports. Order and repeats don't matter. Anything but
this sketch's numbers, separated by commas, is refused, and so is `--keep` without `--shunt`.

Every vehicle that any shunting could get off is unloaded. The plan starts with all that could be
shunted, and goes through them once, dropping each that could stay put with no fewer unloaded. It
tries those that would be named as blockers last, and each group from the highest number down. So no
shunt is needless, but **they aren't always the fewest possible:** another choice may need fewer.

This is what `out/ferry-deck --shunt --keep 3 examples/baltic.deck` prints for the first port:

```
Mariehamn (MHQ), by ramp 1: 6 unloaded, 1 blocked, 1 shunt

    1       10        20        30        40        50        60
    ########################################################
  1 #..X1 MHQ XXX>..[2==>......!3 TKU !!>..................###
    #---------------:::::::----------------:::::::::::::::---###
  2 #..[TKU>.................O..[5==>..........................#
    #----------::::::::::::::::----------------::::::::::::::::#
  3 2..<HEL=======]............................[7 MHQ =====>...1
    2--<==========]----------O------------O--------------------1
  4 2..<==========]..<HEL]......[TKU===========>.....[10=>.....1
    #----------------------------------------------:::::::-----#
  5 #..[11=>..[12=>..*13*>..................................####
    #########################################################

  Departure order
     #7  lane 3, columns 44-56  straight ahead
    #10  lane 4, columns 50-54  straight ahead
     #5  lane 2, columns 29-33  to lane 3 at column 48
    #13  lane 5, columns 18-22  shunt: to lane 4 at column 52
     #2  lane 1, columns 17-21  to lane 2 at column 21, then to lane 3 at column 23
    #12  lane 5, columns 11-15  to lane 4 at column 52
    #11  lane 5, columns 4-8    to lane 4 at column 52

  Reloading order
    #13  lane 5, columns 18-22  for Turku

  Blocked
    #1  lane 1, columns 4-14  blocked by #3 (for Turku)

  Kept vehicles that strand #1
    #3  lane 1, columns 28-37  for Turku
```

A shunted vehicle is drawn with `*`, and is cyan on a terminal, even if it's also in the way. It
takes its turn like any other, and the reloading order is last off, first on. A shunt doesn't count
as unloaded, and a vehicle counts as a shunt each time. One that's still blocked is explained on the
deck as the ferry sails, with the shunted vehicles back in place.

A blocked vehicle is *stranded* if it could be unloaded at its port were nothing kept, given the
deck on arrival there. A port that has any ends with a list whose heading names them all. Its rows
are kept vehicles, which needn't be named as blockers. With a driver for each, all the stranded
could be unloaded there, and with any one still kept, they couldn't all be. The rows are chosen as
shunts are, so another choice may need fewer drivers. This is only advice: no kept vehicle moves.

## Lane by lane
The departure order usually goes by distance from the ramp. With `--by-lane`, it goes through lane
1, then lane 2, and so on, and within a lane it takes the vehicle nearest the ramp first, whichever
end that's at. A vehicle belongs to the lane where it's parked, and a wide one to the
lowest-numbered lane that it covers.

**A vehicle whose way out isn't clear at its turn waits.** After the last lane, the list goes
through the lanes again for those that waited, as often as it takes. So a lane may come up more than
once, and the crew has to follow the order as it's printed. At the example's first port, #2 and #5
need lane 3, where #7 stands, so `out/ferry-deck --by-lane examples/baltic.deck` prints this:

```
  Departure order
     #7  lane 3, columns 44-56  straight ahead
    #10  lane 4, columns 50-54  straight ahead
     #2  lane 1, columns 17-21  to lane 2 at column 21, then to lane 3 at column 23
     #5  lane 2, columns 29-33  to lane 3 at column 48
```

It works with `--shunt` and `--keep` too. A shunted vehicle takes its turn in its lane, and the
reloading order is still last off, first on. A vehicle's directions may change, since they're for
the deck as it is at its turn. The numbers, plans, other lists, counts and exit code don't.

## How far to trust it
The proofs start at the characters of the drawing, and stop at the answer, before it's turned into
text. They cover every run that gives an answer. That a run ends without a crash is only tested.

They're about the deck as it's drawn, and the rules of driving above: a line under a wide vehicle is
solid, and a vehicle either drives all the way off, at its own port or as a shunt, or doesn't move.
A crew may get more vehicles off.

**Proved** of any drawing that's accepted (src/notation.stet says what each character means):
- Each vehicle that's read is drawn there, with that size, heading and port code. None is dropped,
  read twice, split or merged with another.
- Every other character is read as the deck, wall, pillar, line, opening or ramp that it stands for.
- The last row reaches at least as far right as the last lane's deck. That doesn't prove that the
  file is whole: see the cut that can't be seen, under "Rare cases".

**Proved** of the answer, with shunts or without, and by lane or not (the claims are on
`plan_voyage` in src/voyage.stet, and the rules are in src/driving.stet):
- Every vehicle counts exactly once, as either unloaded or blocked.
- Each route starts where the vehicle is parked, goes only forward, changes lanes only where the
  whole run is open, and meets the ramp in use at that port with the vehicle's whole width.
- Over its whole width and length, the vehicle touches no wall, no pillar and no vehicle that's
  aboard at its turn.
- The ports are taken in order, and vehicles for other ports stay where they are, unless they're
  shunted.
- No vehicle is called blocked if any departure order that keeps those rules would get it off, with
  any shunts that are permitted.
- No route that's clear at a vehicle's turn has fewer lane changes than the one that it's given.
- A vehicle's blockers are aboard as the ferry sails from its port, and are just the vehicles that
  stand on one route to its ramp. With them gone, it could leave, and with any one of them left in
  place, it couldn't.
- A vehicle that's said to have no way to its ramp has none, even on an empty deck.
- A vehicle that's said to face away from its ramp does. Finding which end the ramp is at is only
  tested.

**Proved** of shunting:
- A kept vehicle is never shunted, nor is any when shunting is off. Reading the options, to find
  which those are, is only tested.
- No vehicle drives off twice at one port, or is shunted after it has been unloaded.
- Each shunted vehicle is reloaded once, at the same port and along its own route, to its own place.
  On the way it touches no vehicle that has stayed aboard or has already backed in.
- No shunt is needless: if the crew left one out, and added none in its place, fewer vehicles could
  be unloaded at that port, by any order and any routes. A different choice may need fewer shunts.

**Proved** of the kept vehicles that strand others, at each port and given the deck on arrival:
- The stranded are just the blocked vehicles that could be unloaded there if nothing were kept.
- Each vehicle that's listed is kept, and is aboard for another port.
- If those that are listed could be shunted, all the stranded could be unloaded there. With any one
  of them still kept, they couldn't all be, by any order and any routes.

**Proved** of `--by-lane` (the claims are on `lanes_change_only_the_order`):
- At each port, the same vehicles are unloaded, shunted and blocked as without it.

**Also checked on every run:** a separate check, which is proved to pass no unsafe route, looks at
each route off again. If one failed it, the program would stop without printing a plan.

**Only tested,** on examples and on thousands of random decks:
- Splitting the file into lines, and telling the drawing's rows from ports and comments.
- That no line break inside a comment hides a vehicle or a port.
- Reading the ports: their order, codes, names and ramps, and which end each ramp is at.
- That a good sketch is accepted, and that a damaged one is refused at the place of the mistake.
- That a file which is cut short isn't read as a smaller deck, but for the cut that can't be seen.
- That vehicles are tried nearest the ramp first, that the blockers come from the route with the
  fewest collisions, that spare ones are dropped from the highest number down, and the column at
  which a dead end stops a vehicle. These are compared with a plain model.
- The order in which shunts are dropped, and that they're reloaded last off, first on. These are
  compared with the same model.
- Which kept vehicles are listed where several choices would do, which is compared with the same
  model, and that the stranded and the kept are each listed once, from the lowest number up.
- The order that `--by-lane` gives, which is compared with the same model, and that it changes
  neither the plans, the reasons in the "Blocked" lists, nor the lists that follow those.
- All that's printed, and the exit code. The tests read the report's text, drive each vehicle off
  and back on by its printed directions, and compare the lists and plans with the drawn deck. Each
  color is tested on one example.
- That every named blocker has its number on that port's plan, or its place in that port's lists.

## Rare cases
### A vehicle that's too short for its number
A number that doesn't fit in its vehicle is left off the plan, and one of that port's lists gives
the vehicle's place. For those drawn with `!`, that's a list of their own, straight after "Blocked".
In examples/short_cars.deck, each car has room for one digit:

```
port A via ramp 1
port B via ramp 1

################################
#[B>[B>[B>[B>[B>[B>[B>[B>[A>[B>1
################################
```

This is what `out/ferry-deck examples/short_cars.deck` prints for the first port:

```
A, by ramp 1: 0 unloaded, 1 blocked

    1       10        20        30
    ################################
  1 #[B>[B>[B>[B>[B>[B>[B>[B>X9>!!>1
    ################################

  Blocked
    #9  lane 1, columns 26-28  blocked by #10 (for B)

  Unnumbered blockers
    #10  lane 1, columns 29-31  for B
```

### Line endings and spaces
Lines end with LF or CRLF. A comment may hold anything but another kind of line break with more than
white space after it, since an editor may show that as a new line. Those breaks are a lone CR, a
vertical tab, a form feed, U+0085, U+2028 and U+2029. A no-break space (U+00A0), as from a pasted
mail, is read as an ordinary space everywhere.

### A file that's cut short
The last row has to reach at least as far right as the last lane's deck, whatever follows it, or the
sketch is refused as cut short. One kind of cut can't be seen. If the file stops in the wall that
begins a lane line, and the lane above has no deck further right, that wall passes for the hull, and
the lanes below are lost. Below a lane that's all wall, a single `#` is enough.

## How long it takes
These times depend on the machine. The decks for `--shunt` have cars for three ports, mixed at
random. More ports take longer, and `--by-lane` makes little difference.

| Deck | Options | Time |
|-|-|-|
| 500 cars, packed in ten lanes | none | a tenth of a second |
| 500 cars, packed in one lane | none | half a second |
| 12,000 cars, packed | none | up to about two minutes |
| 115 cars | `--shunt` | under a tenth of a second |
| 500 cars, packed | `--shunt`, with `--keep` or without | up to about three seconds |
| 500 cars with room to pull out, the slowest found | `--shunt` | seven to twelve seconds |
| 1,500 cars with room to pull out | `--shunt` | as much as three minutes |

Shunting is slower where cars have room to pull out. In the slowest deck of 500 that was found, they
stand three columns apart in ten lanes, four of which face away from the ramp. Every lane line is
open, and the ramp is on the last lane alone.

## Working on the code
A change has to pass `stet prove --thorough`, and then `stet test --thorough --scripts`. The
scripts' time limits are for the build that `--thorough` gives them, and may fail without it.
NOTES.md has the rules that must always hold.

| To find | Look in |
|-|-|
| how a sketch is read | src/sketch.stet |
| the rules of driving, and the search for a route | src/driving.stet and src/search.stet |
| what's promised of the answer | src/voyage.stet, with its terms in src/voyage_spec.stet |
| what happens at a port | src/visit.stet |
| how shunts and kept vehicles are chosen | src/shunts.stet and src/strandings.stet |
| the rehearsals that those two share | src/rehearsal.stet |
| why the promises hold | src/voyage_proof.stet, and then the other `_proof` files |
| how the answer is printed | src/report.stet and src/plan.stet |
| tests of the whole command, by subject | src/command/ |
| the plain model that random decks are checked against | src/model.tests |
| tests of the built program's speed and exit codes | test/ |
