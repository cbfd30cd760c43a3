# Reviews

## 2027-01-07, at 0356ab2
**No bug found.**

### What was tried
- 4,000 random decks against a separate model: plain, with `--shunt` and with `--keep`, each by lane
  and not. They had wide vehicles, pillars, ramps at both ends, and codes such as `O`, `X` and `Å`.
  Each printed route was driven. The orders, lane changes, dead ends, counts and exit codes agreed,
  no shunt or blocker could be spared, and `--by-lane` changed no plan or "Blocked" list.
- 40,000 damaged sketches, with no crash, and three sketches cut at every character.
- A byte order mark, CRLF, CR and UTF-16; the same sketch twice; the program's own output; a link,
  a folder and an empty file; a full or closed output; and odd options and `--keep` lists.
- Over 400 decks of 500 cars, for time, with many spacings, openings and ramps.

### For the owner to decide
1. **More cuts go unseen than the one that README.md described.** The program keeps the ticket's
   rule, but that asks little of the last row after a short lane, and nothing after a lane that's
   all wall, such as a centre casing. Whole, this sketch gives "3 vehicles: 2 unloaded, 1 blocked".
   Cut after the first `#` of the drawing's fifth row, it gives "1 vehicle: 1 unloaded, 0 blocked",
   and exits with 0. Should the rule be stricter?

       port A via ramp 1
       port B via ramp 1
       ############
       #.[A>......1
       #----------#
       ############
       #----------#
       #.[A>.[B>..1
       ############

2. **`--shunt` can take nearly all of its ten seconds.** Take ten lanes of 50 cars that face left,
   for three ports at random, with every line open, and the ramp on lane 10 alone. With
   `--shunt --by-lane`, cars drawn as `..<TKU]` took 5 to 8 s, and as `....<TKU==]` 9.9 s. No deck
   took over ten. README.md says "up to about four seconds", and test/mixed_deck.sh has no such
   deck. Facing right, 1,500 cars drawn as `[TKU>...` took three minutes with `--shunt`, where
   README.md says about one.
3. **A crew may be given more shunts than it needs,** as README.md warns. With ports A and then B,
   both by ramp 1, `--shunt` makes two here. `--shunt --keep 1` unloads all nine with one.

       #######################################
       1......<=B]..<B=].......<==A]..<=A]...#
       1:::::::::::::::::::::::::::::::::::::#
       1.<===B=]...<=A]<A]..<=A]...<A==].....#
       #######################################

4. **`--by-lane` helps less where cars stand right up to a narrow ramp,** which bears on the open
   question in NOTES.md. With `--shunt`, eight open lanes and the ramp on lane 8, the list hopped
   lanes 17 times for 53 vehicles, against 25 without it. With room to turn before the ramp, or a
   ramp as wide as the deck, and solid lines between the cars, it hopped 7 times against 99.
5. **A short blocker can be hard to find.** In the lane `#[A>[A>[A>[A>[A>[A>[A>[A>[A>[B>[B>1`, port
   A's list names #10 and #11, but its plan draws both as `!!>`. As NOTES.md says, their places are
   given only under their own port.
