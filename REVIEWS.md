# Reviews

## 2027-01-07, at 0356ab2
**No bug found.**

### What was tried
- 4,000 random decks against a separate model: plain, with `--shunt` and with `--keep`, each by lane
  and not. They had wide vehicles, pillars, ramps at both ends, and codes such as `O`, `X` and `Å`.
  Each printed route was driven. The orders, lane changes, dead ends, counts and exit codes agreed,
  no shunt or blocker could be spared, and `--by-lane` changed no plan or "Blocked" list.
- 40,000 damaged sketches, with no crash, and three sketches cut at every character.
- A byte order mark, CRLF, CR and UTF-16; the same sketch twice; the program's own output; a link,
  a folder and an empty file; a full or closed output; and odd options and `--keep` lists.
- Over 400 decks of 500 cars, for time, with many spacings, openings and ramps.

### For the owner to decide
1. **More cuts go unseen than the one that README.md described.** The program keeps the ticket's
   rule, but that asks little of the last row after a short lane, and nothing after a lane that's
   all wall, such as a centre casing. Whole, this sketch gives "3 vehicles: 2 unloaded, 1 blocked".
   Cut after the first `#` of the drawing's fifth row, it gives "1 vehicle: 1 unloaded, 0 blocked",
   and exits with 0. Should the rule be stricter?

       port A via ramp 1
       port B via ramp 1
       ############
       #.[A>......1
       #----------#
       ############
       #----------#
       #.[A>.[B>..1
       ############

2. **`--shunt` can take nearly all of its ten seconds.** Take ten lanes of 50 cars that face left,
   for three ports at random, with every line open, and the ramp on lane 10 alone. With
   `--shunt --by-lane`, cars drawn as `..<TKU]` took 5 to 8 s, and as `....<TKU==]` 9.9 s. No deck
   took over ten. README.md says "up to about four seconds", and test/mixed_deck.sh has no such
   deck. Facing right, 1,500 cars drawn as `[TKU>...` took three minutes with `--shunt`, where
   README.md says about one.
3. **A crew may be given more shunts than it needs,** as README.md warns. With ports A and then B,
   both by ramp 1, `--shunt` makes two here. `--shunt --keep 1` unloads all nine with one.

       #######################################
       1......<=B]..<B=].......<==A]..<=A]...#
       1:::::::::::::::::::::::::::::::::::::#
       1.<===B=]...<=A]<A]..<=A]...<A==].....#
       #######################################

4. **`--by-lane` helps less where cars stand right up to a narrow ramp,** which bears on the open
   question in NOTES.md. With `--shunt`, eight open lanes and the ramp on lane 8, the list hopped
   lanes 17 times for 53 vehicles, against 25 without it. With room to turn before the ramp, or a
   ramp as wide as the deck, and solid lines between the cars, it hopped 7 times against 99.
5. **A short blocker can be hard to find.** In the lane `#[A>[A>[A>[A>[A>[A>[A>[A>[A>[B>[B>1`, port
   A's list names #10 and #11, but its plan draws both as `!!>`. As NOTES.md says, their places are
   given only under their own port.

## 2027-01-07, second review, at b266737
**No bug found.** The nearest to one is the time in point 1 below.

### What was tried
- 1,000 random decks with six ports, tapered hulls and vehicles up to three lanes wide, plain and
  with `--shunt --by-lane`. Each was mirrored, turned upside down, indented, and stacked on another
  deck, and no vehicle's fate changed. Spaces for dots, with the ports listed below the drawing,
  changed nothing. `--keep` of every vehicle gave the plain answer.
- The same decks on a terminal. The text was as in a pipe, and each color was on its own kind of
  vehicle. `NO_COLOR` leaves only bold, and `TERM=dumb` nothing.
- Port lines with odd spaces, names that resemble ports or ramps, and codes such as `port`, `via`
  and letters of other scripts; mixed line endings; two decks side by side; stepped ramps; odd file
  names; and a pipe that pauses.
- About 1,700 decks of up to 500 vehicles, for time, with lanes that face both ways, up to 12 ports
  and 20 lanes, trucks, pillars and `--keep`. Also 300 lanes, and a lane of 20,000 columns. Without
  `--shunt`, none of 400 took over half a second.

### For the owner to decide
1. **`--shunt` can pass ten seconds when lanes face both ways.** This Python prints 500 cars in ten
   lanes, for three ports at random. With `--shunt`, by lane or not, it took 10 to 12 s, against
   2.5 s with every lane facing left. It's the slowest such deck that a search found. It isn't
   counted as a bug, since the tickets' ten seconds are for a packed deck, and these cars stand
   three columns apart. Two apart, they took 8.4 s, and one apart, 0.5 s. README.md's "up to about
   four seconds" is too low. Should the limit hold wherever cars have room to pull out?

       ports, seed = ["MHQ", "TKU", "HEL"], 11
       for code in ports: print(f"port {code} via ramp 1")
       print("#" * 472)
       for lane in range(1, 11):
           car, row = "...[%s=>" if lane in (3, 5, 7, 9) else "...<%s=]", "." * 20
           for _ in range(50):
               seed = seed * 16807 % 2147483647
               row += car % ports[seed % 3]
           print(f"#{row}#\n#{':' * 470}#" if lane < 10 else f"1{row}#")
       print("#" * 472)

   No time is promised for more ports. The slowest deck with 12, of 498 cars, took 17 s.
2. **The answer doesn't say when `--keep` is what strands a vehicle.** With ports A and then B, both
   by ramp 1, `--shunt` frees #1 here by shunting #3 and #4. With `--keep 4`, #1 is "blocked by #2",
   which faces away and can't be shunted, and #4 isn't marked. That follows the ticket, but the
   officer isn't told that a driver for #4 would free it.

       #####################
       #.[A>....<B]........1
       #:::::::------------#
       #........[B>.[B>....1
       #####################

3. **Two refusals name the wrong mistake,** though at the right place. A no-break space after
   `port A via ramp 1`, as from a pasted mail, gives "ramps are numbered from 1 to 9". A first line
   of `Port A via ramp 1`, with a capital, above another port, gives "the drawing's first and last
   rows are the hull, drawn with # alone".
4. **A comment runs on past a lone CR,** or a Unicode line separator. So in a file with mixed line
   endings, lines that an editor may show below a comment are skipped without a word. A good sketch
   for port A, followed by `// upper deck\r######\r#<A].1\r######\r`, is answered without that car.
