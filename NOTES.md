# Notes

## Rules that must always hold
1. Every route, off or back on, is clear for the vehicle's whole width and length, of the hull, of
   pillars and of every vehicle that's aboard when its turn comes.
2. Vehicles only drive forward, change lanes only at marked openings, and leave by the ramp that's
   used at their own port. Each lane change has its whole run open and clear: a third of the
   vehicle's length, rounded up. The one exception is a shunt, which drives by the same rules to
   the ramp in use here, and then backs in along the same route.
3. Vehicles for other ports stay where they are, unless they're shunted. Each that's shunted is back
   in its own place before the ferry sails. A kept vehicle is never shunted, nor is any without
   `--shunt`.
4. Every drawn vehicle counts exactly once, as either unloaded or blocked. A shunt is neither.
5. No vehicle is called blocked if some departure order, with any permitted shunts, would get it
   off.
6. The blockers that are named are really in the way: with them gone, the vehicle could leave, and
   with any one of them left in place, it couldn't.
7. A sketch that can't be read for certain is refused, with the place of the mistake. Nothing is
   guessed or skipped, such as the lanes below a last row that stops short of the last lane's deck,
   or a vehicle or a port that follows a line break inside a comment.
8. No shunt is needless: with any one left out, fewer vehicles could be unloaded at that port.
9. `--by-lane` never changes which vehicles are unloaded, shunted or blocked, at any port.
10. Every named blocker has its number on that port's plan, or its place in that port's lists.
11. If the kept vehicles that a port lists could be shunted, all its stranded vehicles could be
    unloaded there. With any one still kept, they couldn't all be.

## Other rules
- A wide vehicle may drive astride a lane line. To change lanes, it needs an opening in the line
  that it straddles as well as in the one that it moves onto.
- A wide vehicle needs its ramp drawn in one column, on the lane lines as well as the lanes.
- A ramp is at one end of the deck, and any ramp but the one in use is a wall.
- A vehicle's blockers are chosen from the route that runs into vehicles least often. Then, from the
  highest number down, each is dropped if it could stay put while the others still named were moved.
  Moving different vehicles might free it too.
- A vehicle that faces away from its ramp, or couldn't reach it on an empty deck, is blocked, and
  has no blockers.
- A blocked vehicle that's also in another's way is drawn as blocked.
- Shunts, and the kept vehicles that strand others, are chosen in one way. Start with every
  candidate shunted, and go through them once: first those that aren't blockers, and then those that
  are, each group from the highest number down. Drop each that could stay put with no fewer
  unloaded, even if that leaves some of the remaining candidates unable to move.
  - For shunts, the candidates are all that could be shunted, and the blockers are those that would
    be named if nothing were shunted at this port.
  - For kept vehicles, the candidates are those aboard for another port, even one that they've
    missed, and the blockers are those that this port's "Blocked" list names. All that aren't kept
    count as shunted throughout, so to unload no fewer is to free all the stranded.
- `--keep` may be given more than once, and the lists add up. A number has to be written as it's
  printed, with no `#`, sign, space or leading zero, so that `1,001` isn't read as vehicle 1.
- A line whose first word is "port" with any capitals is refused at that word, ahead of any mistake
  in the drawing or the other ports.
- Port codes are case-sensitive, and a port can be listed only once. A second call needs its own
  code.
- A port that's listed without a name has its code for one, also when names are compared.
- A port's name can't have the words "via ramp" or "via ramps", in any case or spacing, since a line
  with two ramps would be misread.
- A port's line can't have `//`, even in its name, so that no ramp is read from a comment.
- The last lane's deck ends at its last free column or vehicle. A pillar beyond that needs no hull.
- Only one mistake in a sketch is reported at a time. Tabs are refused, as they hide the columns.
