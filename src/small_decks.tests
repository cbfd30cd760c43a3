// Lets a test write a deck as just its lanes and lane lines.
import ./deck { Deck }
import ./sketch { read_sketch }

pub fn deck_of(rows: [Str], ports: Str = "port T via ramp 1") -> Deck {
  hull = "#".repeat(rows[0].size)
  read_sketch("{ports}\n{hull}\n{rows.join("\n")}\n{hull}")
}
