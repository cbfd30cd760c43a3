// The characters that the tests of reading a sketch share.
import ./deck { Cell }
import ./random_decks { indent }

// An editor may start a new line at any of these, as well as at LF.
pub const odd_breaks: List<Char> = ['\r', '\u{b}', '\u{c}', '\u{85}', '\u{2028}', '\u{2029}']

// Returns what a random deck's bare drawing has for this cell.
pub fn symbol_of(cell: Cell) -> u8 {
  match cell {
    :outside => indent
    :wall => '#'
    :pillar => 'O'
    :lane => '.'
    :line => '-'
    :opening => ':'
    :ramp(ramp) => "0123456789"[ramp]
  }
}
