// Counts a manuscript by giving the state machine every character.

import ./machine { Machine, Tally }
import ./symbols { symbol_at }

pub fn scan(text: [u8]) -> Tally {
  var machine = Machine {}
  for at in 0..text.size {
    if symbol_at(text, at) is some(symbol) { machine.step(symbol, at) }
  }

  machine.finish()
}
