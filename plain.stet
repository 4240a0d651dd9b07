// Counts a manuscript by giving the state machine every character.

import ./counts { Counts }
import ./machine { Machine }
import ./symbols { symbol_at }

pub fn scan(text: [u8]) -> Counts {
  var machine = Machine {}
  for at in 0..text.size {
    if symbol_at(text, at) is some(symbol) { machine.step(symbol) }
  }

  machine.counts
}
