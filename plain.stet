// Counts a manuscript by giving the state machine every character.

import ./machine { Machine, Tally }
import ./symbols { symbol_at }

pub fn scan(text: [u8]) -> Tally {
  claim every section in result.sections { section.counts.is_sensible() }
  claim never panics
  claim terminates

  var machine = Machine {}
  for at in 0..text.size {
    invariant machine.is_sound(at)

    if symbol_at(text, at) is some(symbol) { machine.step(symbol, at) }
  }

  machine.finish()
}
