// Counts a manuscript by giving the state machine every character.

import ./machine { Machine, Tally }
import ./model { outcome_of }
import ./symbols { symbol_at }

pub fn scan(text: [u8]) -> Tally {
  claim result.outcome() == outcome_of(text)
  claim every section in result.sections { section.counts.is_sensible() }
  claim never panics
  claim terminates

  var machine = Machine {}
  for at in 0..text.size {
    invariant machine.state().outcome(text, at, 0) == outcome_of(text)

    if symbol_at(text, at) is some(symbol) { machine.step(symbol, text[at], at) }
  }

  machine.finish()
}
