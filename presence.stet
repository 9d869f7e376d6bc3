// Judges from the lists so far whether one option can be expected in the rounds to come.

must only panic explicitly

// How many rounds an option is waited for at first. A longer wait keeps more units for a good
// option that's rarely listed, but one that's gone for good blurs the choice among the others for
// as long.
const first_patience = 10.0

pub type Presence {
  listings: F64 = 0.0,
  // The rounds since it was first listed, including that one.
  age: F64 = 0.0,
  // The rounds that it has missed since it was last listed.
  absence: F64 = 0.0,
  patience: F64 = first_patience,
  // The frequency before the latest round. The pace goes by this, so that being left out of a round
  // can't move that round's prices.
  pub readonly earlier_frequency: F64 = 0.0,
}

pub fn Presence.new() -> Presence { Presence {} }

pub fn Presence.has_been_listed(self) -> Bool { @listings > 0.0 }

pub fn Presence.is_expected(self) -> Bool { @has_been_listed() and @absence <= @patience }

// The share of the rounds that have listed it, since the first that did.
pub fn Presence.frequency(self) -> F64 {
  if @has_been_listed() { @listings / @age } else { 0.0 }
}

// A round in which no listed option fits doesn't count as missed, since there's no choice to spoil.
pub fn Presence.note_round(edit self, is_listed: Bool, anything_fits: Bool) {
  @earlier_frequency = @frequency()
  if is_listed {
    // It was given up on too soon. Going by the gap itself would let one visit, long after the
    // last, be waited on for as long again.
    if @has_been_listed() and not @is_expected() { @patience *= 2.0 }
    @listings += 1.0
    @absence = 0.0
  } else if anything_fits {
    @absence += 1.0
  }

  if @has_been_listed() { @age += 1.0 }
}
