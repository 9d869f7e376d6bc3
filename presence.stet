// Judges from the lists so far whether one option can be expected in the rounds to come.

must only panic explicitly

// How many rounds an option is waited for at first. A longer wait keeps more units for a good
// option that's rarely listed, but one that's gone for good blurs the choice among the others for
// as long.
const first_patience = 10.0

pub type Presence {
  listings: F64 = 0.0,
  // The rounds since it was first listed, including that one.
  age: F64 = 0.0,
  // The rounds that it has missed since it was last listed.
  absence: F64 = 0.0,
  patience: F64 = first_patience,
}

pub fn Presence.new() -> Presence { Presence {} }

pub fn Presence.is_expected(self) -> Bool { @listings > 0.0 and @absence <= @patience }

// The share of the rounds that have listed it, since the first that did.
pub fn Presence.frequency(self) -> F64 {
  if @listings > 0.0 { @listings / @age } else { 0.0 }
}

// A round in which no listed option fits doesn't count as missed, since there's no choice to spoil.
pub fn Presence.note_round(edit self, is_listed: Bool, anything_fits: Bool) {
  if is_listed {
    // It was given up on too soon. Going by the gap itself would let one visit, long after the
    // last, be waited on for as long again.
    if @listings > 0.0 and not @is_expected() { @patience *= 2.0 }
    @listings += 1.0
    @absence = 0.0
  } else if anything_fits {
    @absence += 1.0
  }

  if @listings > 0.0 { @age += 1.0 }
}
