// Judges from the lists so far whether one option can be expected in the rounds to come.

must only panic explicitly

// How many rounds an option is waited for at first. A longer wait keeps more units for a good
// option that's rarely listed, but one that's gone for good blurs the choice among the others for
// as long.
const first_patience = 10.0

pub type Presence {
  has_been_listed: Bool = false,
  // The rounds that it has missed since it was last listed.
  absence: F64 = 0.0,
  patience: F64 = first_patience,
}

pub fn Presence.new() -> Presence { Presence {} }

pub fn Presence.is_expected(self) -> Bool { @has_been_listed and @absence <= @patience }

// A round in which no listed option fits doesn't count as missed, since there's no choice to spoil.
pub fn Presence.note_round(edit self, is_listed: Bool, anything_fits: Bool) {
  if is_listed {
    // It was given up on too soon. Going by the gap itself would let one visit, long after the
    // last, be waited on for as long again.
    if @has_been_listed and not @is_expected() { @patience *= 2.0 }
    @has_been_listed = true
    @absence = 0.0
  } else if anything_fits {
    @absence += 1.0
  }
}
