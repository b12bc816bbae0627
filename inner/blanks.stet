// Lists the values that a roster leaves blank.

import ./roster { Roster }

// `unit` is the unit's id.
pub data Blank { unit: Text, measurement: Text }

pub Blank is Shown {
  fn text(self) -> Text { "unit {@unit}'s {@measurement} is blank" }
}

// The roster has to have been checked.
pub fn of(roster: Roster) -> List<Blank> {
  var blanks = List<Blank>()
  for unit in roster.units {
    for at, measurement in roster.measurements {
      if unit.values[at].is_nan() { blanks.push(Blank { unit: unit.id, measurement }) }
    }
  }

  blanks
}
