// Narrows the search for pairs. A panel is a few of the draws, and the panels are chosen so that
// two units which are seldom apart are together throughout one of them, while few others are. This
// is Pagh's CoveringLSH, and it never misses a pair.

part proofs/panels

import ./pairs { apart_or_together, draws_apart, group_in, times_together }

// The draws are cut into stretches, so many that such a pair is apart in under `order` draws of one
// of them. Each stretch has a panel for each pattern of `order` bits, except 0. So each order has
// about twice the panels of the one before, but they're longer, and fewer pairs get through them.
pub type Order = Int where 1 <= it <= 8

pub spec fn are_together_in(draws: [List<Size>], panel: [Size], first: Int, second: Int) -> Bool {
  every number in panel {
    group_in(draws, number, first) == group_in(draws, number, second)
  }
}

// Returns the numbers of each panel's draws, for pairs that are apart in at most `most` of `draws`.
pub fn of(draws: Size, most: Size, order: Order) -> List<List<Size>> {
  claim are_panels(result, draws, most, order)
  claim every panel in result {
    every number in panel { number < draws }
  }

  stretches = most / order + 1
  length = draws / stretches

  var panels = List<List<Size>>()
  for stretch in 0..stretches {
    for pattern in 1..1 << order {
      panels.push(panel_of(stretch * length, (stretch + 1) * length, u8(pattern)))
    }
  }

  panels
}

fn panel_of(start: Size, end: Size, pattern: u8) -> List<Size> {
  claim is_picked(result, start, end, pattern)

  var panel = List<Size>()
  for number in start..end {
    if picks(pattern, number) { panel.push(number) }
  }

  panel
}

// Each pattern picks about half of the draws.
fn picks(pattern: u8, number: Int) -> Bool { (pattern & u8.wrap(number)).count_ones() % 2 == 1 }
