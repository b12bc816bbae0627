// Counts how often each pair of units shares a group, 64 draws at a time.

// Two units, by their places in the roster, and the number of draws that put them together.
pub data Tally { first: Size, second: Size, count: Size }

// Returns the pairs that share a group in at least `least` draws, in the roster's order.
pub fn together(draws: [List<Size>], units: Size, group_count: Size, least: Size) -> List<Tally> {
  require group_count >= 2, least <= draws.size

  var bits: Size = 1
  while 1 << bits < group_count { bits += 1 }
  width = draws.size.ceil_div(64) * bits

  // A unit's row has, for each block of 64 draws, a word for each bit of its groups' indexes.
  var rows = List.filled(units * width, u64(0))
  for number, groups in draws {
    for unit, group in groups {
      start = unit * width + number / 64 * bits
      for bit in 0..bits {
        rows[start + bit] |= u64((group >> bit) & 1) << (number % 64)
      }
    }
  }

  var tallies = List<Tally>()
  for first in 0..units {
    row = rows[first * width..][..width]
    for second in first + 1..units {
      apart =
        count_apart(row, rows[second * width..][..width], bits, draws.size - least) else continue
      tallies.push(Tally { first, second, count: draws.size - apart })
    }
  }

  tallies
}

// Returns none as soon as the count is over `most`, which for most pairs is within a few blocks.
inline fn count_apart(a: [u64], b: [u64], bits: Size, most: Int) -> Int? {
  require a.size == b.size, bits >= 1

  var apart = 0
  for start in 0..a.size by bits {
    var differing: u64 = 0
    for at in start..start + bits { differing |= a[at] ^ b[at] }
    apart += differing.count_ones()
    if apart > most { return none }
  }

  apart
}
