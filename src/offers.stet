// The simulated judge's memory of the pairs that it has been offered at one table.
import sorted
import ./bounds { JarCount }
import ./scorecard { Jar }

// A grid of bits is the quickest, but its size is quadratic, so a larger table's pairs are listed.
const max_grid_jars = 8192

pub type Offers {
  jars: JarCount,
  // Only one of these is used. In both, a pair's number is lower jar * jars + higher jar.
  grid: List<u64>,
  listed: List<u64> = [],
  // This is nonzero once a bit of the grid has been set twice.
  clashes: u64 = 0,
}

pub fn Offers.new(jars: JarCount) -> Offers {
  cells = if jars <= max_grid_jars { Int(jars) * jars } else { 0 }
  Offers { jars, grid: List.filled(cells.ceil_div(64), u64(0)) }
}

pub fn Offers.clear(edit self) {
  @grid.fill(0)
  @listed.clear()
  @clashes = 0
}

pub inline fn Offers.add(edit self, first: Jar, second: Jar) {
  number = u64(min(first, second)) * @jars + max(first, second)
  if edit @grid.get(Int(number / 64)) is some(word) {
    bit = u64(1) << (number % 64)
    @clashes |= word & bit
    word |= bit
  } else {
    @listed.push(number)
  }
}

// Returns true if any two jars were offered together twice, whichever of them came first.
pub fn Offers.has_repeat(edit self) -> Bool {
  sorted.sort_unstable(edit @listed, (a, b) => a < b)
  @clashes != 0 or any i in 1..@listed.size { @listed[i - 1] == @listed[i] }
}
