// Decides which cut supplies which fill, in the way that it's done on a mass diagram.
//
// The curve is the running total of surplus soil. A level line drawn through it cuts off loops in
// which the cut and the fill are equal, and each loop's area is its volume times its distance. This
// file only proposes: hauls.stet holds every proposal to the soil that's really there.
import ./volumes { Volume }

// Soil that goes from one station to another, by their positions in the survey. On the diagram it's
// a band that's `volume` high, with its lower edge at `level`.
pub data Move { from: Size, to: Size, volume: Volume, level: Int }

// Returns the total before the first station, and then after each one.
pub fn running_totals(surpluses: [Int]) -> List<Int> {
  claim result.size == surpluses.size + 1
  claim every index, total in result { total == surpluses[..index].sum() }

  var totals: List<Int> = [0]
  for index, surplus in surpluses { totals.push(totals[index] + surplus) }

  totals
}

// Returns the height of the balance line beside each total. The line starts at zero and ends at the
// last total, so it steps up where spare soil is tipped, or down where soil is brought in. It keeps
// as close to the curve as it can, which makes the hauling least. `gaps` has the distance from each
// station to the next.
pub fn balance_line(totals: [Int], gaps: [Int]) -> List<Int> {
  require totals.size == gaps.size + 2

  last = totals[totals.size - 1]
  if last < 0 {
    return balance_line(totals.map(total => -total), gaps).map(level => -level)
  }

  points = List.filled_by(gaps.size, index => Point { total: totals[index + 1], gap: gaps[index] })
  [0] + closest_rising_line(points).map(level => level.clamp(0, last)) + [last]
}

data Point { total: Int, gap: Int }

// Neighbours that would make the line fall are pooled, and share their median.
fn closest_rising_line(points: [Point]) -> List<Int> {
  var pools = List<List<Point>>()
  for point in points {
    var pool: List<Point> = [point]
    while pools.last() is some(earlier) and median(earlier) > median(pool) {
      pool.append(pools.remove(pools.size - 1))
    }

    pools.push(pool)
  }

  pools.flat_map(pool => List.filled(pool.size, median(pool)))
}

// Each total weighs as much as the length of road over which it's carried.
fn median(pool: [Point]) -> Int {
  var remaining = pool.sum(point => point.gap)
  for point in pool.sorted_by(point => point.total) {
    remaining -= 2 * point.gap
    if remaining <= 0 { return point.total }
  }

  panic("a pool has at least one point")
}

// A station that's still waiting to give soil, or to get it if `amount` is negative.
data Waiting { station: Size, amount: Int }

// Slices each loop between the curve and the line into level bands, from the shortest outward.
pub fn moves_between(totals: [Int], line: [Int]) -> List<Move> {
  require totals.size == line.size and totals.size > 0

  var moves = List<Move>(), waiting = List<Waiting>()
  for station in 0..totals.size - 1 {
    var level = totals[station]
    var amount = (totals[station + 1] - line[station + 1]) - (totals[station] - line[station])
    while amount != 0
        and edit waiting.last() is some(other)
        and (other.amount > 0) != (amount > 0) {
      step = if amount > 0 { min(amount, -other.amount) } else { max(amount, -other.amount) }
      (from, to) = if step > 0 { (station, other.station) } else { (other.station, station) }
      moves.push(Move { from, to, volume: step.abs(), level: min(level, level + step) })
      level += step
      amount -= step
      other.amount += step
      if other.amount == 0 { _ = waiting.pop() }
    }

    if amount != 0 { waiting.push(Waiting { station, amount }) }
  }

  moves
}
