// Decides which cut supplies which fill, in the way that it's done on a mass diagram.
//
// The curve is the running total of surplus soil. A level line drawn through it cuts off loops in
// which the cut and the fill are equal, and each loop's area is its volume times its distance. This
// file only proposes: hauls.stet holds every proposal to the soil that's really there.
must only panic explicitly

import ./survey { max_stations }
import ./volumes { Volume, max_volume }

// Soil that goes from one station to another, by their positions in the survey. On the diagram it's
// a band that's `volume` high, with its lower edge at `level`.
pub data Move { from: Size, to: Size, volume: Volume, level: Int }

// No road's running total can be further than this from zero.
const max_total = max_stations * max_volume
pub type Total = Int where -max_total <= it <= max_total

// The distance from a station to the next, in tenths of a metre.
pub type Gap = Int where 1 <= it <= 20_000

// Returns the total before the first station, and then after each one.
pub fn running_totals(surpluses: [Int]) -> List<Total> {
  require surpluses.size <= max_stations
  proved require surpluses.all(surplus => -max_volume <= surplus <= max_volume)
  claim result.size == surpluses.size + 1
  claim every index, total in result { total == surpluses[..index].sum() }
  claim every at, surplus in surpluses { rise(result, at) == surplus }

  var totals: List<Total> = [0]
  for index, surplus in surpluses {
    invariant -index * max_volume <= totals[index] <= index * max_volume

    totals.push(totals[index] + surplus)
  }

  totals
}

// What a curve or a line gains across one station.
pub spec fn rise(levels: [Total], at: Int) -> Int {
  require 0 <= at < levels.size - 1

  levels[at + 1] - levels[at]
}

// The line joins the curve's ends. It only steps toward the last total, and never by more than that
// station has to spare, or lacks.
pub spec fn is_balance_line(line: [Total], totals: [Total]) -> Bool {
  require totals.size > 0

  last = totals[totals.size - 1]
  line.size == totals.size
    and line[0] == totals[0]
    and line[line.size - 1] == last
    and every at in 0..totals.size - 1 {
      rise(line, at) == 0
        or (last > 0 and 0 < rise(line, at) <= rise(totals, at))
        or (last < 0 and rise(totals, at) <= rise(line, at) < 0)
    }
}

// Returns the height of the balance line beside each total. The line starts at zero and ends at the
// last total, so it steps up where spare soil is tipped, or down where soil is brought in. It keeps
// as close to the curve as it can, which makes the hauling least.
pub fn balance_line(totals: [Total], gaps: [Gap]) -> List<Total> {
  require 0 < gaps.size < max_stations and totals.size == gaps.size + 2 and totals[0] == 0
  claim is_balance_line(result, totals)

  if totals[totals.size - 1] >= 0 { return rising_line(totals, gaps) }
  upside_down(rising_line(upside_down(totals), gaps))
}

fn upside_down(levels: [Total]) -> List<Total> { levels.map(level => -level) }

fn rising_line(totals: [Total], gaps: [Gap]) -> List<Total> {
  require 0 < gaps.size < max_stations and totals.size == gaps.size + 2 and totals[0] == 0
  require totals[totals.size - 1] >= 0
  claim is_balance_line(result, totals)

  last = totals[totals.size - 1]
  points = List.filled_by(gaps.size, index => Point { total: totals[index + 1], gap: gaps[index] })
  levels = closest_rising_line(points)
  List.filled_by(totals.size, index => {
    if index == 0 {
      0
    } else if index > levels.size {
      last
    } else {
      levels[index - 1].clamp(0, last)
    }
  })
}

data Point { total: Total, gap: Gap }

// The points from `from` up to `to`, which share one level.
data Pool { from: Size, to: Size, level: Total }

// A pool's level is its median, and the curve falls through that level between the pool's ends.
spec fn Pool.fits(self, points: [Point]) -> Bool {
  @from < @to <= points.size
    and is_median(points[@from..@to], @level)
    and points[@from].total >= @level >= points[@to - 1].total
}

// Neighbours that would make the line fall are pooled, and share their median.
fn closest_rising_line(points: [Point]) -> List<Total> {
  require 0 < points.size < max_stations
  claim result.size == points.size

  // The line only climbs where the curve climbs past it.
  claim result[0] <= points[0].total and points[points.size - 1].total <= result[points.size - 1]
  claim every at in 1..points.size { climbs_within(result, points, at) }

  var line = List<Total>()
  pools = pools_of(points)
  for index, pool in pools {
    invariant line.size == if index == 0 { 0 } else { pools[index - 1].to }
    invariant index == 0
      or (line[0] <= points[0].total and line[line.size - 1] == pools[index - 1].level)

    // The line is level within a pool, so it can only climb from one pool's end to the next's
    // start.
    invariant every at in 1..line.size { climbs_within(line, points, at) }

    line.grow_by(pool.to - pool.from, pool.level)
  }

  line
}

spec fn climbs_within(line: [Total], points: [Point], at: Int) -> Bool {
  require 0 < at < line.size <= points.size

  line[at - 1] == line[at] or points[at - 1].total <= line[at - 1] < line[at] <= points[at].total
}

// The pools cover the points up to `end`, in order, and none is lower than the one before it.
spec fn are_pools(pools: [Pool], points: [Point], end: Int) -> Bool {
  (if pools.size == 0 { end == 0 } else { pools[0].from == 0 and pools[pools.size - 1].to == end })
    and (every pool in pools { pool.fits(points) })
    and every later in 1..pools.size {
      pools[later - 1].to == pools[later].from and pools[later - 1].level <= pools[later].level
    }
}

fn pools_of(points: [Point]) -> List<Pool> {
  require points.size < max_stations
  claim are_pools(result, points, points.size)

  var pools = List<Pool>()
  for at, point in points {
    invariant are_pools(pools, points, at)

    var pool = Pool { from: at, to: at + 1, level: point.total }
    while pools.size > 0 and pools[pools.size - 1].level > pool.level {
      invariant are_pools(pools, points, pool.from) and pool.fits(points) and pool.to == at + 1
      decreases pools.size

      pool = joined(pools.remove(pools.size - 1), pool, points)
    }

    pools.push(pool)
  }

  pools
}

fn joined(earlier: Pool, later: Pool, points: [Point]) -> Pool {
  proved require points.size < max_stations and earlier.fits(points) and later.fits(points)
  proved require earlier.to == later.from and earlier.level > later.level
  claim result.fits(points) and result.from == earlier.from and result.to == later.to

  level = median(points[earlier.from..later.to])
  spec first = points[earlier.from..earlier.to]
  spec second = points[later.from..later.to]
  proof median_is_between(first, earlier.level, second, later.level, level)
  Pool { from: earlier.from, to: later.to, level }
}

// Each total weighs as much as the length of road over which it's carried.
fn median(pool: [Point]) -> Total {
  require 0 < pool.size < max_stations
  claim is_median(pool, result)

  sorted = pool.sorted_by(point => point.total)
  var remaining = sorted.sum(point => point.gap)
  for at, point in sorted {
    invariant remaining > 0
    invariant remaining == sorted[at..].sum(it => it.gap) - sorted[..at].sum(it => it.gap)

    remaining -= 2 * point.gap
    if remaining <= 0 {
      proof halfway_is_median(sorted, at)
      proof permutation_sum(sorted, pool, it => lean(it, point.total))
      proof permutation_sum(sorted, pool, it => lean(it, point.total - 1))
      return point.total
    }
  }

  never
}

// This is the lowest level that has at least half of the weight at or below it.
spec fn is_median(pool: [Point], level: Int) -> Bool {
  pool.sum(it => lean(it, level - 1)) < 0 <= pool.sum(it => lean(it, level))
}

spec fn lean(point: Point, level: Int) -> Int {
  if point.total <= level { point.gap } else { -point.gap }
}

proof fn halfway_is_median(sorted: [Point], at: Int) {
  require 0 <= at < sorted.size
  require every it in sorted[..at + 1] { it.total <= sorted[at].total }
  require every it in sorted[at..] { it.total >= sorted[at].total }
  require sorted[..at].sum(it => it.gap) < sorted[at..].sum(it => it.gap)
  require sorted[..at + 1].sum(it => it.gap) >= sorted[at + 1..].sum(it => it.gap)
  claim is_median(sorted, sorted[at].total)

  level = sorted[at].total
  lean_is_bounded(sorted[at..], level - 1)
  lean_is_bounded(sorted[at + 1..], level)
}

proof fn lean_is_bounded(pool: [Point], level: Int) {
  spec weight = pool.sum(it => it.gap)
  spec leaning = pool.sum(it => lean(it, level))
  claim -weight <= leaning <= weight
  claim if pool.all(it => it.total <= level) { leaning == weight }
  claim if pool.all(it => it.total > level) { leaning == -weight }

  if pool.size > 0 { lean_is_bounded(pool[1..], level) }
}

proof fn median_is_between(first: [Point], high: Int, second: [Point], low: Int, level: Int) {
  require is_median(first, high) and is_median(second, low) and low <= high
  require is_median(first + second, level)
  claim low <= level <= high

  // Both parts lean one way at any level below their medians, and the other way above them.
  if level < low {
    sum_le(first, it => lean(it, level), it => lean(it, high - 1))
    sum_le(second, it => lean(it, level), it => lean(it, low - 1))
  } else if level > high {
    sum_le(first, it => lean(it, high), it => lean(it, level - 1))
    sum_le(second, it => lean(it, low), it => lean(it, level - 1))
  }
}

// A station that's still waiting to give soil, or to get it if `amount` is negative.
data Waiting { station: Size, amount: Int where -max_volume <= it <= max_volume }

// Slices each loop between the curve and the line into level bands, from the shortest outward.
pub fn moves_between(totals: [Total], line: [Total]) -> List<Move> {
  require totals.size > 0
  proved require is_balance_line(line, totals)
  proved require every at in 0..totals.size - 1 { rise(totals, at).abs() <= max_volume }
  claim result.size < totals.size
  claim every move in result { move.from < totals.size - 1 and move.to < totals.size - 1 }

  // All that a station has over or lacks is moved, apart from the line's step there.
  claim every at in 0..totals.size - 1 {
    sent(result, at) == max(share(totals, line, at), 0)
      and received(result, at) == max(-share(totals, line, at), 0)
  }

  var moves = List<Move>(), waiting = List<Waiting>()
  for station in 0..totals.size - 1 {
    invariant moves.size + waiting.size <= station
    invariant every move in moves { move.from < station and move.to < station }
    invariant every it in waiting { it.station < station }
    invariant are_alike(waiting)
    invariant waiting.sum(it => it.amount) == totals[station] - line[station]
    invariant every at in 0..totals.size - 1 {
      is_matched(moves, waiting, at, if at < station { share(totals, line, at) } else { 0 })
    }

    var level: Int = totals[station]
    var amount = (totals[station + 1] - line[station + 1]) - (totals[station] - line[station])
    while amount != 0
        and waiting.size > 0
        and (waiting[waiting.size - 1].amount > 0) != (amount > 0) {
      invariant moves.size + waiting.size <= station + if amount == 0 { 1 } else { 0 }
      invariant every move in moves { move.from <= station and move.to <= station }
      invariant every it in waiting { it.station < station }
      invariant are_alike(waiting)
      invariant min(share(totals, line, station), 0)
        <= amount
        <= max(share(totals, line, station), 0)
      invariant level + amount == totals[station] + share(totals, line, station)
      invariant waiting.sum(it => it.amount) + amount == totals[station + 1] - line[station + 1]
      invariant every at in 0..totals.size - 1 {
        is_matched(
          moves,
          waiting,
          at,
          if at < station {
            share(totals, line, at)
          } else if at == station {
            share(totals, line, at) - amount
          } else {
            0
          },
        )
      }

      decreases amount.abs()

      other = waiting.remove(waiting.size - 1)
      step = if amount > 0 { min(amount, -other.amount) } else { max(amount, -other.amount) }
      (from, to) = if step > 0 { (station, other.station) } else { (other.station, station) }
      moves.push(Move { from, to, volume: step.abs(), level: min(level, level + step) })
      level += step
      amount -= step
      if other.amount + step != 0 {
        waiting.push(Waiting { ..other, amount: other.amount + step })
      }
    }

    if amount != 0 { waiting.push(Waiting { station, amount }) }
  }

  proof none_left(waiting)
  moves
}

pub spec fn sent(moves: [Move], at: Int) -> Int {
  moves.sum(move => if move.from == at { move.volume } else { 0 })
}

pub spec fn received(moves: [Move], at: Int) -> Int {
  moves.sum(move => if move.to == at { move.volume } else { 0 })
}

// The soil that a station has to send along the road, or to get if it's negative.
pub spec fn share(totals: [Total], line: [Total], at: Int) -> Int {
  require 0 <= at < totals.size - 1 and line.size == totals.size

  rise(totals, at) - rise(line, at)
}

// This much of a station's share has either been moved or is waiting.
spec fn is_matched(moves: [Move], waiting: [Waiting], at: Int, amount: Int) -> Bool {
  sent(moves, at) + waiting.sum(it => if it.station == at { max(it.amount, 0) } else { 0 })
      == max(amount, 0)
    and received(moves, at)
        + waiting.sum(it => if it.station == at { max(-it.amount, 0) } else { 0 })
      == max(-amount, 0)
}

// A cut and a fill never both wait, since one would have supplied the other.
spec fn are_alike(waiting: [Waiting]) -> Bool {
  (every it in waiting { it.amount > 0 }) or every it in waiting { it.amount < 0 }
}

proof fn none_left(waiting: [Waiting]) {
  require are_alike(waiting)
  claim waiting.sum(it => it.amount).abs() >= waiting.size
}
