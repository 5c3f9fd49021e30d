// Finds the line that never falls and keeps closest to a curve, by pooling neighbouring points.
must only panic explicitly

import ./survey { Gap, max_stations }
import ./volumes { Total }

pub data Point { total: Total, gap: Gap }

// The points from `from` up to `to`, which share one level.
data Pool { from: Size, to: Size, level: Total }

// A pool's level is its median, and the curve falls through that level between the pool's ends.
spec fn Pool.fits(self, points: [Point]) -> Bool {
  @from < @to <= points.size
    and is_median(points[@from..@to], @level)
    and points[@from].total >= @level >= points[@to - 1].total
}

// Neighbours that would make the line fall are pooled, and share their median.
pub fn closest_rising_line(points: [Point]) -> List<Total> {
  require 0 < points.size < max_stations
  claim result.size == points.size

  // The line only climbs where the curve climbs past it.
  claim result[0] <= points[0].total and points[points.size - 1].total <= result[points.size - 1]
  claim every at in 1..points.size { climbs_within(result, points, at) }

  var line = List<Total>()
  pools = pools_of(points)
  for index, pool in pools {
    invariant line.size == if index == 0 { 0 } else { pools[index - 1].to }
    invariant index == 0
      or (line[0] <= points[0].total and line[line.size - 1] == pools[index - 1].level)

    // The line is level within a pool, so it can only climb from one pool's end to the next's
    // start.
    invariant every at in 1..line.size { climbs_within(line, points, at) }

    line.grow_by(pool.to - pool.from, pool.level)
  }

  line
}

pub spec fn climbs_within(line: [Total], points: [Point], at: Int) -> Bool {
  require 0 < at < line.size <= points.size

  line[at - 1] == line[at] or points[at - 1].total <= line[at - 1] < line[at] <= points[at].total
}

// The pools cover the points up to `end`, in order, and none is lower than the one before it.
spec fn are_pools(pools: [Pool], points: [Point], end: Int) -> Bool {
  (if pools.size == 0 { end == 0 } else { pools[0].from == 0 and pools[pools.size - 1].to == end })
    and (every pool in pools { pool.fits(points) })
    and every later in 1..pools.size {
      pools[later - 1].to == pools[later].from and pools[later - 1].level <= pools[later].level
    }
}

fn pools_of(points: [Point]) -> List<Pool> {
  require points.size < max_stations
  claim are_pools(result, points, points.size)

  var pools = List<Pool>()
  for at, point in points {
    invariant are_pools(pools, points, at)

    var pool = Pool { from: at, to: at + 1, level: point.total }
    while pools.size > 0 and pools[pools.size - 1].level > pool.level {
      invariant are_pools(pools, points, pool.from) and pool.fits(points) and pool.to == at + 1
      decreases pools.size

      pool = joined(pools.remove(pools.size - 1), pool, points)
    }

    pools.push(pool)
  }

  pools
}

fn joined(earlier: Pool, later: Pool, points: [Point]) -> Pool {
  proved require points.size < max_stations and earlier.fits(points) and later.fits(points)
  proved require earlier.to == later.from and earlier.level > later.level
  claim result.fits(points) and result.from == earlier.from and result.to == later.to

  level = median(points[earlier.from..later.to])
  spec first = points[earlier.from..earlier.to]
  spec second = points[later.from..later.to]
  proof median_is_between(first, earlier.level, second, later.level, level)
  Pool { from: earlier.from, to: later.to, level }
}

// Each total weighs as much as the length of road over which it's carried.
fn median(pool: [Point]) -> Total {
  require 0 < pool.size < max_stations
  claim is_median(pool, result)

  sorted = pool.sorted_by(point => point.total)
  var remaining = sorted.sum(point => point.gap)
  for at, point in sorted {
    invariant remaining > 0
    invariant remaining == sorted[at..].sum(it => it.gap) - sorted[..at].sum(it => it.gap)

    remaining -= 2 * point.gap
    if remaining <= 0 {
      proof halfway_is_median(sorted, at)
      proof permutation_sum(sorted, pool, it => lean(it, point.total))
      proof permutation_sum(sorted, pool, it => lean(it, point.total - 1))
      return point.total
    }
  }

  never
}

// This is the lowest level that has at least half of the weight at or below it.
spec fn is_median(pool: [Point], level: Int) -> Bool {
  pool.sum(it => lean(it, level - 1)) < 0 <= pool.sum(it => lean(it, level))
}

spec fn lean(point: Point, level: Int) -> Int {
  if point.total <= level { point.gap } else { -point.gap }
}

proof fn halfway_is_median(sorted: [Point], at: Int) {
  require 0 <= at < sorted.size
  require every it in sorted[..at + 1] { it.total <= sorted[at].total }
  require every it in sorted[at..] { it.total >= sorted[at].total }
  require sorted[..at].sum(it => it.gap) < sorted[at..].sum(it => it.gap)
  require sorted[..at + 1].sum(it => it.gap) >= sorted[at + 1..].sum(it => it.gap)
  claim is_median(sorted, sorted[at].total)

  level = sorted[at].total
  lean_is_bounded(sorted[at..], level - 1)
  lean_is_bounded(sorted[at + 1..], level)
}

proof fn lean_is_bounded(pool: [Point], level: Int) {
  spec weight = pool.sum(it => it.gap)
  spec leaning = pool.sum(it => lean(it, level))
  claim -weight <= leaning <= weight
  claim if pool.all(it => it.total <= level) { leaning == weight }
  claim if pool.all(it => it.total > level) { leaning == -weight }

  if pool.size > 0 { lean_is_bounded(pool[1..], level) }
}

proof fn median_is_between(first: [Point], high: Int, second: [Point], low: Int, level: Int) {
  require is_median(first, high) and is_median(second, low) and low <= high
  require is_median(first + second, level)
  claim low <= level <= high

  // Both parts lean one way at any level below their medians, and the other way above them.
  if level < low {
    sum_le(first, it => lean(it, level), it => lean(it, high - 1))
    sum_le(second, it => lean(it, level), it => lean(it, low - 1))
  } else if level > high {
    sum_le(first, it => lean(it, high), it => lean(it, level - 1))
    sum_le(second, it => lean(it, low), it => lean(it, level - 1))
  }
}
