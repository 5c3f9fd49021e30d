// Decides which cut supplies which fill, in the way that it's done on a mass diagram.
//
// The curve is the running total of surplus soil. A level line drawn through it cuts off loops in
// which the cut and the fill are equal, and each loop's area is its volume times its distance. This
// file proposes the moves, and hauls.stet holds each one to the soil that's really there.
must only panic explicitly

import ./pools { Point, closest_rising_line }
import ./survey { Gap, max_stations }
import ./volumes { Total, Volume, max_volume }

// Soil that goes from one station to another, by their positions in the survey. On the diagram it's
// a band that's `volume` high, with its lower edge at `level`.
pub data Move { from: Size, to: Size, volume: Volume, level: Int }

// Returns the total before the first station, and then after each one.
pub fn running_totals(surpluses: [Int]) -> List<Total> {
  require surpluses.size <= max_stations
  proved require surpluses.all(surplus => -max_volume <= surplus <= max_volume)
  claim result.size == surpluses.size + 1
  claim every index, total in result { total == surpluses[..index].sum() }
  claim every at, surplus in surpluses { rise(result, at) == surplus }

  var totals: List<Total> = [0]
  for index, surplus in surpluses {
    invariant -index * max_volume <= totals[index] <= index * max_volume

    totals.push(totals[index] + surplus)
  }

  totals
}

// What a curve or a line gains across one station.
pub spec fn rise(levels: [Total], at: Int) -> Int {
  require 0 <= at < levels.size - 1

  levels[at + 1] - levels[at]
}

// The line joins the curve's ends. It only steps toward the last total, and never by more than that
// station has to spare, or lacks.
pub spec fn is_balance_line(line: [Total], totals: [Total]) -> Bool {
  require totals.size > 0

  last = totals[totals.size - 1]
  line.size == totals.size
    and line[0] == totals[0]
    and line[line.size - 1] == last
    and every at in 0..totals.size - 1 {
      rise(line, at) == 0
        or (last > 0 and 0 < rise(line, at) <= rise(totals, at))
        or (last < 0 and rise(totals, at) <= rise(line, at) < 0)
    }
}

// Returns the height of the balance line beside each total. The line starts at zero and ends at the
// last total, so it steps up where spare soil is tipped, or down where soil is brought in. It keeps
// as close to the curve as it can, which makes the hauling least.
pub fn balance_line(totals: [Total], gaps: [Gap]) -> List<Total> {
  require 0 < gaps.size < max_stations and totals.size == gaps.size + 2 and totals[0] == 0
  claim is_balance_line(result, totals)

  if totals[totals.size - 1] >= 0 { return rising_line(totals, gaps) }
  upside_down(rising_line(upside_down(totals), gaps))
}

fn upside_down(levels: [Total]) -> List<Total> { levels.map(level => -level) }

fn rising_line(totals: [Total], gaps: [Gap]) -> List<Total> {
  require 0 < gaps.size < max_stations and totals.size == gaps.size + 2 and totals[0] == 0
  require totals[totals.size - 1] >= 0
  claim is_balance_line(result, totals)

  last = totals[totals.size - 1]
  points = List.filled_by(gaps.size, index => Point { total: totals[index + 1], gap: gaps[index] })
  levels = closest_rising_line(points)
  List.filled_by(totals.size, index => {
    if index == 0 {
      0
    } else if index > levels.size {
      last
    } else {
      levels[index - 1].clamp(0, last)
    }
  })
}

// A station that's still waiting to give soil, or to get it if `amount` is negative.
data Waiting { station: Size, amount: Int where -max_volume <= it <= max_volume }

// Slices each loop between the curve and the line into level bands, from the shortest outward.
pub fn moves_between(totals: [Total], line: [Total]) -> List<Move> {
  require totals.size > 0
  proved require is_balance_line(line, totals)
  proved require every at in 0..totals.size - 1 { rise(totals, at).abs() <= max_volume }
  claim result.size < totals.size
  claim every move in result { move.from < totals.size - 1 and move.to < totals.size - 1 }

  // All that a station has over or lacks is moved, apart from the line's step there.
  claim every at in 0..totals.size - 1 {
    sent(result, at) == max(share(totals, line, at), 0)
      and received(result, at) == max(-share(totals, line, at), 0)
  }

  var moves = List<Move>(), waiting = List<Waiting>()
  for station in 0..totals.size - 1 {
    invariant moves.size + waiting.size <= station
    invariant every move in moves { move.from < station and move.to < station }
    invariant every it in waiting { it.station < station }
    invariant are_alike(waiting)
    invariant waiting.sum(it => it.amount) == totals[station] - line[station]
    invariant every at in 0..totals.size - 1 {
      is_matched(moves, waiting, at, if at < station { share(totals, line, at) } else { 0 })
    }

    var level: Int = totals[station]
    var amount = (totals[station + 1] - line[station + 1]) - (totals[station] - line[station])
    spec own = amount
    while amount != 0
        and waiting.size > 0
        and (waiting[waiting.size - 1].amount > 0) != (amount > 0) {
      invariant moves.size + waiting.size <= station + if amount == 0 { 1 } else { 0 }
      invariant every move in moves { move.from <= station and move.to <= station }
      invariant every it in waiting { it.station < station }
      invariant are_alike(waiting)
      invariant min(own, 0) <= amount <= max(own, 0) and level + amount == totals[station] + own
      invariant waiting.sum(it => it.amount) + amount == totals[station + 1] - line[station + 1]
      invariant is_matched(moves, waiting, station, own - amount)
      invariant every at in 0..station { is_matched(moves, waiting, at, share(totals, line, at)) }
      invariant every at in station + 1..totals.size - 1 { is_matched(moves, waiting, at, 0) }
      decreases amount.abs()

      other = waiting.remove(waiting.size - 1)
      step = if amount > 0 { min(amount, -other.amount) } else { max(amount, -other.amount) }
      (from, to) = if step > 0 { (station, other.station) } else { (other.station, station) }
      moves.push(Move { from, to, volume: step.abs(), level: min(level, level + step) })
      level += step
      amount -= step
      if other.amount + step != 0 {
        waiting.push(Waiting { ..other, amount: other.amount + step })
      }
    }

    if amount != 0 { waiting.push(Waiting { station, amount }) }
  }

  proof none_left(waiting)
  moves
}

pub spec fn sent(moves: [Move], at: Int) -> Int {
  moves.sum(move => if move.from == at { move.volume } else { 0 })
}

pub spec fn received(moves: [Move], at: Int) -> Int {
  moves.sum(move => if move.to == at { move.volume } else { 0 })
}

// The soil that a station has to send along the road, or to get if it's negative.
pub spec fn share(totals: [Total], line: [Total], at: Int) -> Int {
  require 0 <= at < totals.size - 1 and line.size == totals.size

  rise(totals, at) - rise(line, at)
}

// This much of a station's share has either been moved or is waiting.
spec fn is_matched(moves: [Move], waiting: [Waiting], at: Int, amount: Int) -> Bool {
  sent(moves, at) + waiting.sum(it => if it.station == at { max(it.amount, 0) } else { 0 })
      == max(amount, 0)
    and received(moves, at)
        + waiting.sum(it => if it.station == at { max(-it.amount, 0) } else { 0 })
      == max(-amount, 0)
}

// A cut and a fill never both wait, since one would have supplied the other.
spec fn are_alike(waiting: [Waiting]) -> Bool {
  (every it in waiting { it.amount > 0 }) or every it in waiting { it.amount < 0 }
}

proof fn none_left(waiting: [Waiting]) {
  require are_alike(waiting)
  claim waiting.sum(it => it.amount).abs() >= waiting.size
}
