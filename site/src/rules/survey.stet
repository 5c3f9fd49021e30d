// What the technician measured on the hillside.
import fields
import json { Json }

pub const max_stations = 200

pub type Tenths = Decimal(1)
pub type Hundredths = Decimal(2)

// In metres along the road.
pub type Distance = Tenths where 0 <= it <= 2000

// The distance from a station to the next, in tenths of a metre.
pub type Gap = Int where 1 <= it <= 20_000

// In metres above any datum.
pub type Ground = Hundredths where -500 <= it <= 5000

// In percent. It's positive where the ground climbs away from the centre line.
pub type SideSlope = Int where -200 <= it <= 200

// In metres below the surface, where 0 is bare rock.
pub type RockDepth = Hundredths where 0 <= it <= 30

// In percent. It's positive where the road climbs toward the greater distances.
pub type Grade = Tenths where -25 <= it <= 25

// As seen by someone who walks toward the greater distances.
pub type Hand = left | right

pub fn Hand.other(self) -> Hand {
  if self == :left { :right } else { :left }
}

// A station with a `new_grade` is a break, and that grade holds until the next one.
pub data Station {
  key id: Int,
  distance: Distance,
  ground: Ground,
  left: SideSlope,
  right: SideSlope,
  rock: RockDepth? = none,
  new_grade: Grade? = none,
}

pub Station is fields.Fields

pub fn Station.slope(self, hand: Hand) -> SideSlope {
  if hand == :left { @left } else { @right }
}

pub type Refusal = too_few | too_many | same_distance(Distance) | no_room

pub fn Refusal.message(self) -> Text {
  match self {
    :too_few => "A road needs at least two stations."
    :too_many => "A road can have up to {max_stations} stations."
    :same_distance(distance) => "There can't be two stations at {distance} m."
    :no_room => "The last station is at 2,000 m, which is as far as a road can go."
  }
}

pub type Survey { pub readonly stations: List<Station> }
  claim 2 <= @stations.size <= max_stations
  // The stations are in order, so no length of road is negative or counted twice.
  claim every later in 1..@stations.size {
    @stations[later - 1].distance < @stations[later].distance
  }

pub Survey is Json

// Takes the stations in any order.
pub fn Survey.of(take stations: List<Station>) -> Survey {
  claim never panics
  claim if succeeds { is_permutation(result.stations, old stations) }

  // A survey is refused only for one of these reasons.
  spec given = old stations
  spec are_apart = every later in 0..given.size {
    every earlier in 0..later { given[earlier].distance != given[later].distance }
  }

  claim succeeds == (2 <= given.size <= max_stations and are_apart)

  if stations.size < 2 { fail Refusal.too_few }
  if stations.size > max_stations { fail Refusal.too_many }
  stations.sort_by(station => station.distance.units)
  for later in 1..stations.size {
    distance = stations[later].distance
    if stations[later - 1].distance == distance { fail Refusal.same_distance(distance) }
  }

  Survey { stations }
}

pub fn Survey.first(self) -> Station { @stations[0] }

pub fn Survey.last(self) -> Station { @stations[@stations.size - 1] }

// Returns the survey with this station in place of the one that has its id.
pub fn Survey.changing(self, changed: Station) -> Survey {
  // No other station's readings are lost.
  claim if succeeds {
    result.stations.size == @stations.size and every it in @stations {
      result.stations.has(if it.id == changed.id { changed } else { it })
    }
  }

  Survey.of(@stations.map(station => if station.id == changed.id { changed } else { station }))
}

pub fn Survey.with_new_grade(self, index: Size, new_grade: Grade?) -> Survey {
  require index < @stations.size

  var stations = copy @stations
  stations[index].new_grade = new_grade
  Survey { stations }
}

pub fn Survey.removing(self, id: Int) -> Survey {
  Survey.of(@stations.filter(station => station.id != id))
}

// Returns the survey with a copy of its last station, as far on as the last gap where that fits.
// The copy isn't a break.
pub fn Survey.extended(self) -> Survey {
  last = @last()
  if last.distance == 2000 { fail Refusal.no_room }
  gap = last.distance - @stations[@stations.size - 2].distance
  id = (@stations.map(station => station.id).max() else 0) + 1
  distance = min(last.distance + gap, 2000)
  Survey.of(copy @stations + [Station { ..last, id, distance, new_grade: none }])
}
