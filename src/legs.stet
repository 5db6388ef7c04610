// A route's legs, in the units and to the places that a sailor reads.
import json { Json }
import ./position { Position }
import ./rhumb

const meters_per_nautical_mile = 1_852.0

// In degrees clockwise from true north.
pub type Course = Decimal(2) where 0 <= it < 360
pub type NauticalMiles = Decimal(3)

// A leg that goes nowhere has no course.
pub data Leg { course: Course?, distance: NauticalMiles }

pub Leg is Json {
  writes_null = true
  course as "true_course"
  distance as "distance_nm"
}

pub fn between(from: Position, to: Position) -> Leg {
  claim result.distance >= 0
  claim if from == to { result.distance == 0 and result.course is none }
  claim (result.course is none) == is_one_place(from, to)
  claim if result.course is none { result.distance == 0 }
  claim if result.course is some(course) { heads_toward(course, from, to) }

  line = rhumb.between(from, to)
  thousandths = (line.meters / meters_per_nautical_mile * 1_000.0).round().to_int(low: 0)
    else panic("a rhumb line has a finite length")
  Leg {
    course: line.course.map(degrees => rounded_course(degrees)),
    distance: NauticalMiles.units(thousandths),
  }
}

spec fn is_one_place(a: Position, b: Position) -> Bool {
  a.latitude == b.latitude
    and (a.latitude.abs() == 90_000_000 or (a.longitude - b.longitude) % 360_000_000 == 0)
}

// The course is in the right quarter of the compass, for the short way round.
pub spec fn heads_toward(course: Course, from: Position, to: Position) -> Bool {
  goes_east = (to.longitude - from.longitude).floor_mod(360_000_000) <= 180_000_000
  goes_south = to.latitude < from.latitude
  (if goes_east { course <= 180 } else { course >= 180 or course == 0 })
    and (if goes_south { 90 <= course <= 270 } else { course <= 90 or course >= 270 })
}

// A leg is as long as one that sails east from Greenwich by the short way's longitude, and so never
// crosses the antimeridian.
pub proof fn distance_is_the_short_way(from: Position, to: Position) {
  spec span = position.longitude_difference(from.longitude, to.longitude).abs()
  spec start = Position { ..from, longitude: 0 }
  spec end = Position { ..to, longitude: span }
  claim if between(from, to) returns leg and between(start, end) returns direct {
    leg.distance == direct.distance
  }
}

// A course that rounds up to 360.00° is 0.00°.
fn rounded_course(degrees: F64) -> Course {
  claim if 0.0 <= degrees <= 90.0 { result <= 90 }
  claim if 90.0 <= degrees <= 180.0 { 90 <= result <= 180 }
  claim if 180.0 <= degrees <= 270.0 { 180 <= result <= 270 }
  claim if 270.0 <= degrees <= 360.0 { result >= 270 or result == 0 }

  hundredths = (degrees * 100.0).round().to_int(0, 36_000) else panic("a course is from 0° to 360°")
  prove if degrees <= 270.0 { hundredths <= 27_000 }
  Course.units(hundredths % 36_000)
}

// Returns the leg from each stop to the next.
pub fn along(stops: [Position]) -> List<Leg> {
  claim result.size == max(stops.size - 1, 0)
  claim every at, leg in result { leg == between(stops[at], stops[at + 1]) }
  claim every at, leg in result {
    if leg.course is some(course) { heads_toward(course, stops[at], stops[at + 1]) }
  }

  var legs = List<Leg>()
  for at in 1..stops.size { legs.push(between(stops[at - 1], stops[at])) }
  legs
}

// This adds the rounded distances, so that it agrees with a sum that's done on the chart table.
pub fn total(legs: [Leg]) -> NauticalMiles {
  claim if legs.all(leg => leg.distance >= 0) { result >= 0 }

  legs.sum(leg => leg.distance)
}
