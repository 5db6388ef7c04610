// A route's legs, in the units and to the places that a sailor reads.
import ./position { Position }
import ./rhumb

const meters_per_nautical_mile = 1_852.0

// In degrees clockwise from true north.
pub type Course = Decimal(2) where 0 <= it < 360
pub type NauticalMiles = Decimal(3)

// A leg that goes nowhere has no course.
pub data Leg { course: Course?, distance: NauticalMiles }

pub fn between(from: Position, to: Position) -> Leg {
  claim result.distance >= 0
  claim if from == to { result.distance == 0 and result.course is none }

  line = rhumb.between(from, to)
  thousandths = (line.meters / meters_per_nautical_mile * 1_000.0).round().to_int(low: 0)
    else panic("a rhumb line has a finite length")
  Leg {
    course: line.course.map(degrees => rounded_course(degrees)),
    distance: NauticalMiles.units(thousandths),
  }
}

// A course that rounds up to 360.00° is 0.00°.
fn rounded_course(degrees: F64) -> Course {
  hundredths = (degrees * 100.0).round().to_int(0, 36_000) else panic("a course is from 0° to 360°")
  Course.units(hundredths % 36_000)
}

// Returns the leg from each stop to the next.
pub fn along(stops: [Position]) -> List<Leg> {
  claim result.size == max(stops.size - 1, 0)
  claim every at, leg in result { leg == between(stops[at], stops[at + 1]) }

  var legs = List<Leg>()
  for at in 1..stops.size { legs.push(between(stops[at - 1], stops[at])) }
  legs
}

// This adds the rounded distances, so that it agrees with a sum that's done on the chart table.
pub fn total(legs: [Leg]) -> NauticalMiles {
  claim if legs.all(leg => leg.distance >= 0) { result >= 0 }

  legs.sum(leg => leg.distance)
}
