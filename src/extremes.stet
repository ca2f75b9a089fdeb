// Of any set of junctions that share a home, only the highest, the lowest and the farthest can be
// the one that a round keeps. So those stand for the whole set.
import big
import ./limits { Kept, Survey }

// `rise` is how far the junction goes in the direction that's being compared, up or down.
data Spot { junction: Size, rise: big.Integer, distance: big.Integer }

// A limit that wasn't given has no spots.
pub type Extremes {
  highest: Spot? = none,
  lowest: Spot? = none,
  farthest: Spot? = none,  // of those that have demand, each with a rise of 0
  has_big_consumer: Bool = false,
}

pub fn Extremes.empty() -> Extremes { Extremes {} }

// Distances are measured from the junction itself, and heights from an elevation of 0.
pub fn Extremes.of(junction: Size, survey: Survey) -> Extremes {
  zero = big.Integer.from_int(0)
  here = Spot { junction, rise: zero, distance: zero }
  var extremes = Extremes { has_big_consumer: survey.is_big_consumer(junction) }
  if survey.elevations.limit is not none {
    elevation = survey.elevations.amounts[junction]
    extremes.highest = Spot { ..here, rise: elevation }
    extremes.lowest = Spot { ..here, rise: elevation.neg() }
  }

  if survey.lengths.limit is not none and survey.has_demand(junction) { extremes.farthest = here }
  extremes
}

// Both sets have to be measured from the same place.
pub fn Extremes.include(edit self, other: Extremes) {
  if outranks(other.highest, @highest) { @highest = other.highest }
  if outranks(other.lowest, @lowest) { @lowest = other.lowest }
  if outranks(other.farthest, @farthest) { @farthest = other.farthest }
  if other.has_big_consumer { @has_big_consumer = true }
}

pub fn Extremes.farther_by(take self, length: big.Integer) -> Extremes {
  if edit @highest is some(spot) { spot.distance = spot.distance.add(length) }
  if edit @lowest is some(spot) { spot.distance = spot.distance.add(length) }
  if edit @farthest is some(spot) { spot.distance = spot.distance.add(length) }
  self
}

// Measures heights from this junction, in place of 0.
pub fn Extremes.level_with(take self, home: Size, survey: Survey) -> Extremes {
  elevation = survey.elevations.amounts[home]
  if edit @highest is some(spot) { spot.rise = spot.rise.sub(elevation) }
  if edit @lowest is some(spot) { spot.rise = spot.rise.add(elevation) }
  self
}

// What a group keeps for height or distance, given that each junction is measured from its home. A
// group that has a big consumer keeps that instead.
pub fn Extremes.choice(self, survey: Survey) -> Kept? {
  if @has_big_consumer { return none }

  steepest = if outranks(@lowest, @highest) { @lowest } else { @highest }
  if steepest is some(spot) and not survey.elevations.allows(spot.rise) {
    return Kept { junction: spot.junction, reason: :height }
  }

  spot = try @farthest
  if survey.lengths.allows(spot.distance) { return none }
  Kept { junction: spot.junction, reason: :distance }
}

// A tie in height goes to the farther, and then to the one that's listed first.
fn outranks(one: Spot?, other: Spot?) -> Bool {
  some(spot) = one else return false
  some(rival) = other else return true
  by_rise = spot.rise.compare(rival.rise)
  if by_rise != 0 { return by_rise > 0 }

  by_distance = spot.distance.compare(rival.distance)
  if by_distance != 0 { by_distance > 0 } else { spot.junction < rival.junction }
}
