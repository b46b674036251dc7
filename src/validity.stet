// Whether a correlation applies to a flow, and if it doesn't, why not.
import json { Json }
import ./correlation { Correlation, Direction, Range, Shape, WallKind }
import ./groups { Group, Groups }
import ./units { rounding_at }

// All that a correlation is judged by. There's no direction if the wall and the fluid are equally
// warm, or if the flux is zero.
pub data Conditions is Json { shape: Shape, wall: WallKind, direction: Direction?, groups: Groups }

// Anything else is no physical result, and could overflow what's worked out from it.
pub type Nusselt = F64 where 1e-9 <= it <= 1e12

// A condition that a correlation failed.
pub type Unmet =
  | shape(Needs<Shape>)
  | wall(Needs<WallKind>)
  | direction(Needs<Direction>)
  | known_value(Needs<Group>)
  | range(OutOfRange)
  | usable_result

pub data Needs<T> { needs: T }
pub data OutOfRange { value: F64, range: Range }
pub Unmet is Json { tag = :member("condition") }

pub type Verdict = valid(Nusselt) | rejected(Unmet)

// A group is worked out in floats, so one that's within a part in 1e12 of an end is at that end.
spec fn is_inside(value: F64, range: Range) -> Bool {
  (if range.min is some(low) { low - 1e-12 * low.abs() <= value })
    and (if range.max is some(high) { value <= high + 1e-12 * high.abs() })
}

pub spec fn is_for_wall(correlation: Correlation, wall: WallKind) -> Bool {
  match correlation.wall {
    :temperature => wall is :temperature
    :flux => wall is :flux
    :either => true
  }
}

pub spec fn is_valid(correlation: Correlation, conditions: Conditions) -> Bool {
  correlation.shape == conditions.shape
    and is_for_wall(correlation, conditions.wall)
    and (correlation.only_when is none or correlation.only_when == conditions.direction)
    and (every range in correlation.ranges {
      conditions.groups.get(range.group) is some(value) and is_inside(value, range)
    })
    and has_usable_result(correlation, conditions)
}

spec fn has_usable_result(correlation: Correlation, conditions: Conditions) -> Bool {
  correlation.nusselt.value(conditions.groups) is some(value) and 1e-9 <= value <= 1e12
}

// Whether `unmet` is a condition of this correlation, and the flow doesn't meet it.
pub spec fn really_fails(correlation: Correlation, conditions: Conditions, unmet: Unmet) -> Bool {
  match unmet {
    :shape(shape) => shape.needs == correlation.shape and shape.needs != conditions.shape
    :wall(wall) =>
      is_for_wall(correlation, wall.needs) and not is_for_wall(correlation, conditions.wall)
    :direction(direction) =>
      correlation.only_when == direction.needs and conditions.direction != direction.needs
    :known_value(group) => conditions.groups.get(group.needs) is none
      and (correlation.nusselt.groups_used.has(group.needs)
        or any range in correlation.ranges { range.group == group.needs })
    :range(out) => (any range in correlation.ranges { identical(range, out.range) })
      and identical(conditions.groups.get(out.range.group), some(out.value))
      and not is_inside(out.value, out.range)
    :usable_result => not has_usable_result(correlation, conditions)
  }
}

// Returns the correlation's Nusselt number, or else the first condition that it fails.
pub fn judge(correlation: Correlation, conditions: Conditions) -> Verdict {
  claim (result is :valid(_)) == is_valid(correlation, conditions)
  claim if result is :valid(nusselt) { correlation.nusselt.value(conditions.groups) == nusselt }
  claim if result is :rejected(unmet) { really_fails(correlation, conditions, unmet) }

  if wrong_kind(correlation, conditions) is some(unmet) { return :rejected(unmet) }
  for range in correlation.ranges {
    value = conditions.groups.get(range.group)
      else return :rejected(:known_value(Needs { needs: range.group }))
    if not contains(range, value) { return :rejected(:range(OutOfRange { value, range })) }
  }

  if nusselt_from(correlation, conditions) is some(nusselt) { return :valid(nusselt) }
  missing =
    correlation.nusselt.groups_used.first_where(group => conditions.groups.get(group) is none)
  :rejected(
    if missing is some(group) { :known_value(Needs { needs: group }) } else { :usable_result }
  )
}

// Whether nothing but the bounds of its ranges could rule the correlation out.
pub spec fn can_stretch(correlation: Correlation, conditions: Conditions) -> Bool {
  correlation.shape == conditions.shape
    and is_for_wall(correlation, conditions.wall)
    and (correlation.only_when is none or correlation.only_when == conditions.direction)
    and (every range in correlation.ranges { conditions.groups.get(range.group) is not none })
    and has_usable_result(correlation, conditions)
}

// Uses a correlation whatever its ranges say. Returns how far outside them the flow is, and the
// Nusselt number, or none if something besides a range rules the correlation out.
pub fn stretch(correlation: Correlation, conditions: Conditions) -> (F64, Nusselt)? {
  claim (result is not none) == can_stretch(correlation, conditions)
  claim if result is some((_, nusselt)) { correlation.nusselt.value(conditions.groups) == nusselt }

  if wrong_kind(correlation, conditions) is not none { return none }
  var distance = 0.0
  for range in correlation.ranges {
    distance += relative_distance(range, try conditions.groups.get(range.group))
  }

  (distance, try nusselt_from(correlation, conditions))
}

// It's relative, so that a miss in Re can be added to one in Pr. Every group is above zero.
fn relative_distance(range: Range, value: F64) -> F64 {
  if range.min is some(low) and value < low { return 1.0 - value / low }
  if range.max is some(high) and value > high { return 1.0 - high / value }
  0.0
}

fn wrong_kind(correlation: Correlation, conditions: Conditions) -> Unmet? {
  if correlation.shape != conditions.shape { return :shape(Needs { needs: correlation.shape }) }
  match (correlation.wall, conditions.wall) {
    (:temperature, :flux) => return :wall(Needs { needs: :temperature })
    (:flux, :temperature) => return :wall(Needs { needs: :flux })
    else => {}
  }

  needs = try correlation.only_when
  if conditions.direction != needs { :direction(Needs { needs }) } else { none }
}

fn contains(range: Range, value: F64) -> Bool {
  (range.min is none or range.min is some(low) and value >= low - rounding_at(low))
    and (range.max is none or range.max is some(high) and value <= high + rounding_at(high))
}

fn nusselt_from(correlation: Correlation, conditions: Conditions) -> Nusselt? {
  Nusselt.of(try correlation.nusselt.value(conditions.groups))
}

pub fn Unmet.explanation(self) -> Text {
  match self {
    :shape(shape) => "It's for a {shape.needs.name}."
    :wall(Needs { needs: :temperature }) => "It's only for a wall with a uniform temperature."
    :wall(Needs { needs: :flux }) => "It's only for a wall with a uniform heat flux."
    :direction(direction) => "It's only for {direction.needs.name} the fluid."
    :known_value(group) =>
      "It needs {group.needs.symbol}, but the wall's temperature is outside the fluid's table."
    :range(out) => "It needs {inequality(out.range)}."
    :usable_result => "Its formula gives no usable Nusselt number here."
  }
}

fn inequality(range: Range) -> Text {
  low = range.min.map(bound => "{bound} <= ") else ""
  high = range.max.map(bound => " <= {bound}") else ""
  "{low}{range.group.symbol}{high}"
}
