// A correlation: a fitted formula, and the conditions for which it was measured.
import json { Json }
import ./formula { Formula }
import ./groups { Group }

pub type Shape = pipe | plate

// What's the same all over a problem's wall.
pub type WallKind = temperature | flux

// The walls that a correlation is for.
pub type Walls = temperature | flux | either

// What the wall does to the fluid.
pub type Direction = heating | cooling

// Both ends are included, and one may be left open.
pub data Range is Json { group: Group, min: F64? = none, max: F64? = none }
  where min is not none or max is not none, "needs a min or a max",
    not (min is some(low) and max is some(high) and low > high), "has a min above its max"

pub type Ranges = List<Range> where 1 <= it.size <= 20, "must have 1 to 20 ranges"
pub type Percent = F64 where 0.0 <= it <= 100.0, "must be 0 to 100"

pub data Correlation is Json {
  shape: Shape,
  wall: Walls = :temperature,
  nusselt: Formula,  // the mean over the whole wall
  ranges: Ranges,
  only_when: Direction? = none,
  uncertainty_percent: Percent,
}
  where shape is :pipe or not uses_pipe_groups(nusselt, ranges),
    "can't use Gz, L_over_D or mu_over_mu_wall for a plate"

fn uses_pipe_groups(nusselt: Formula, ranges: [Range]) -> Bool {
  nusselt.groups_used.any(group => group.is_for_pipes_only)
    or ranges.any(range => range.group.is_for_pipes_only)
}
