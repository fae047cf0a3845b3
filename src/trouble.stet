// Why a step doesn't give a place.
import ./geometry { Miss, Vec }
import ./measurement { Wall }
import ./side { Side }

pub type Trouble =
  | miss(Miss)
  | ambiguous(Vec, Vec)
  | wrong_side(broken: List<Side>)
  | only_at_own_point   // The curves meet only at a point that one of them was drawn through.
  | no_direction(Wall)  // Its ends were drawn in the same place.
