// A pencil mark is a player's note to themselves that a face-down filter may have some angle.
import json { Json }
import ./game { RoundNumber }
import ./optics { Angle }
import ./round { turns_in_round }

pub type FilterNumber = Int where 1 <= it <= turns_in_round
pub data Mark { round: RoundNumber, filter: FilterNumber, angle: Angle }

pub Mark is Json

pub fn set_mark(edit marks: List<Mark>, mark: Mark, is_marked: Bool) {
  claim every it: Mark {
    marks.has(it) == (if it == mark { is_marked } else { (old marks).has(it) })
  }

  marks.retain(other => other != mark)
  if is_marked { marks.push(mark) }
}
