// Why a part may be left out of a plan, so that the page can say what would help.
import ./geometry { Mm }
import ./job { Job, Part }
import ./survey { Survey }

pub table Obstacle | advice: Str {
  too_large        | "No board is both long enough and wide enough."
  splits           | "Every place that's large enough has a split in it."
  blemishes        | "Every sound place has a blemish on a face that would be seen."
  other_parts      | "The search found no room left. Another board would help."
}

// Returns what would stand in the way of each of the job's parts, by the part's id.
pub fn obstacles_of(job: Job) -> Map<Int, Obstacle> {
  surveys = job.boards.map(board => Survey.of(board))
  Map.of(job.parts, part => (part.id, obstacle_of(surveys, part)))
}

fn obstacle_of(surveys: [Survey], part: Part) -> Obstacle {
  if fits_alone(surveys, part) { return :other_parts }
  if fits_alone(surveys, Part { ..part, seen: :neither }) { return :blemishes }
  is_small_enough =
    surveys.any(it => Mm(part.length) <= it.whole.length() and Mm(part.width) <= it.whole.width())
  if is_small_enough { :splits } else { :too_large }
}

fn fits_alone(surveys: [Survey], part: Part) -> Bool { surveys.any(it => it.could_give(part)) }
