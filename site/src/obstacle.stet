// Why a part may be left out of a plan, so that the page can say what would help.
import ./job { Allowances, Job, Part }
import ./survey { Survey }
import ./words { blank_size_of }

pub type Obstacle = too_thin | too_large | splits | blemishes | other_parts

// All but the first speak only of the boards that are thick enough.
pub fn Obstacle.advice(self, part: Part, allowances: Allowances) -> Text {
  for_blank = if allowances.has_trim() {
    " for its {blank_size_of(part, allowances)} blank"
  } else {
    ""
  }

  (thick, on_thick) = if part.thickness is none {
    ("", "")
  } else {
    (" that's thick enough", ", on a board that's thick enough,")
  }

  or_near = if allowances.split > 0 { ", or one that runs on into it" } else { "" }
  match self {
    :too_thin => "No board is thick enough."
    :too_large => "No board{thick} is both long enough and wide enough{for_blank}."
    :splits => "Every place that's large enough{for_blank}{on_thick} has a split in it{or_near}."
    :blemishes => "Every sound place{on_thick} has a blemish on a face that would be seen."
    :other_parts => "The search found no room left. Another board{thick} would help."
  }
}

// Returns what would stand in the way of each of the job's parts, by the part's id.
pub fn obstacles_of(job: Job) -> Map<Int, Obstacle> {
  surveys = job.boards.map(board => Survey.of(board, job.shop.allowances))
  Map.of(job.parts, part => (part.id, obstacle_of(surveys, part, job.shop.allowances)))
}

fn obstacle_of(surveys: [Survey], part: Part, allowances: Allowances) -> Obstacle {
  if not surveys.any(it => it.is_thick_enough(part)) { return :too_thin }
  if fits_alone(surveys, part) { return :other_parts }
  if fits_alone(surveys, Part { ..part, seen: :neither }) { return :blemishes }
  (length, width) = allowances.blank_of(part)
  is_small_enough = surveys.any(
    it => it.is_thick_enough(part) and length <= it.whole.length() and width <= it.whole.width()
  )
  if is_small_enough { :splits } else { :too_large }
}

fn fits_alone(surveys: [Survey], part: Part) -> Bool { surveys.any(it => it.could_give(part)) }
