// A job as it's written to a file today. Older files are in older_jobs.tests.
import json
import ./helpers { JobSketch, job_of, plans_for }
import ./visiting { rough_job }

test "any job comes back from its file as it was, and gets the same plans" (sketch: JobSketch) {
  job = job_of(sketch)
  reopened = json.decode<Job>(json.encode(job))
  expect reopened == job and plans_for(reopened, effort: 2000) == plans_for(job, effort: 2000)
}

test "a file can't hold a thickness or an allowance that couldn't be typed" {
  job = Job { ..rough_job(), parts: [Part { ..rough_job().parts[0], thickness: 18 }] }
  (right, wrong) = each(
    (`"thickness":25`, `"thickness":2`),
    (`"thickness":18`, `"thickness":151`),
    (`"end":10`, `"end":51`),
    (`"edge":2`, `"edge":2.5`),
    (`"face":0`, `"face":-1`),
    (`"split":0`, `"split":25`),
  )
  expect json.try_decode<Job>(json.encode(job)) == job
  expect json.try_decode<Job>(json.encode(job).replace(right, wrong)) is none
}
