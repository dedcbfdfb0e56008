// A job as it's written to a file today. Older files are in older_jobs.tests.
import json
import ./helpers { JobSketch, job_of, plans_for }

test "any job comes back from its file as it was, and gets the same plans" (sketch: JobSketch) {
  job = job_of(sketch)
  reopened = json.decode<Job>(json.encode(job))
  expect reopened == job and plans_for(reopened, effort: 2000) == plans_for(job, effort: 2000)
}
