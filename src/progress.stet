// Tells the client how far its jobs have got.
part of session

// A progress notice is sent when a job has gained this many percent since the last one.
const progress_step = 5

// Returns none if there's too little to report. A job that outruns its estimate stays at 99.
fn Job.new_percent(edit self) -> Int? {
  percent = (100.0 * @calculation.spent() / @calculation.estimate.cost).to_int_clamped(0, 99)
  if percent < @reported_percent + progress_step { return none }
  @reported_percent = percent
  percent
}

// Says again how far the oldest job has got.
pub fn Session.repeat_progress(edit self) {
  if @jobs.first() is some(job) { @outbox.report_progress(job.id(), job.reported_percent) }
}
