// Runs one connection's slices in a task of their own, so that the connection keeps reading and
// answering quick calls meanwhile. Each connection runs one slice at a time, so a client gains
// nothing over the others by sending more calls.
import cores
import tasks
import ./session { Outcome, Slice }

pub shared port Desk = Trays { put_slice, take_slice, put_outcome, take_outcome, has_outcome }

// What the two tasks have left for each other. `changed` is woken when either leaves something.
pub type Trays { changed: tasks.Notify, slice: Slice? = none, outcome: Outcome? = none }

pub fn Trays.new(changed: tasks.Notify) -> Trays { Trays { changed } }

pub fn Trays.put_slice(edit self, take slice: Slice) {
  @slice = slice
  @changed.wake_all()
}

pub fn Trays.take_slice(edit self) -> Slice? { @slice.take() }

pub fn Trays.put_outcome(edit self, take outcome: Outcome) {
  @outcome = outcome
  @changed.wake_all()
}

pub fn Trays.take_outcome(edit self) -> Outcome? { @outcome.take() }

pub fn Trays.has_outcome(self) -> Bool { @outcome is not none }

// Runs until it's canceled.
pub fn run_slices(changed: tasks.Notify, run: concurrent fn(Slice) -> Outcome) {
  while changed.wait_for_item(() => Desk.take_slice()) is :ok(slice) {
    Desk.put_outcome(run(slice))
  }
}

// A slice that panics or runs out of memory fails only its own call.
pub fn run_on_helper_thread(slice: Slice) -> Outcome {
  advanced = tasks.isolated(() => cores.compute(() => slice.run())) catch tasks.StopReport(report) {
    if not tasks.is_canceled() { Log.line("a slice was stopped: {report}") }
    return :stopped
  }

  advanced else :stopped
}
