// Runs one connection's slices in a task of their own, so that the connection keeps reading and
// answering quick calls meanwhile. Each connection runs one turn's slices at a time, so a client
// gains nothing over the others by sending more calls.
import cores
import tasks
import ./slices { Outcome, Slice }

pub shared port Desk = Trays {
  put_slices,
  take_slices,
  put_outcomes,
  take_outcomes,
  announce_shutdown,
  is_shutting_down,
  has_news,
}

// What a connection's tasks have left for each other. `changed` is woken when one leaves something.
pub type Trays {
  changed: tasks.Notify,
  slices: List<Slice>? = none,
  outcomes: List<Outcome> = [],
  has_shutdown_notice: Bool = false,
}

pub fn Trays.new(changed: tasks.Notify) -> Trays { Trays { changed } }

pub fn Trays.put_slices(edit self, take slices: List<Slice>) {
  @slices = slices
  @changed.wake_all()
}

pub fn Trays.take_slices(edit self) -> List<Slice>? { @slices.take() }

pub fn Trays.put_outcomes(edit self, take outcomes: List<Outcome>) {
  @outcomes = outcomes
  @changed.wake_all()
}

pub fn Trays.take_outcomes(edit self) -> List<Outcome> { replace(edit @outcomes, []) }

pub fn Trays.announce_shutdown(edit self) {
  @has_shutdown_notice = true
  @changed.wake_all()
}

pub fn Trays.is_shutting_down(self) -> Bool { @has_shutdown_notice }

// Whether a connection that's waiting for its jobs has something to act on.
pub fn Trays.has_news(self) -> Bool { not @outcomes.is_empty() or @has_shutdown_notice }

// Runs until it's canceled. `run` returns an outcome for each slice, in the same order.
pub fn run_turns(changed: tasks.Notify, run: concurrent fn([Slice]) -> List<Outcome>) {
  while changed.wait_for_item(() => Desk.take_slices()) is :ok(slices) {
    Desk.put_outcomes(run(slices))
  }
}

pub fn run_on_helper_thread(slices: [Slice]) -> List<Outcome> {
  run_isolated(slices, slice => slice.run())
}

// A slice that panics or runs out of memory fails only its own call, since those that shared its
// turn are then run one by one.
fn run_isolated<T>(slices: [T], run: pure fn(T) -> Outcome) -> List<Outcome> {
  if run_together(slices, run) is some(outcomes) { return outcomes }
  if slices.size == 1 { return [:stopped] }
  slices.chunks(1).list().flat_map(alone => run_together(alone, run) else [Outcome.stopped])
}

// Returns none if any of them was stopped.
fn run_together<T>(slices: [T], run: pure fn(T) -> Outcome) -> List<Outcome>? {
  tasks.isolated(() => cores.compute(() => slices.map(run))) catch tasks.StopReport(report) {
    if not tasks.is_canceled() { Log.line("a slice was stopped: {report}") }
    none
  }
}
