// The rules of one connection. Lines come in and messages go out, and nothing here waits or touches
// a socket, so a test can put the events in any order.
//
// A quick call has been worked out by the time that its line gets here. Any other becomes a job,
// which is handed out a slice at a time.
import sha256 { sha256 }
import ./actions { Action, Line, Notification, Response }
import ./calculation { Calculation }
import ./cost { Cost }
import ./estimates { MaxDigits }
import ./messages { Reply }
import ./outbox { Outbox, Place }
import ./rpc
import ./schedule

const max_jobs = 1000

// A slice ends with the step that passes this cost. One step on the longest numbers takes longer.
const slice_cost: Cost = F64(schedule.turn_cost)

// A progress notice is sent when a job has gained this many percent since the last one.
const progress_step = 5

// Bounds a connection's memory. It's enough for about 32 fractions at the size limit.
pub fn max_held_size(max_digits: MaxDigits) -> Int { 64 * max_digits + (4 << 20) }

// `number` is the server's own name for a job, since a client may use an id twice.
type Job {
  number: Int,
  place: Place,
  held_size: Int,  // About how many bytes it will take up.
  calculation: Frozen<Calculation>,
  id_digest: [u8; 32],
  reported_percent: Int = 0,
}
  claim @id_digest == sha256(@calculation.id)

fn Job.id(self) -> Str { @calculation.id }

pub type Session {
  pub readonly max_digits: MaxDigits,
  jobs: List<Job> = [],  // The oldest is first.
  last_number: Int = 0,
  running: List<Int> = [],  // The numbers of the jobs whose slices have been handed out.
  turn: schedule.Turn = 0,
  outbox: Outbox = Outbox(),
}
  // Jobs are in the order that they came, and no two have the same number.
  claim every i, job in @jobs {
    job.number <= @last_number and every earlier in 0..i { @jobs[earlier].number < job.number }
  }

  // A job's place in a batch is still open, and no other job has it.
  claim every place: Place {
    place is :own_line or jobs_at(@jobs, place) <= Int(@outbox.awaits(place))
  }

  // Apart from new calls, a job ends only by being answered, and nothing else is answered.
  claim every pub method except [reject_line, act_on] {
    every id: rpc.Id { @calls_with(id) == (old self).calls_with(id) }
  }

  claim every pub method except [next_slices] { @turn == old @turn }
  claim every pub method { @max_digits == old @max_digits }
  claim every pub method {
    if (old self).has_no_stranded_batch() { @has_no_stranded_batch() }
  }

// The calls with this id that have been answered, and those that are still being worked on.
spec fn Session.calls_with(self, id: rpc.Id) -> Int {
  @outbox.posted.count(reply => reply.id() == id) + @jobs.count(job => job.id() == id)
}

spec fn jobs_at(jobs: [Job], place: Place) -> Int { jobs.count(job => job.place == place) }

// A batch is waiting for a reply here, and no job is going to give one.
spec fn Session.is_vacant(self, place: Place) -> Bool {
  @outbox.awaits(place) and jobs_at(@jobs, place) == 0
}

pub spec fn Session.has_no_stranded_batch(self) -> Bool {
  every place: Place { not @is_vacant(place) }
}

// The jobs and replies that there were `before` are as they were.
spec fn Session.only_adds_to(self, before: Session) -> Bool {
  before.outbox.posted.is_prefix_of(@outbox.posted)
    and before.jobs.size <= @jobs.size
    and every i, job in before.jobs { identical(@jobs[i], job) }
}

// Since `before`, a bad call has got its error, and one that's been worked out has got its answer.
// Any other has become a job, or been told that the connection is busy.
spec fn Session.has_served(self, action: Action, before: Session) -> Bool {
  :respond(response) = action else return true
  match response {
    :cancel(_, _) => true
    :refuse(id, error) => any i, reply in @outbox.posted {
      i >= before.outbox.posted.size and reply == :error(id, error)
    }
    :answer(solved) => any i, reply in @outbox.posted {
      i >= before.outbox.posted.size and reply == :solved(solved)
    }
    :calculate(calculation) => {
      (any i, job in @jobs {
        i >= before.jobs.size and identical(job.calculation.value, calculation)
      })
        or any i, reply in @outbox.posted {
          i >= before.outbox.posted.size and reply == :error(calculation.id, busy_error())
        }
    }
  }
}

// Of the jobs that there were `before`, those that a cancel names have been answered as canceled,
// and the rest are as they were.
spec fn Session.has_obeyed_cancels(self, asked: [Action], before: Session) -> Bool {
  before.outbox.posted.is_prefix_of(@outbox.posted) and every job in before.jobs {
    if any action in asked { action.target() == job.id() } {
      any i, reply in @outbox.posted {
        i >= before.outbox.posted.size and reply == :error(job.calculation.id, canceled_error())
      }
    } else {
      any kept in @jobs { identical(kept, job) }
    }
  }
}

pub fn new(max_digits: MaxDigits) -> Session {
  claim result.has_no_stranded_batch() and every id: rpc.Id { result.calls_with(id) == 0 }

  Session { max_digits }
}

pub fn Session.has_jobs(self) -> Bool { not @jobs.is_empty() }

// Requests

// Answers a line that won't be read.
pub fn Session.reject_line(edit self, error: rpc.Error) {
  claim every id: rpc.Id {
    @calls_with(id) == (old self).calls_with(id) + Int(id == "null")
  }

  @act_on(actions.unreadable(error))
}

pub fn Session.act_on(edit self, take line: Line) {
  spec asked = (old line).actions()
  claim every id: rpc.Id {
    @calls_with(id) == (old self).calls_with(id) + asked.count(action => action.id() == id)
  }

  // Only a cancel touches other calls. However many of the messages are bad, each good one is
  // served.
  claim if every action in asked { action.target() is none } {
    @only_adds_to(old self) and every action in asked { @has_served(action, old self) }
  }

  claim @has_obeyed_cancels(asked, old self)

  match take line {
    :single(:respond(response)) => @respond(response, :own_line)
    :single(:heed(notification)) => @heed(notification)
    :batch(all) => @act_on_batch(all)
  }
}

fn Session.act_on_batch(edit self, take batch: List<Action>) {
  claim every id: rpc.Id {
    @calls_with(id) == (old self).calls_with(id) + (old batch).count(action => action.id() == id)
  }

  claim every place: Place { @is_vacant(place) == (old self).is_vacant(place) }

  claim if every action in old batch { action.target() is none } {
    @only_adds_to(old self) and every action in old batch { @has_served(action, old self) }
  }

  claim @has_obeyed_cancels(old batch, old self)

  size = batch.count(action => action is :respond(_))
  number = @outbox.open_batch(size)
  var position: Size = 0
  for done, action in take batch {
    invariant position == (old batch)[..done].count(earlier => earlier is :respond(_))
    invariant @has_obeyed_cancels((old batch)[..done], old self)
    invariant every place: Place {
      @is_vacant(place)
        == ((old self).is_vacant(place)
          or (place is :in_batch(own, at) and own == number and position <= at < size))
    }

    match take action {
      :respond(response) => {
        @respond(response, :in_batch(number, position))
        position += 1
      }
      :heed(notification) => @heed(notification)
    }
  }
}

fn Session.heed(edit self, notification: Notification) {
  claim every id: rpc.Id { @calls_with(id) == (old self).calls_with(id) }
  claim every place: Place { @is_vacant(place) == (old self).is_vacant(place) }
  claim if notification is :cancel(target) {
    identical(@jobs, (old @jobs).filter(job => job.id() != target))
  } else {
    @only_adds_to(old self)
  }

  claim @has_obeyed_cancels([:heed(notification)], old self)

  if notification is :cancel(target) { _ = @cancel(target) }
}

// Either puts the message's reply in `place`, or starts a job that will.
fn Session.respond(edit self, take response: Response, place: Place) {
  proved require place is :own_line or @is_vacant(place)
  claim every id: rpc.Id {
    @calls_with(id) == (old self).calls_with(id) + Int((old response).id() == id)
  }

  claim every other: Place {
    @is_vacant(other) == ((old self).is_vacant(other) and other != place)
  }

  claim if old response is :cancel(_, target) {
    identical(@jobs, (old @jobs).filter(job => job.id() != target))
  } else {
    @only_adds_to(old self) and @has_served(:respond(old response), old self)
  }

  claim @has_obeyed_cancels([:respond(old response)], old self)

  match take response {
    :refuse(id, error) => @outbox.settle(place, :error(id, error))
    :cancel(id, target) => {
      has_stopped_any = @cancel(target)
      @outbox.settle(place, :has_stopped_any(id, has_stopped_any))
    }
    :answer(solved) => @outbox.settle(place, :solved(solved))
    :calculate(calculation) => @start(calculation, place)
  }
}

fn Session.start(edit self, take calculation: Calculation, place: Place) {
  proved require place is :own_line or @is_vacant(place)
  claim every id: rpc.Id {
    @calls_with(id) == (old self).calls_with(id) + Int((old calculation).id == id)
  }

  claim every other: Place {
    @is_vacant(other) == ((old self).is_vacant(other) and other != place)
  }

  claim @only_adds_to(old self) and @has_served(:respond(:calculate(old calculation)), old self)

  // A call is only turned away for lack of room.
  claim if @outbox.posted.size > old @outbox.posted.size { Session.has_room_for returned false }

  held_bytes = calculation.estimate.held_bytes.to_int() else panic("it was checked")
  held_size = calculation.id.size + held_bytes
  if not @has_room_for(held_size, place) {
    return @outbox.settle(place, :error(calculation.id, busy_error()))
  }

  @last_number += 1
  id_digest = sha256(calculation.id)
  @jobs.push(Job {
    number: @last_number,
    place,
    held_size,
    calculation: Frozen.of(calculation),
    id_digest,
  })
}

// The replies in a batch count too, since they're kept for as long as it has a job. Those in the
// call's own batch don't, or a bad call's reply could take a good call's room.
//
// A formula may be charged more than all of the room. It's let in alone, or it never would be.
fn Session.has_room_for(self, size: Int, place: Place) -> Bool {
  if @jobs.is_empty() { return true }
  held = @jobs.sum(job => job.held_size) + @outbox.size_held_outside(place)
  @jobs.size < max_jobs and held + size <= max_held_size(@max_digits)
}

fn busy_error() -> rpc.Error {
  rpc.Error { kind: :busy, detail: "wait for some answers, and then try again" }
}

// Returns whether it stopped anything.
fn Session.cancel(edit self, target: Str) -> Bool {
  spec canceled = (old @jobs).filter(job => job.id() == target)
  claim identical(@jobs, (old @jobs).filter(job => job.id() != target))
  claim result == (canceled.size > 0)

  // Each of those calls is answered.
  claim @outbox.posted == old @outbox.posted + errors_for(canceled, canceled_error())
  claim every id: rpc.Id { @calls_with(id) == (old self).calls_with(id) }
  claim every place: Place { @is_vacant(place) == (old self).is_vacant(place) }

  stopped = remove_with_id(edit @jobs, target)
  answer_with_error(edit @outbox, stopped, canceled_error())
  not stopped.is_empty()
}

// Returns the jobs that it removed.
fn remove_with_id(edit jobs: List<Job>, id: Str) -> List<Job> {
  claim identical(result, (old jobs).filter(job => job.id() == id))
  claim identical(jobs, (old jobs).filter(job => job.id() != id))
  claim every place: Place {
    jobs_at(old jobs, place) == jobs_at(jobs, place) + jobs_at(result, place)
  }

  // Ids may be long, and a batch of cancels may compare a million pairs of them.
  digest = sha256(id)
  removed = jobs.filter(job => job.id_digest == digest and job.id() == id)
  jobs.retain(job => job.id_digest != digest or job.id() != id)
  removed
}

fn canceled_error() -> rpc.Error {
  rpc.Error { kind: :canceled, detail: "the client canceled this call" }
}

spec fn errors_for(jobs: [Job], error: rpc.Error) -> [Reply] {
  jobs.map(job => Reply.error(job.calculation.id, error))
}

fn answer_with_error(edit replies: Outbox, jobs: [Job], error: rpc.Error) {
  proved require every place: Place {
    place is :own_line or jobs_at(jobs, place) <= Int(replies.awaits(place))
  }

  claim replies.posted == old replies.posted + errors_for(jobs, error)
  claim every place: Place {
    replies.awaits(place) == ((old replies).awaits(place) and jobs_at(jobs, place) == 0)
  }

  for at, job in jobs {
    invariant every place: Place {
      replies.awaits(place) == ((old replies).awaits(place) and jobs_at(jobs[..at], place) == 0)
    }

    replies.settle(job.place, :error(job.id(), error))
  }
}

// Slices

// A copy of one job's work, for whoever runs it.
pub type Slice { calculation: Frozen<Calculation> }

pub type Outcome = advanced(Frozen<Calculation>) | stopped

// Does the slice's share of the work. The session isn't involved, so this can run on any thread.
pub fn Slice.run(self) -> Outcome {
  claim result is :advanced(after)
    and after.id == @calculation.id
    and after.goal() == @calculation.goal()

  var advanced = @calculation.value
  advanced.advance(slice_cost)
  :advanced(Frozen.of(advanced))
}

// Hands out the next turn's slices. There are none until all of the last turn's are finished.
pub fn Session.next_slices(edit self) -> List<Slice> {
  spec picked = schedule.pick((old self).costs_left(), old @turn)
  claim identical(@jobs, old @jobs)
  claim if not (old @running).is_empty() or @jobs.is_empty() {
    result.is_empty() and @turn == old @turn and @running == old @running
  } else {
    @turn == schedule.next_turn(old @turn)
      and result.size == picked.size
      and @running.size == picked.size
      and every i, at in picked {
        identical(result[i].calculation, @jobs[at].calculation) and @running[i] == @jobs[at].number
      }
  }

  if not @running.is_empty() or not @has_jobs() { return [] }
  positions = schedule.pick(@costs_left(), @turn)
  @turn = schedule.next_turn(@turn)
  @running = positions.map(at => @jobs[at].number)
  positions.map(at => Slice { calculation: @jobs[at].calculation })
}

fn Session.costs_left(self) -> List<schedule.CostLeft> { @jobs.map(job => job.cost_left()) }

// Work often runs about an eighth over its estimate, so that much is always taken to be left. If it
// weren't, a huge job would end by passing for the shortest, and take every turn.
fn Job.cost_left(self) -> schedule.CostLeft {
  spent = @calculation.spent()
  max(@calculation.estimate.cost - spent, spent / 8.0).to_int()
    else panic("the size limit bounds a job's cost")
}

// Takes the slices' outcomes in the order that they were handed out, one in each call. It drops one
// whose job was canceled.
pub fn Session.finish_slice(edit self, outcome: Outcome) {
  claim if (old @jobs).find_where(job => job.number == (old @running).first()) is some(at) {
    if outcome is :advanced(after) and after.solved() is none {
      @outbox.posted == old @outbox.posted
        and identical(@jobs.without(at), (old @jobs).without(at))
        and identical(@jobs[at].calculation, after)
    } else {
      identical(@jobs, (old @jobs).without(at))
        and @outbox.posted.last() is some(reply)
        and @outbox.posted == old @outbox.posted + [reply]
        and reply.id() == (old @jobs)[at].id()
        and if outcome is :advanced(after) {
          reply is :solved(solved) and after.is_solved_by(solved)
        } else {
          reply is :error(_, _)
        }
    }
  } else {
    identical(@jobs, old @jobs) and @outbox.posted == old @outbox.posted
  }

  number = @running.remove(0)
  position = @jobs.find_where(job => job.number == number) else return
  :advanced(advanced) = outcome else {
    error = rpc.Error { kind: :internal_error, detail: "the work failed, or ran out of memory" }
    return @fail_job(position, error)
  }

  if advanced.id != @jobs[position].id() { panic("a slice comes back to its own job") }
  if advanced.solved() is some(solved) {
    job = @jobs.remove(position)
    return @outbox.settle(job.place, :solved(solved))
  }

  @jobs[position].calculation = advanced
  if @jobs[position].new_percent() is some(percent) {
    @outbox.report_progress(advanced.id, percent)
  }
}

// Returns none if there's too little to report. A job that outruns its estimate stays at 99.
fn Job.new_percent(edit self) -> Int? {
  percent = (100.0 * @calculation.spent() / @calculation.estimate.cost).to_int_clamped(0, 99)
  if percent < @reported_percent + progress_step { return none }
  @reported_percent = percent
  percent
}

// Says again how far the oldest job has got.
pub fn Session.repeat_progress(edit self) {
  if @jobs.first() is some(job) { @outbox.report_progress(job.id(), job.reported_percent) }
}

pub fn Session.fail_all_jobs(edit self, error: rpc.Error) {
  claim @jobs.is_empty()

  while @has_jobs() { @fail_job(0, error) }
}

fn Session.fail_job(edit self, position: Size, error: rpc.Error) {
  job = @jobs.remove(position)
  @outbox.settle(job.place, :error(job.id(), error))
}

// Returns the messages that are ready for the client, and forgets them.
pub fn Session.take_output(edit self) -> List<messages.Message> {
  claim @outbox.taken == old @outbox.taken + result

  // Once no job is left, each reply has been handed over exactly once.
  claim if (old self).has_no_stranded_batch() and @jobs.is_empty() {
    every reply: Reply {
      outbox.times_in(@outbox.taken, reply) == @outbox.posted.count_of(reply)
    }
  }

  @outbox.take_ready()
}
