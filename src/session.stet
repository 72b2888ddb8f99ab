// The rules of one connection. Lines come in and messages go out, and nothing here waits or touches
// a socket, so a test can put the events in any order.
//
// A quick call has been worked out by the time that its line gets here. Any other becomes a job,
// which is handed out a slice at a time. This file has the state, and what always holds of it.
part acting, canceling, progress, room, turns

import sha256 { sha256 }
import ./actions { Action, Line, Notification, Response }
import ./calculation { Calculation }
import ./estimates { MaxDigits }
import ./messages { Reply }
import ./outbox { Outbox, Place }
import ./rpc
import ./schedule
import ./slices { Outcome, Slice }

// `number` is the server's own name for a job, since a client may use an id twice.
type Job {
  number: Int,
  place: Place,
  held_size: Int,  // About how many bytes it will take up.
  calculation: Frozen<Calculation>,
  id_digest: [u8; 32],
  reported_percent: Int = 0,
}
  claim @id_digest == sha256(@calculation.id)

fn Job.id(self) -> Str { @calculation.id }

pub type Session {
  pub readonly max_digits: MaxDigits,
  jobs: List<Job> = [],  // The oldest is first.
  last_number: Int = 0,
  running: List<Int> = [],  // The numbers of the jobs whose slices have been handed out.
  turn: schedule.Turn = 0,
  outbox: Outbox = Outbox(),
}
  // Jobs are in the order that they came, and no two have the same number.
  claim every i, job in @jobs {
    job.number <= @last_number and every earlier in 0..i { @jobs[earlier].number < job.number }
  }

  // A job's place in a batch is still open, and no other job has it.
  claim every place: Place {
    place is :own_line or jobs_at(@jobs, place) <= Int(@outbox.awaits(place))
  }

  // Apart from new calls, a job ends only by being answered, and nothing else is answered.
  claim every pub method except [reject_line, act_on] {
    every id: rpc.Id { @calls_with(id) == (old self).calls_with(id) }
  }

  claim every pub method except [next_slices] { @turn == old @turn }
  claim every pub method { @max_digits == old @max_digits }
  claim every pub method {
    if (old self).has_no_stranded_batch() { @has_no_stranded_batch() }
  }

// The calls with this id that have been answered, and those that are still being worked on.
spec fn Session.calls_with(self, id: rpc.Id) -> Int {
  @outbox.posted.count(reply => reply.id() == id) + @jobs.count(job => job.id() == id)
}

spec fn jobs_at(jobs: [Job], place: Place) -> Int { jobs.count(job => job.place == place) }

// A batch is waiting for a reply here, and no job is going to give one.
spec fn Session.is_vacant(self, place: Place) -> Bool {
  @outbox.awaits(place) and jobs_at(@jobs, place) == 0
}

pub spec fn Session.has_no_stranded_batch(self) -> Bool {
  every place: Place { not @is_vacant(place) }
}

pub fn new(max_digits: MaxDigits) -> Session {
  claim result.has_no_stranded_batch() and every id: rpc.Id { result.calls_with(id) == 0 }

  Session { max_digits }
}

pub fn Session.has_jobs(self) -> Bool { not @jobs.is_empty() }

pub fn Session.fail_all_jobs(edit self, error: rpc.Error) {
  claim @jobs.is_empty()

  while @has_jobs() { @fail_job(0, error) }
}

fn Session.fail_job(edit self, position: Size, error: rpc.Error) {
  job = @jobs.remove(position)
  @outbox.settle(job.place, :error(job.id(), error))
}

// Returns the messages that are ready for the client, and forgets them.
pub fn Session.take_output(edit self) -> List<messages.Message> {
  claim @outbox.taken == old @outbox.taken + result

  // Once no job is left, each reply has been handed over exactly once.
  claim if (old self).has_no_stranded_batch() and @jobs.is_empty() {
    every reply: Reply {
      outbox.times_in(@outbox.taken, reply) == @outbox.posted.count_of(reply)
    }
  }

  @outbox.take_ready()
}
