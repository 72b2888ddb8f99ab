// Stops the jobs that a `cancel` names, and answers each of them as canceled.
part of session

// Of the jobs that there were `before`, those that a cancel names have been answered as canceled,
// and the rest are as they were.
spec fn Session.has_obeyed_cancels(self, asked: [Action], before: Session) -> Bool {
  before.outbox.posted.is_prefix_of(@outbox.posted) and every job in before.jobs {
    if any action in asked { action.target() == job.id() } {
      any i, reply in @outbox.posted {
        i >= before.outbox.posted.size and reply == :error(job.calculation.id, canceled_error())
      }
    } else {
      any kept in @jobs { identical(kept, job) }
    }
  }
}

// Returns whether it stopped anything.
fn Session.cancel(edit self, target: Str) -> Bool {
  spec canceled = (old @jobs).filter(job => job.id() == target)
  claim identical(@jobs, (old @jobs).filter(job => job.id() != target))
  claim result == (canceled.size > 0)

  // Each of those calls is answered.
  claim @outbox.posted == old @outbox.posted + errors_for(canceled, canceled_error())
  claim every id: rpc.Id { @calls_with(id) == (old self).calls_with(id) }
  claim every place: Place { @is_vacant(place) == (old self).is_vacant(place) }

  stopped = remove_with_id(edit @jobs, target)
  answer_with_error(edit @outbox, stopped, canceled_error())
  not stopped.is_empty()
}

// Returns the jobs that it removed.
fn remove_with_id(edit jobs: List<Job>, id: Str) -> List<Job> {
  claim identical(result, (old jobs).filter(job => job.id() == id))
  claim identical(jobs, (old jobs).filter(job => job.id() != id))
  claim every place: Place {
    jobs_at(old jobs, place) == jobs_at(jobs, place) + jobs_at(result, place)
  }

  // Ids may be long, and a batch of cancels may compare a million pairs of them.
  digest = sha256(id)
  removed = jobs.filter(job => job.id_digest == digest and job.id() == id)
  jobs.retain(job => job.id_digest != digest or job.id() != id)
  removed
}

fn canceled_error() -> rpc.Error {
  rpc.Error { kind: :canceled, detail: "the client canceled this call" }
}

spec fn errors_for(jobs: [Job], error: rpc.Error) -> [Reply] {
  jobs.map(job => Reply.error(job.calculation.id, error))
}

fn answer_with_error(edit replies: Outbox, jobs: [Job], error: rpc.Error) {
  proved require every place: Place {
    place is :own_line or jobs_at(jobs, place) <= Int(replies.awaits(place))
  }

  claim replies.posted == old replies.posted + errors_for(jobs, error)
  claim every place: Place {
    replies.awaits(place) == ((old replies).awaits(place) and jobs_at(jobs, place) == 0)
  }

  for at, job in jobs {
    invariant every place: Place {
      replies.awaits(place) == ((old replies).awaits(place) and jobs_at(jobs[..at], place) == 0)
    }

    replies.settle(job.place, :error(job.id(), error))
  }
}
