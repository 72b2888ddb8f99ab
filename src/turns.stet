// Hands the jobs' slices out a turn at a time, and takes their outcomes back.
part of session

// Hands out the next turn's slices. There are none until all of the last turn's are finished.
pub fn Session.next_slices(edit self) -> List<Slice> {
  spec picked = schedule.pick((old self).costs_left(), old @turn)
  claim identical(@jobs, old @jobs)
  claim if not (old @running).is_empty() or @jobs.is_empty() {
    result.is_empty() and @turn == old @turn and @running == old @running
  } else {
    @turn == schedule.next_turn(old @turn)
      and result.size == picked.size
      and @running.size == picked.size
      and every i, at in picked {
        identical(result[i].calculation, @jobs[at].calculation) and @running[i] == @jobs[at].number
      }
  }

  if not @running.is_empty() or not @has_jobs() { return [] }
  positions = schedule.pick(@costs_left(), @turn)
  @turn = schedule.next_turn(@turn)
  @running = positions.map(at => @jobs[at].number)
  positions.map(at => Slice { calculation: @jobs[at].calculation })
}

fn Session.costs_left(self) -> List<schedule.CostLeft> { @jobs.map(job => job.cost_left()) }

// Work often runs about an eighth over its estimate, so that much is always taken to be left. If it
// weren't, a huge job would end by passing for the shortest, and take every turn.
fn Job.cost_left(self) -> schedule.CostLeft {
  spent = @calculation.spent()
  max(@calculation.estimate.cost - spent, spent / 8.0).to_int()
    else panic("the size limit bounds a job's cost")
}

// Takes the slices' outcomes in the order that they were handed out, one in each call. It drops one
// whose job was canceled.
pub fn Session.finish_slice(edit self, outcome: Outcome) {
  claim if (old @jobs).find_where(job => job.number == (old @running).first()) is some(at) {
    if outcome is :advanced(after) and after.solved() is none {
      @outbox.posted == old @outbox.posted
        and identical(@jobs.without(at), (old @jobs).without(at))
        and identical(@jobs[at].calculation, after)
    } else {
      identical(@jobs, (old @jobs).without(at))
        and @outbox.posted.last() is some(reply)
        and @outbox.posted == old @outbox.posted + [reply]
        and reply.id() == (old @jobs)[at].id()
        and if outcome is :advanced(after) {
          reply is :solved(solved) and after.is_solved_by(solved)
        } else {
          reply is :error(_, _)
        }
    }
  } else {
    identical(@jobs, old @jobs) and @outbox.posted == old @outbox.posted
  }

  number = @running.remove(0)
  position = @jobs.find_where(job => job.number == number) else return
  :advanced(advanced) = outcome else {
    error = rpc.Error { kind: :internal_error, detail: "the work failed, or ran out of memory" }
    return @fail_job(position, error)
  }

  if advanced.id != @jobs[position].id() { panic("a slice comes back to its own job") }
  if advanced.solved() is some(solved) {
    job = @jobs.remove(position)
    return @outbox.settle(job.place, :solved(solved))
  }

  @jobs[position].calculation = advanced
  if @jobs[position].new_percent() is some(percent) {
    @outbox.report_progress(advanced.id, percent)
  }
}
