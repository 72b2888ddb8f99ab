// Acts on a line's messages, in order. Each is answered, started as a job, or heeded in silence.
part of session

// The jobs and replies that there were `before` are as they were.
spec fn Session.only_adds_to(self, before: Session) -> Bool {
  before.outbox.posted.is_prefix_of(@outbox.posted)
    and before.jobs.size <= @jobs.size
    and every i, job in before.jobs { identical(@jobs[i], job) }
}

// Since `before`, a bad call has got its error, and one that's been worked out has got its answer.
// Any other has become a job, or been told that the connection is busy.
spec fn Session.has_served(self, action: Action, before: Session) -> Bool {
  :respond(response) = action else return true
  match response {
    :cancel(_, _) => true
    :refuse(id, error) => any i, reply in @outbox.posted {
      i >= before.outbox.posted.size and reply == :error(id, error)
    }
    :answer(solved) => any i, reply in @outbox.posted {
      i >= before.outbox.posted.size and reply == :solved(solved)
    }
    :calculate(calculation) => {
      (any i, job in @jobs {
        i >= before.jobs.size and identical(job.calculation.value, calculation)
      })
        or any i, reply in @outbox.posted {
          i >= before.outbox.posted.size
            and reply is :error(id, error)
            and id == calculation.id
            and error.kind is :busy
        }
    }
  }
}

// Answers a line that won't be read.
pub fn Session.reject_line(edit self, error: rpc.Error) {
  claim every id: rpc.Id {
    @calls_with(id) == (old self).calls_with(id) + Int(id == "null")
  }

  @act_on(actions.unreadable(error))
}

// The line's quick calls have been worked out, so none of them can wait or be refused as busy.
pub fn Session.act_on(edit self, take line: Line) {
  proved require line.has_only_long_calls_left()
  spec asked = (old line).actions()
  claim every id: rpc.Id {
    @calls_with(id) == (old self).calls_with(id) + asked.count(action => action.id() == id)
  }

  // Only a cancel touches other calls. However many of the messages are bad, each good one is
  // served.
  claim if every action in asked { action.target() is none } {
    @only_adds_to(old self) and every action in asked { @has_served(action, old self) }
  }

  claim @has_obeyed_cancels(asked, old self)

  match take line {
    :single(:respond(response)) => @respond(response, :own_line)
    :single(:heed(notification)) => @heed(notification)
    :batch(all) => @act_on_batch(all)
  }
}

fn Session.act_on_batch(edit self, take batch: List<Action>) {
  claim every id: rpc.Id {
    @calls_with(id) == (old self).calls_with(id) + (old batch).count(action => action.id() == id)
  }

  claim every place: Place { @is_vacant(place) == (old self).is_vacant(place) }

  claim if every action in old batch { action.target() is none } {
    @only_adds_to(old self) and every action in old batch { @has_served(action, old self) }
  }

  claim @has_obeyed_cancels(old batch, old self)

  size = batch.count(action => action is :respond(_))
  number = @outbox.open_batch(size)
  var position: Size = 0
  for done, action in take batch {
    invariant position == (old batch)[..done].count(earlier => earlier is :respond(_))
    invariant @has_obeyed_cancels((old batch)[..done], old self)
    invariant every place: Place {
      @is_vacant(place)
        == ((old self).is_vacant(place)
          or (place is :in_batch(own, at) and own == number and position <= at < size))
    }

    match take action {
      :respond(response) => {
        @respond(response, :in_batch(number, position))
        position += 1
      }
      :heed(notification) => @heed(notification)
    }
  }
}

fn Session.heed(edit self, notification: Notification) {
  claim every id: rpc.Id { @calls_with(id) == (old self).calls_with(id) }
  claim every place: Place { @is_vacant(place) == (old self).is_vacant(place) }
  claim if notification is :cancel(target) {
    identical(@jobs, (old @jobs).filter(job => job.id() != target))
  } else {
    @only_adds_to(old self)
  }

  claim @has_obeyed_cancels([:heed(notification)], old self)

  if notification is :cancel(target) { _ = @cancel(target) }
}

// Either puts the message's reply in `place`, or starts a job that will.
fn Session.respond(edit self, take response: Response, place: Place) {
  proved require place is :own_line or @is_vacant(place)
  claim every id: rpc.Id {
    @calls_with(id) == (old self).calls_with(id) + Int((old response).id() == id)
  }

  claim every other: Place {
    @is_vacant(other) == ((old self).is_vacant(other) and other != place)
  }

  claim if old response is :cancel(_, target) {
    identical(@jobs, (old @jobs).filter(job => job.id() != target))
  } else {
    @only_adds_to(old self) and @has_served(:respond(old response), old self)
  }

  claim @has_obeyed_cancels([:respond(old response)], old self)

  match take response {
    :refuse(id, error) => @outbox.settle(place, :error(id, error))
    :cancel(id, target) => {
      has_stopped_any = @cancel(target)
      @outbox.settle(place, :has_stopped_any(id, has_stopped_any))
    }
    :answer(solved) => @outbox.settle(place, :solved(solved))
    :calculate(calculation) => @start(calculation, place)
  }
}

fn Session.start(edit self, take calculation: Calculation, place: Place) {
  proved require place is :own_line or @is_vacant(place)
  claim every id: rpc.Id {
    @calls_with(id) == (old self).calls_with(id) + Int((old calculation).id == id)
  }

  claim every other: Place {
    @is_vacant(other) == ((old self).is_vacant(other) and other != place)
  }

  claim @only_adds_to(old self) and @has_served(:respond(:calculate(old calculation)), old self)

  // A call is only turned away for lack of room.
  claim if @outbox.posted.size > old @outbox.posted.size { Session.has_room_for returned false }

  held_size = held_size_of(calculation)
  if not @has_room_for(held_size, place) {
    return @outbox.settle(place, :error(calculation.id, busy_error()))
  }

  @last_number += 1
  id_digest = sha256(calculation.id)
  @jobs.push(Job {
    number: @last_number,
    place,
    held_size,
    calculation: Frozen.of(calculation),
    id_digest,
  })
}
