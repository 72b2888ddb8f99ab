// Decides which connection's line is worked on next. All lines are taken in on one thread, so a
// quick call would otherwise wait for a line from each of the other connections.
//
// The turns go as a connection's own do: most to the least work, and some to the longest wait.
import tasks
import ./schedule { CostLeft, turn_cost }
import ./shutdown { Interrupted }

pub shared port Intake = Queue { spend_spare, join, leave, is_called, is_between_turns, start_turn }

pub type Queue {
  waiting: List<Waiter> = [],  // The oldest is first.
  called: List<Int> = [],      // The numbers of those whose turn it is, until they take it.
  last_number: Int = 0,
  turn: schedule.Turn = 0,

  // The work that may still be done in this turn without waiting, so that a client with the server
  // to itself seldom has to.
  spare: Int = turn_cost,
}

type Waiter { number: Int, cost: CostLeft }

// A place in the queue, which is given up however the wait ends.
pub unique type Ticket { number: Int } cleanup Intake.leave(number)

const turn_ended = tasks.Notify.new()
const called = tasks.Notify.new()

pub fn Queue.new() -> Queue { Queue {} }

// Returns false if there's too little left.
pub fn Queue.spend_spare(edit self, cost: CostLeft) -> Bool {
  if cost > @spare { return false }
  @spare -= cost
  true
}

pub fn Queue.join(edit self, cost: CostLeft) -> Ticket {
  @last_number += 1
  @waiting.push(Waiter { number: @last_number, cost })
  if @is_between_turns() { turn_ended.wake_all() }
  Ticket { number: @last_number }
}

pub fn Queue.leave(edit self, number: Int) {
  @waiting.retain(waiter => waiter.number != number)
  @called.retain(other => other != number)
  if @is_between_turns() { turn_ended.wake_all() }
}

pub fn Queue.is_called(self, number: Int) -> Bool { @called.has(number) }

pub fn Queue.is_between_turns(self) -> Bool { @called.is_empty() and not @waiting.is_empty() }

pub fn Queue.start_turn(edit self) {
  picked = schedule.pick(@waiting.map(waiter => waiter.cost), @turn)
  @called = picked.map(at => @waiting[at].number)
  @turn = schedule.next_turn(@turn)
  @spare = turn_cost
  for number in @called { called.derive(number).wake_all() }
}

// Runs until it's canceled. The sleep lets in the lines that arrived during the last turn.
pub fn give_turns() {
  while turn_ended.wait_until(forever, () => Intake.is_between_turns())
      and tasks.sleep(0s) is :woke {
    Intake.start_turn()
  }
}

// Waits until the caller may do this much work. Its turn lasts until it next waits for anything.
pub fn wait_for_turn(cost: CostLeft) fails Interrupted {
  if Intake.spend_spare(cost) { return }
  ticket = Intake.join(cost)
  shutdown.interruptible(() => {
    key = called.derive(ticket.number)
    if not key.wait_until(forever, () => Intake.is_called(ticket.number)) { fail Interrupted {} }
  })
}
