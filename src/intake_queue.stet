// Decides which connection's line is worked on next. All lines are taken in on one thread, so a
// quick call would otherwise wait for a line from each of the other connections.
//
// A connection asks for a permit before each piece of that work. schedule.stet picks who gets one
// in each turn: mostly those with the least work, and sometimes the one that has waited longest.
import tasks
import ./schedule { CostLeft, turn_cost }
import ./shutdown { Interrupted }

pub shared port Intake = Queue {
  spend_spare,
  join,
  leave,
  has_permit,
  is_between_turns,
  start_turn,
}

pub type Queue {
  waiting: List<Waiter> = [],  // The oldest is first.
  permitted: List<Int> = [],   // The numbers of those picked in this turn, until they go ahead.
  last_number: Int = 0,
  turn: schedule.Turn = 0,

  // The work that may still be done in this turn without waiting, so that a client with the server
  // to itself seldom has to.
  spare: Int = turn_cost,
}

type Waiter { number: Int, cost: CostLeft }

// A place in the queue, which is given up however the wait ends.
pub unique type Ticket { number: Int } cleanup Intake.leave(number)

const turn_ended = tasks.Notify.new()
const permit_granted = tasks.Notify.new()  // Each waiter derives its own from this, by its number.

pub fn Queue.new() -> Queue { Queue {} }

// Returns false if there's too little left.
pub fn Queue.spend_spare(edit self, cost: CostLeft) -> Bool {
  if cost > @spare { return false }
  @spare -= cost
  true
}

pub fn Queue.join(edit self, cost: CostLeft) -> Ticket {
  @last_number += 1
  @waiting.push(Waiter { number: @last_number, cost })
  if @is_between_turns() { turn_ended.wake_all() }
  Ticket { number: @last_number }
}

pub fn Queue.leave(edit self, number: Int) {
  @waiting.retain(waiter => waiter.number != number)
  @permitted.retain(other => other != number)
  if @is_between_turns() { turn_ended.wake_all() }
}

pub fn Queue.has_permit(self, number: Int) -> Bool { @permitted.has(number) }

pub fn Queue.is_between_turns(self) -> Bool { @permitted.is_empty() and not @waiting.is_empty() }

pub fn Queue.start_turn(edit self) {
  picked = schedule.pick(@waiting.map(waiter => waiter.cost), @turn)
  @permitted = picked.map(at => @waiting[at].number)
  @turn = schedule.next_turn(@turn)
  @spare = turn_cost
  for number in @permitted { permit_granted.derive(number).wake_all() }
}

// Runs until it's canceled. The sleep lets in the lines that arrived during the last turn.
pub fn grant_permits() {
  while turn_ended.wait_until(forever, () => Intake.is_between_turns())
      and tasks.sleep(0s) is :woke {
    Intake.start_turn()
  }
}

// Waits until the caller may do this much work. The permit lasts until it next waits for anything.
pub fn wait_for_permit(cost: CostLeft) fails Interrupted {
  if Intake.spend_spare(cost) { return }
  ticket = Intake.join(cost)
  shutdown.interruptible(() => {
    key = permit_granted.derive(ticket.number)
    if not key.wait_until(forever, () => Intake.has_permit(ticket.number)) { fail Interrupted {} }
  })
}
