// Decides which of a line's calls are quick, and works them out before its session acts on it.
part of actions

// The most that a call may cost and still be quick. Its connection waits for that, so it's less in
// a batch, which is taken in all at once.
fn Line.max_quick_cost(self) -> Cost {
  if self is :batch(_) { 100e3 } else { 1e6 }
}

// Returns none unless it's a quick call that hasn't been worked out yet.
fn Action.quick_cost(self, max_quick_cost: Cost) -> Int? {
  :respond(:calculate(calculation)) = self else return none
  if calculation.estimate.cost > max_quick_cost { return none }
  calculation.estimate.cost.to_int() else panic("it's no more than a quick call's")
}

// The estimated cost of its quick calls that haven't been worked out yet.
pub fn Line.quick_cost_left(self) -> Int {
  most = @max_quick_cost()
  match self {
    :single(action) => action.quick_cost(most) else 0
    :batch(actions) => actions.sum(action => action.quick_cost(most) else 0)
  }
}

// Works out its quick calls until they've cost `budget`, or all of them if there's no budget.
pub fn Line.work_out_quick_calls(edit self, budget: Int? = none) {
  claim @comes_from(old self)
  claim if budget is none { @has_only_long_calls_left() }

  most = @max_quick_cost()
  match edit self {
    :single(action) => _ = action.work_out_if_quick(most)
    :batch(actions) => {
      var spent = 0
      for edit action in actions {
        if budget is some(limit) and spent >= limit { return }
        spent += action.work_out_if_quick(most)
      }
    }
  }
}

// Returns the estimated cost of what it did.
fn Action.work_out_if_quick(edit self, max_quick_cost: Cost) -> Int {
  claim @comes_from(old self) and not @is_waiting_within(max_quick_cost)

  spent = @quick_cost(max_quick_cost) else return 0
  :respond(:calculate(calculation)) =
    replace(edit self, :heed(:ignore)) else panic("only a calculation has a cost")
  self = :respond(:answer(calculation.finish()))
  spent
}

// It's the `asked` line, except that some of its calls may have been given their right answers.
pub spec fn Line.comes_from(self, asked: Line) -> Bool {
  (self is :batch(_)) == (asked is :batch(_))
    and @actions().size == asked.actions().size
    and every i, action in @actions() { action.comes_from(asked.actions()[i]) }
}

spec fn Action.comes_from(self, asked: Action) -> Bool {
  if self is :respond(:answer(solved)) and asked is :respond(:calculate(calculation)) {
    calculation.is_solved_by(solved)
  } else {
    identical(self, asked)
  }
}

// No call that's estimated at up to 1 ms on its own line, or 0.1 ms in a batch, is left to do.
pub spec fn Line.has_only_long_calls_left(self) -> Bool {
  every action in @actions() {
    not action.is_waiting_within(if self is :batch(_) { 100e3 } else { 1e6 })
  }
}

spec fn Action.is_waiting_within(self, most: Cost) -> Bool {
  self is :respond(:calculate(calculation)) and calculation.estimate.cost <= most
}
