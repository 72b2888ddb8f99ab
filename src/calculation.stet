// A call that's passed the size check, from its request to its answer.
//
// Its id stays with its work wherever that goes, and only this module can make a Solved. So an
// answer can't come from a call that should have been refused, or be given another call's id.
import ./asked
import ./calls
import ./cost { Cost }
import ./estimates { Estimate, MaxDigits }
import ./meaning { RightAnswer }
import ./rpc
import ./work { Finding, Work }

pub type Calculation { pub readonly id: rpc.Id, pub readonly estimate: Estimate, work: Work }
  claim every method { @id == old @id and @goal() == (old self).goal() }

pub type Solved { pub readonly id: rpc.Id, pub readonly finding: Finding }

pub spec fn Calculation.goal(self) -> RightAnswer? { @work.goal() }

pub spec fn Calculation.is_solved_by(self, solved: Solved) -> Bool {
  solved.id == @id and solved.finding.is_same_as(@goal())
}

// Checks the call and plans its work, but does none of it.
pub fn Calculation.new(id: Str, request: rpc.Request, max_digits: MaxDigits) -> Calculation
    fails rpc.Error {
  claim succeeds
    == (calls.read_call(request) returns call and estimates.admit(call, max_digits) succeeds)
  claim if succeeds {
    asked.is_well_formed(request)
      and result.id == id
      and result.goal() == asked.right_answer(request)
  }

  claim if succeeds and calls.read_call(request) returns call {
    identical(result.estimate, estimates.estimate(call, max_digits))
  }

  claim never uses Work.advance

  call = calls.read_call(request)
  estimate = estimates.admit(call, max_digits)
  Calculation { id, estimate, work: work.plan(call) }
}

pub fn Calculation.spent(self) -> Cost { @work.spent }

pub fn Calculation.advance(edit self, budget: Cost) { @work.advance(budget) }

// Returns none until the work is finished.
pub fn Calculation.solved(self) -> Solved? {
  claim if result is some(solved) { @is_solved_by(solved) }

  Solved { id: @id, finding: try @work.finding() }
}

pub fn Calculation.finish(take self) -> Solved {
  claim (old self).is_solved_by(result)

  Solved { id: @id, finding: @work.finish() }
}
