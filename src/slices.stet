// A piece of one long call's work, which goes from its session to a worker and comes back.
import ./calculation { Calculation }
import ./cost { Cost }
import ./schedule

// A slice ends with the step that passes this cost. One step on the longest numbers takes longer.
const slice_cost: Cost = F64(schedule.turn_cost)

// A copy of one job's work, for whoever runs it.
pub data Slice { calculation: Frozen<Calculation> }

pub type Outcome = advanced(Frozen<Calculation>) | stopped

// Does the slice's share of the work. The session isn't involved, so this can run on any thread.
pub fn Slice.run(self) -> Outcome {
  claim result is :advanced(after)
    and after.id == @calculation.id
    and after.goal() == @calculation.goal()

  var advanced = @calculation.value
  advanced.advance(slice_cost)
  :advanced(Frozen.of(advanced))
}
