import sim
import ./session_helpers { session_with }
import ./wire { short_call }

test "a slice that panics doesn't stop those that share its turn" {
  var client = session_with([short_call(1)])
  [slice] = client.next_slices() else panic("it's one job")
  is_good = each([true, true, true], [false, true, true], [true, false, false])

  sim.allow_panics(3)
  outcomes = run_isolated(is_good, good => if good { slice.run() } else { panic("a bug") })
  expect outcomes.map(outcome => outcome is :advanced(_)) == is_good
}
