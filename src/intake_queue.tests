type Record { costs: List<Int> = [] }

fn Record.add(edit self, cost: Int) { @costs.push(cost) }
fn Record.all(self) -> List<Int> { @costs }

shared port Done = Record { add, all }

with Intake = Queue(), Done = Record {}

fn work(cost: CostLeft) {
  wait_for_permit(cost) catch _ { return }
  Done.add(cost)
}

test "short work that arrives behind any amount of long work waits for one piece at most" {
  long = 4 * turn_cost
  short = each(1, turn_cost + 1)
  arrives_after = each(1..9)
  tasks.cancel_when(
    () => tasks.each_index(40, _ => {
      work(long)
      if Done.all().size == arrives_after { work(short) }
    }),
    grant_permits,
  )

  expect Done.all().size == 41
  expect Done.all().find(short) is some(position) and position <= arrives_after + 1
}

test "long work isn't held back by an endless stream of short work" {
  long = 4 * turn_cost
  tasks.cancel_when(
    () => tasks.each_index(9, i => {
      if i == 8 {
        work(long)
      } else {
        for _ in 0..100 { work(turn_cost / 2) }
      }
    }),
    grant_permits,
  )

  expect Done.all().find(long) is some(position) and position < 30
}

type Share = Int where 1 <= it <= 8

test "everyone who keeps waiting gets a permit, whoever gives up" (waiters: [(Share, Bool); 6]) {
  simulate(
    only: [],
    () => tasks.cancel_when(
      () => tasks.each_index(waiters.size, i => {
        (share, gives_up) = waiters[i]
        if gives_up {
          tasks.cancel_when(
            () => wait_for_permit(share * turn_cost) catch _ {},
            () => {
              for _ in 0..share { _ = tasks.sleep(0s) }
            },
          )
        } else {
          work(share * turn_cost / 4)
        }
      }),
      grant_permits,
    ),
  )

  expect Done.all().size == waiters.count(((_, gives_up)) => not gives_up)
  expect not Intake.is_between_turns()
}
