// Tells a connection that the server is shutting down.
//
// That takes two ways, since a connection waits in two kinds of place. It has to go on using its
// socket, to send its errors, so a wait for input or for a slice is woken and not canceled. A wait
// inside intake.stet is the opposite: its line is given up, and only a cancel can stop the reading.
import tasks
import ./worker { Desk }

// Runs beside a connection, and wakes it. A slice can outlast the time for shutting down, so a
// connection mustn't wait for it to end.
pub fn announce_to_desk() {
  if Signal.wait_for_term() is :stop { Desk.announce_shutdown() }
}

// A shutdown cut the work short.
pub data Interrupted {}

// Runs `f`, and cancels its waits if a shutdown begins.
pub fn interruptible<R>(f: fn() -> R fails Interrupted) -> R fails Interrupted {
  tasks.cancel_when(f, () => { _ = Signal.wait_for_term() })
}
