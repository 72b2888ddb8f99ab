// How much a connection's waiting calls may hold. A call that doesn't fit is refused as busy.
part of session

const max_jobs = 1000

// Bounds a connection's memory. It's enough for about 32 fractions at the size limit.
pub fn max_held_size(max_digits: MaxDigits) -> Int { 64 * max_digits + (4 << 20) }

// About how many bytes a job will take up.
fn held_size_of(calculation: Calculation) -> Int {
  calculation.id.size + (calculation.estimate.held_bytes.to_int() else panic("it was checked"))
}

// The replies in a batch count too, since they're kept for as long as it has a job. Those in the
// call's own batch don't, or a bad call's reply could take a good call's room.
//
// A formula may be charged more than all of the room. It's let in alone, or it never would be.
fn Session.has_room_for(self, size: Int, place: Place) -> Bool {
  if @jobs.is_empty() { return true }
  held = @jobs.sum(job => job.held_size) + @outbox.size_held_outside(place)
  @jobs.size < max_jobs and held + size <= max_held_size(@max_digits)
}

fn busy_error() -> rpc.Error {
  rpc.Error { kind: :busy, detail: "wait for some answers, and then try again" }
}
