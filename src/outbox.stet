// Holds a connection's replies until they're sent. One that belongs to a batch waits for the rest.
import ./messages { Message, Reply }
import ./rpc

// Where the reply to a request goes.
pub type Place = own_line | in_batch(batch: Int, position: Size)

// A notification has no slot, so it takes no memory while its batch waits.
type Slot = waiting | filled(Reply)

// A batch is ready when none of its slots is `unsettled`.
type Batch { slots: List<Slot>, unsettled: Size, held_size: Size = 0 }
  claim @unsettled == @slots.count(slot => slot is :waiting)

  // A slot takes about 100 bytes, whatever is in it. One that no job is going to fill is charged
  // here, so a waiting batch can't hold memory that its connection's room doesn't count.
  claim @held_size >= 100 * (@slots.size - @unsettled)

pub type Outbox {
  ready: List<Message> = [],
  batches: Map<Int, Batch> = Map(),
  last_number: Int = 0,
  pub readonly posted: ProofOnly<List<Reply>> = proof_only([]),  // Every reply so far.
  pub readonly taken: ProofOnly<List<Message>> = proof_only([]),
}
  // No reply is lost, repeated or made up.
  claim every reply: Reply {
    @posted.count_of(reply)
      == times_in(@taken, reply)
        + times_in(@ready, reply)
        + @batches.values().sum(batch => batch.slots.count(slot => slot == :filled(reply)))
  }

  claim every number, batch in @batches { number <= @last_number and batch.unsettled > 0 }

pub spec fn times_in(messages: [Message], reply: Reply) -> Int {
  messages.sum(message => match message {
    :single(only) => Int(only == reply)
    :batch(replies) => replies.count_of(reply)
    :progress(_, _) => 0
  })
}

// Whether a batch is waiting for the reply that goes here.
pub spec fn Outbox.awaits(self, place: Place) -> Bool {
  place is :in_batch(number, position)
    and @batches.get(number) is some(batch)
    and batch.slots.get(position) is some(:waiting)
}

pub fn Outbox.new() -> Outbox {
  claim result.posted.is_empty() and every place: Place { not result.awaits(place) }

  Outbox {}
}

// Returns the batch's number. `size` is how many replies it will have, and one with none isn't
// sent.
pub fn Outbox.open_batch(edit self, size: Size) -> Int {
  claim @posted == old @posted
  claim every place: Place {
    if place is :in_batch(number, position) and number == result {
      not (old self).awaits(place) and @awaits(place) == (position < size)
    } else {
      @awaits(place) == (old self).awaits(place)
    }
  }

  @last_number += 1
  if size > 0 {
    @batches[@last_number] = Batch { slots: List.filled(size, :waiting), unsettled: size }
  }

  @last_number
}

// Every request that has an id ends here exactly once.
pub fn Outbox.settle(edit self, place: Place, take reply: Reply) {
  proved require place is :own_line or @awaits(place)
  claim @posted == old @posted + [old reply]
  claim every other: Place {
    @awaits(other) == ((old self).awaits(other) and other != place)
  }

  @posted = proof_only(@posted + [reply])
  :in_batch(number, position) = place else return @ready.push(:single(reply))
  edit batch = @batches.get(number) else panic("a batch is kept until it's settled")
  batch.fill(position, reply)
  if batch.unsettled > 0 { return }

  replies = (@batches.swap_remove(number) else panic("it was just found")).into_replies()
  @ready.push(:batch(replies))
}

fn Batch.fill(edit self, position: Size, take reply: Reply) {
  proved require @slots.get(position) is some(:waiting)

  @held_size += reply.size()
  @slots[position] = :filled(reply)
  @unsettled -= 1
}

// The replies are moved, since there may be no room for a copy of them.
fn Batch.into_replies(take self) -> List<Reply> {
  claim every reply: Reply {
    result.count_of(reply) == (old @slots).count(slot => slot == :filled(reply))
  }

  var replies = List<Reply>()
  for slot in take @slots {
    if take slot is :filled(reply) { replies.push(reply) }
  }

  replies
}

pub fn Outbox.report_progress(edit self, id: rpc.Id, percent: Int) {
  claim @posted == old @posted and every place: Place { @awaits(place) == (old self).awaits(place) }

  @ready.push(:progress(id, percent))
}

// About how many bytes are waiting in batches, apart from the one that `place` is in.
pub fn Outbox.size_held_outside(self, place: Place) -> Int {
  var held = 0
  for number, batch in @batches {
    if not (place is :in_batch(own, _) and own == number) { held += batch.held_size }
  }

  held
}

// Returns the messages that are ready, and forgets them.
pub fn Outbox.take_ready(edit self) -> List<Message> {
  claim @taken == old @taken + result
  claim @posted == old @posted and every place: Place { @awaits(place) == (old self).awaits(place) }

  // Unless a batch is waiting, every reply has now been taken, once.
  claim if every place: Place { not @awaits(place) } {
    every reply: Reply { times_in(@taken, reply) == @posted.count_of(reply) }
  }

  proof a_batch_awaits_something(self)
  @taken = proof_only(@taken + @ready)
  replace(edit @ready, [])
}

pub fn Outbox.is_empty(self) -> Bool { @ready.is_empty() and @batches.is_empty() }

// Lemmas

proof fn a_batch_awaits_something(outbox: Outbox) {
  claim outbox.batches.is_empty() or any place: Place { outbox.awaits(place) }

  if outbox.batches.entry_list().first() is some(entry) {
    if entry.value.slots.find_where(slot => slot is :waiting) is some(position) {
      prove outbox.awaits(:in_batch(entry.key, position))
    }
  }
}
