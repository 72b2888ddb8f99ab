# Notes

## Open questions about the spec
- **May a quick sum overtake a huge factorial in the same batch?** JSON-RPC 2.0 answers a batch with one array, so here the batch waits for its slowest call. Calls on other lines still pass it.
- **What is an exact root of 2?** Here it's the true root cut off, never rounded, after as many decimal places as the caller asks for, with a flag that says whether anything was cut off.
- **What is the size limit?** The spec gives no number. Here it's 1,000,000 digits unless the operator sets another.
- **How long does the server wait for a client that doesn't read?** The spec doesn't say. Here it's 60 s, and then the connection ends and its answers are lost. Waiting forever would leave a client that's stuck writing hung for good, along with its place on the server.
- **How many connections should fit?** Here each is allowed all the memory that it could use, so a machine with 1 GB takes about six at the default limit. Less room for each, or a lower size limit, would let in more.
- **Does a call spoil its batch if it makes the line too long, or not JSON?** Here it does: the whole line gets one error with a null id. JSON-RPC asks for that for bad JSON. Sparing the other calls in an overlong line would mean parsing it as it arrives.
- **Should short calls pass long ones on other connections too?** Here only quick calls do. The rest share the helper threads by connection, so with 40 busy ones on four cores a 2 ms call can wait about a second. The alternative is one queue for the whole server.

## Rules that must always hold
1. Every digit of an answer is exact, however often the work was paused.
2. A call whose estimated result exceeds the size limit is refused before work starts, and no answer is larger than the limit.
3. One bad call in a batch never spoils the others.
4. Every call that has an id gets exactly one answer, which carries that id, and no notice about it comes afterward. Only the end of its connection, in the ways listed below, can keep that answer from arriving.
5. A quick call never waits for a long one, and a long one is never held back forever.
6. A cancel stops only the calls with that id on that connection.

## Other rules
- The size limit applies to a numerator and a denominator separately, and to a root's digits on both sides of its point.
- The estimate is made before anything cancels, so `"1000/1000"` to a huge power is refused. It can also be a digit over, as for a long run of nines.
- A call is also refused if an intermediate number would be over four times the size limit. For a root, that number has `degree` times `places` more digits than the radicand.
- An exponent, `n`, `degree` or `places` beyond 10^15 is an invalid param. So is an operand with a decimal point or an exponent, and a param that the method doesn't have.
- An exponent, `n`, `degree` or `places` that's given as a string may begin with `+`. An operand may not.
- Zero to the power zero is 1. A negative root that's cut off to zero has no minus sign.
- A call is quick if it's estimated at up to 1 ms, or 0.1 ms in a batch. It's answered as it's read, and is never refused for lack of room.
- Each connection runs one turn at a time, of about 5 ms. That's a slice of one call, or as many short calls as fit. One operation on the longest numbers can't be split, and takes up to about 0.3 s at the default limit.
- A progress notice is sent when a call has gained at least 5 percent, and never says 100.
- Arithmetic that's sent as a notification isn't done. A `cancel` that's sent as one is.
- A client may reuse an id. Each of those calls is answered, and a cancel stops them all. Ids are compared as JSON text, so `1`, `1.0` and `"1"` differ.
- A batch has at most 1,000 requests, and its replies keep their order.
- A connection may have 1,000 long calls waiting, or about 64 whole numbers or 32 fractions at the size limit, counting the larger of each call's operands and its answer. Replies that wait in a batch use up that room too, but not for the calls of their own batch.
- The server lets in as many connections as could fill their room in half of its memory. At the default limit that's one for each 177 MB, and any more get error -32000.
- A line may have 1 MiB plus four bytes for each digit of the size limit. A longer one, or one that isn't JSON, gets an error with a null id, and the connection carries on. Other calls are worked on while the rest of a long line arrives. Blank lines are ignored. A connection that begins as HTTP or TLS does is closed with no reply.
- A client that closes only its sending side still gets its answers, even for a last line with no newline. If it disconnects, its work is dropped.
- A client that reads nothing for 60 s while answers are waiting is disconnected, and loses those answers and its unfinished calls. Until it reads, its long calls are paused, and the server takes in at most another line's worth of bytes.
- A connection with no calls waiting is closed after 60 s of silence.
- At a shutdown, unfinished calls get error -32002 at once. A client has about 3 s to read what's waiting for it, and then loses the rest.
