# Notes

## Rules that must always hold
1. Every digit of an answer is exact, however often the work was paused. A decimal stands for exactly the number that's written, even as a JSON number. A formula gives exactly what its calls would give one at a time with no size limit, and no number if any of them is undefined.
2. A call or a formula whose estimated result exceeds the size limit is refused before any part of it is worked on. One that has started is never refused for its size, and no answer is larger than the limit.
3. One bad call in a batch never spoils the others. No formula, however deep, wide or bad, spoils another call or ends its connection.
4. Every call that has an id gets exactly one answer, which carries that id, and no notice about it comes afterward. Only the end of its connection, in the ways that are given below and in README.md, can keep that answer from arriving.
5. A quick call, as README.md defines it, never waits for a long one, and a long one is never held back forever. A small call such as `add(1, 2)` waits about 0.1 s at most for other connections' lines, however new its own connection is. A larger quick call may wait about 0.3 s behind 250 senders of smaller lines, and one inside a line of over 256 KiB waits as that line does.
6. A cancel stops only the calls with that id on that connection.
7. The server has the memory for each connection that it lets in, whatever mix of calls and notifications is waiting.

## Other rules

### Params and results
- A param that the method doesn't have is invalid. So is an `exponent`, `n`, `degree` or `places` that's beyond 10^15, or that's written as a decimal, even `5.0`.
- An `exponent`, `n`, `degree` or `places` that's given as a string may begin with `+`. An operand may not.
- Zero to the power zero is 1. A negative root that's cut off to zero has no minus sign.
- A name that's repeated anywhere in a request is error -32600, with no path, even inside an inner call.

### The size limit
- The limit applies to a numerator and a denominator separately, and to a root's digits on both sides of its point.
- An estimate can be a digit over, as for a long run of nines. A fraction is sized as it's written, so `"1000/1000"` to a huge power is refused.
- A root's intermediate number, which may be four times the limit, has `degree` times `places` more digits than the radicand.
- A decimal is sized as its digits, with the zeros that its point and exponent add above or below the line: `"1.50"` as `"150/100"`, and `"1.5e3"` as `"1500"`. A zero is sized as `"0"`, whatever its exponent is. So the 2,000,000th power of `"0.5"` is refused, although that of `"1/2"` isn't.
- A decimal's exponent may have any number of digits. One that makes the number too long is error 2, and not an invalid param.

### Formulas
- The limit on depth counts the outer call. An inner call counts as one operand besides its own, and an `exponent`, `n`, `degree` or `places` isn't an operand.
- The denominators of a sum's terms multiply in its estimate even if they're all the same. A zero adds nothing to a formula's sum, but as a factor it counts as 1.
- A root is sized by its radicand's value, however long that fraction is. Where a difference cancels in about its first 12 digits, the estimate can be far too high.
- A percent is of the whole estimate, so a formula in which much cancels is answered well before its notices near 100.
- An undefined part may only be found after some work, and some progress notices.
- An error's path leads to the innermost call that's at fault: for a zero divisor that's the `divide`, and for too many operands it's the call whose operand was one too many. A fault of the outer call has no path.

### Lines, batches and ids
- A line may have 1 MiB plus four bytes for each digit of the size limit. A longer one, or one that isn't JSON, gets one error with a null id, even if it's a batch and only one call was to blame, and the connection carries on. Other calls are worked on while the rest of a long line arrives. Blank lines are ignored.
- A batch has at most 1,000 requests, and its replies keep their order. Calls on other lines pass it while it waits.
- Arithmetic that's sent as a notification isn't done. A `cancel` that's sent as one is.
- A client may reuse an id. Each of those calls is answered, and a cancel stops them all. Ids are compared as JSON text, so `1`, `1.0` and `"1"` differ.

### Waiting
- Each connection's long calls run one turn at a time, of about 5 ms. That's a slice of one call, or as many short calls as fit. One operation on the longest numbers can't be split, and takes up to about 0.3 s at the default limit.
- Only quick calls pass long ones on other connections. The rest share the helper threads by connection, so with 40 busy ones on four cores a 2 ms call can wait about a second.
- Connections take turns at having their lines read and their quick calls worked out. Three turns of every four go to the least work, and the fourth to the longest wait. A turn is about 5 ms, or the reading of one line of up to 256 KiB. A connection's long calls pause while it waits for one.
- A formula is read and estimated as its line is taken in. That takes about 25 ms for 100,000 operands, and about 0.5 s for a batch that fills the longest line at the default limit.
- Other connections are served while a line of over 256 KiB is read. Its own connection waits for it, and so may other long lines. At the highest size limit, the longest lines can still hold up every connection for up to about 0.5 s. If reading a long line panics or runs out of memory, it gets one error -32603 with a null id.
- A progress notice is sent when a call has gained at least 5 percent, and never says 100. The one that's repeated to a client that has closed its sending side has its oldest call's last percent, or 0, and comes after each second in which that client is sent nothing.

### Room
- A connection may have 1,000 long calls waiting, or about 64 whole numbers or 32 fractions at the size limit, counting the larger of each call's operands and its answer. Replies that wait in a batch use up that room too, but not for the calls of their own batch. A notification takes none.
- A formula takes room for its digits, for the inner results that it holds at once, and for each operand: 16 bytes for a short one, and 128 for a long one or an inner call. One that needs more than all of the room is let in when the connection has no other long call.
- The server lets in only as many connections as could all fill their room and read the longest line at once, in three quarters of its memory.

### The end of a connection
- A connection that begins as HTTP or TLS does is closed with no reply.
- A connection with no calls waiting is closed after 60 s of silence.
- A client that closes only its sending side still gets its answers, even for a last line with no newline. If it disconnects, its work is dropped and its place freed within about 5 s of when its last line is taken in.
- While a client leaves its answers unread, its long calls are paused, and the server takes in at most another line's worth of bytes. If it's disconnected for that, it loses its unfinished calls too.
- At a shutdown, each unfinished call that's been taken in gets error -32002 under its own id, within about 0.5 s. A line that has arrived but hasn't been taken in, of any length, gets one error -32002 with a null id instead, and none of its calls is answered. That includes a line that's being read, or whose quick calls are being worked out, and one that holds only notifications.
- After a shutdown begins, a client has about 3 s to read what's waiting for it, and then loses the rest.
