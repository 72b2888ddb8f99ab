# Notes

## Open questions
- Does rule 12 have to hold for the largest quick calls on the busiest server? The least work goes first, so `add(1, 2)` waits under 0.1 s even with 250 connections sending. But when all of those keep sending lines that are less work than it is, a 1 ms call or a batch of 100 sums waits about 0.3 s. A quick call inside a line of over 256 KiB waits as that line does.

## Rules that must always hold
1. Every digit of an answer is exact, however often the work was paused.
2. A call whose estimated result exceeds the size limit is refused before work starts, and no answer is larger than the limit.
3. One bad call in a batch never spoils the others.
4. Every call that has an id gets exactly one answer, which carries that id, and no notice about it comes afterward. Only the end of its connection, in the ways listed below, can keep that answer from arriving.
5. A quick call never waits for a long one, and a long one is never held back forever.
6. A cancel stops only the calls with that id on that connection.
7. A formula's result is exactly what its calls would give one at a time with no size limit, however often it was paused. If any of them is undefined, it gives no number.
8. A formula that's estimated over the size limit is refused before any part of it is worked on. One that has started is never refused for its size.
9. No formula, however deep, wide or bad, spoils another call or ends its connection.
10. A decimal stands for exactly the number that's written. It's never rounded, even when it's sent as a JSON number.
11. The server has the memory for each connection that it lets in, whatever mix of calls and notifications is waiting.
12. A quick call waits about 0.1 s at most for other connections' lines, however new its own connection is.

## Other rules
- The size limit is 1,000,000 digits unless the operator sets another. It applies to a numerator and a denominator separately, and to a root's digits on both sides of its point.
- The estimate is made before anything cancels, so `"1000/1000"` to a huge power is refused. It can also be a digit over, as for a long run of nines.
- A call is also refused if an intermediate number would be over four times the size limit. For a root, that number has `degree` times `places` more digits than the radicand.
- An exponent, `n`, `degree` or `places` beyond 10^15 is an invalid param. So is one that's written as a decimal, even `5.0`, and a param that the method doesn't have.
- A decimal is sized as its digits, with the zeros that its point and exponent add above or below the line: `"1.50"` as `"150/100"`, and `"1.5e3"` as `"1500"`. A zero is sized as `"0"`, whatever its exponent is. So the 2,000,000th power of `"0.5"` is refused, although that of `"1/2"` isn't.
- A decimal's exponent may have any number of digits. One that makes the number too long is error 2, and not an invalid param.
- An exponent, `n`, `degree` or `places` that's given as a string may begin with `+`. An operand may not.
- A root is the true root cut off, never rounded, after as many decimal places as the caller asks for, with a flag that says whether anything was cut off.
- Zero to the power zero is 1. A negative root that's cut off to zero has no minus sign.
- A call is quick if it's estimated at up to 1 ms, or 0.1 ms in a batch. It's answered as it's read, and is never refused for lack of room.
- Each connection runs one turn at a time, of about 5 ms. That's a slice of one call, or as many short calls as fit. One operation on the longest numbers can't be split, and takes up to about 0.3 s at the default limit.
- Only quick calls pass long ones on other connections. The rest share the helper threads by connection, so with 40 busy ones on four cores a 2 ms call can wait about a second.
- A progress notice is sent when a call has gained at least 5 percent, and never says 100. A client that has closed its sending side is also sent its oldest call's last percent again, or 0, after each second in which it's sent nothing.
- Arithmetic that's sent as a notification isn't done. A `cancel` that's sent as one is.
- A client may reuse an id. Each of those calls is answered, and a cancel stops them all. Ids are compared as JSON text, so `1`, `1.0` and `"1"` differ.
- A batch has at most 1,000 requests, and its replies keep their order. It's answered with one array, so it waits for its slowest call. Calls on other lines still pass it.
- A connection may have 1,000 long calls waiting, or about 64 whole numbers or 32 fractions at the size limit, counting the larger of each call's operands and its answer. Replies that wait in a batch use up that room too, but not for the calls of their own batch. A notification takes none.
- The server lets in only as many connections as could all fill their room and read the longest line at once, in three quarters of its memory. That's one for each 344 MB at the default limit, and for each 88 MB at 100,000 digits, so it may be none. Any more get error -32000.
- Connections take turns at having their lines read and their quick calls worked out. Three turns of every four go to the least work, and the fourth to the longest wait. A turn is about 5 ms, or the reading of one line of up to 256 KiB. A connection's long calls pause while it waits for one.
- A line of over 256 KiB is read in turns, so other connections are served meanwhile. Its own connection waits for it, and so may other long lines. At the highest size limit, the longest lines can still hold up every connection for up to about 0.5 s. If reading a long line panics or runs out of memory, it gets one error -32603 with a null id.
- A line may have 1 MiB plus four bytes for each digit of the size limit. A longer one, or one that isn't JSON, gets one error with a null id, even if it's a batch and only one call was to blame, and the connection carries on. Other calls are worked on while the rest of a long line arrives. Blank lines are ignored. A connection that begins as HTTP or TLS does is closed with no reply.
- A client that closes only its sending side still gets its answers, even for a last line with no newline. If it disconnects, its work is dropped and its place freed within about 5 s of when its last line is taken in.
- A client that reads nothing for 60 s while answers are waiting is disconnected, and loses those answers and its unfinished calls. Until it reads, its long calls are paused, and the server takes in at most another line's worth of bytes.
- A connection with no calls waiting is closed after 60 s of silence.
- At a shutdown, each unfinished call that's been taken in gets error -32002 under its own id, within about 0.5 s. A line that has arrived but hasn't been taken in, of any length, gets one error -32002 with a null id instead, and none of its calls is answered. That includes a line that's being read, or whose quick calls are being worked out, and one that holds only notifications.
- After a shutdown begins, a client has about 3 s to read what's waiting for it, and then loses the rest.

## Rules for formulas
- A formula is one call, with one id, one estimated cost and one answer. Every rule above applies to it as a whole.
- Calls may nest 100 deep, counting the outer one. A formula may have 100,000 operands, where an inner call counts as one besides its own. An `exponent`, `n`, `degree` or `places` isn't an operand.
- Each inner result is an intermediate number, held to four times the size limit. It's estimated as if nothing canceled, so the denominators of a sum's terms multiply, even if they're all the same. A zero adds nothing to a formula's sum, but as a factor it counts as 1.
- A root is sized by its radicand's value, however long that fraction is. Where a difference cancels in about its first 12 digits, the estimate can be far too high.
- A percent is of the whole estimate, so a formula in which much cancels is answered well before its notices near 100.
- A formula takes room for its digits, for the inner results that it holds at once, and for each operand: 16 bytes for a short one, and 128 for a long one or an inner call. One that needs more than all of the room is let in when the connection has no other long call.
- A formula is read and estimated as its line arrives. That takes about 25 ms for 100,000 operands, and about 0.5 s for a batch that fills the longest line at the default limit.
- An undefined part is error 1 even where the rest makes it needless. It may only be found after some work, and some progress notices.
- An error's path leads to the innermost call that's at fault: for a zero divisor that's the `divide`, and for too many operands it's the call whose operand was one too many. A fault of the outer call has no path.
- A name that's repeated anywhere in a request is error -32600, with no path, even inside an inner call.
