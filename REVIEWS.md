# Reviews

## 2027-01-06, after decimals came in

One bug, and no wrong digit. Here `f(x, y)` is short for a call of `f` with those params.

### Bug: waiting batches with many notifications use up the memory, and the connection is reset

**Input.** Start the server with `STET_MEMORY=88M` and `--max-digits 100000`, which lets in one connection. Send this line 1,000 times without waiting for answers, while another thread reads them:

    call = {"jsonrpc": "2.0", "id": 1, "method": "divide", "params": [
        {"method": "power", "params": [3, 15000]},
        {"method": "power", "params": [2, 24000]}]}
    notification = {"jsonrpc": "2.0", "method": "add", "params": [1, 2]}
    line = json.dumps([call] + [notification] * 999, separators=(",", ":")) + "\n"

**The right answer** is 1,000 replies, each a result or error -32001. Every line is within the limits. NOTES.md says that every call with an id is answered (rule 4), and that the server has the memory for each connection that it lets in (rule 11).

**What it did.** It answered 60 to 87 of the batches, and then reset the connection with no error, in three runs of three. The other calls were lost. It logged `task stopped: Memory: there isn't enough memory left to copy its data`. With no memory limit, all 1,000 get a reply.

It happens at the default size limit too, with `STET_MEMORY=344M`, again in three runs of three. Send these lines in a row:
- two of `root(2, 4, 999999)`
- 950 batches, each of `root(2, 2, 10000)` and the same 999 notifications
- five batches, each of 25 sums of 100,000 ones

Only 58 to 76 of those 957 lines were answered. Both loads are answered in full if the notifications are given ids.

### For the owner to decide

NOTES.md or README.md allows each of these, but they could hurt a user. All were seen at the default size limit.

1. **A long column of decimals can't be summed, although its total is short.** A `sum` of 62,500 copies of `0.3333333333333333` gets error 2, "estimated at 1000005 digits". With 62,000 copies it gives `"103333333333333323/5000000000000"`. So measurements hit the size limit well before the limit of 100,000 operands: 70,000 of Python's random floats are refused too. A `root` of degree 1 around the sum gets past it.
2. **A decimal can be refused where the equal number isn't.** `power(2, 1000000)` is answered in 0.07 s, and `power(2.0, 1000000)` gets error 2. So do `power("1.00", 500000)`, which is 1, and `power("0.5", 2000000)`. This is NOTES.md's open question, and the ticket says that a decimal "gives the same answer as the equal fraction would".
3. **A client that has gone keeps its place and a core until its next progress notice.** With 344 MB, one client sent a `sum` of the factorials of 190,001 to 200,000, and closed its socket. The server worked on for 63 s, and let nobody else in. With 1,000 terms that was 8 s, and a formula may have 100,000.
4. **One `NaN` spoils its whole batch.** Python's `json.dumps` writes it for a float by default, and callers may now send floats. A batch of `add(1, NaN)` and `add(1, 2)` isn't JSON, so it gets one error -32700 with a null id.
5. **A root of a close difference can be refused.** `root(power(multiply(subtract("1.00000000000000000001", 1), "1e20"), 60000), 1, 2)` is 1.00, and gets error 2, "estimated at 1200003 digits".
6. **Two limits that the owner has seen before still apply.** A client that asked for 20 million-digit answers, and began to read 75 s later, got none. Behind 40 connections that each ran `root(2, 4, 999999)`, `factorial(6000)` waited up to 2 s, where NOTES.md says about one.

### What else was tried, and held

- 180,000 drawn calls and formulas against Python's fractions, with decimals as strings and JSON numbers, at size limits of 1, 5, 20, 40, 100 and 1,000,000. All of the 98,000 or so results were exact and within the limit, and each error 1 was right.
- Decimals at the size limit, exponents beyond 32 and 64 bits, malformed decimals, a million-digit root sent back as an operand, and roots of huge degree.
- A bad call beside a good one: a million nested lists, 400,000 names, and a lone surrogate.
- Quick calls on a second connection during 14 kinds of heavy input, including the ticket's 5 MB batch. The longest wait was 0.06 s.
- With 344 MB: repeated 5 MB lines, and one sent while the room was full of errors, short answers or million-digit answers.
- Repeated and odd ids, a cancel from another connection and from the call's own batch, a half close after a long line with no newline, and a shutdown just after a long line was sent.

### What README.md calls proved

Each item was read against its claims. README.md now also says that:
- which error code a bad call gets is only tested
- nothing is proved about memory, and a connection that runs out of it loses its answers
- the size check goes by estimates, which can refuse a call whose answer is short
- the order of turns is proved within one connection

## 2027-01-06, a second review of the same code

Two small bugs, which both take several busy connections, and no wrong digit. The first review's bug hasn't been fixed, and wasn't tried again. Unless it says otherwise, each case is at the default size limit, on four cores.

### Bug: a shutdown gives valid long lines an internal error, and is late in ending other calls

**Input.** On each of 12 connections, send a `sum` of 100 copies of `factorial(200000)` with id 1. Then send each the ticket's 5 MB batch, of 25 sums of 100,000 ones. Send SIGTERM 0.3 s after the last write returns, and keep reading on all of them.

**The right answer** is error -32002 for each call, at once and under its own id. NOTES.md says so of a shutdown, and gives a line error -32603 only if reading it panics or runs out of memory.

**What it did.** In three runs of three, six or seven of the batches got only one error -32603, "Internal error", with a null id. None of their calls was answered. On every connection, call 1 got its -32002 only after 1 to 3 s. With 8 connections, four batches got -32603. With 4, none did, but the errors were up to 2 s late.

### Bug: a quick call waits 0.7 s while other connections' wide formulas are read

**Input.** On each of 40 connections at once, send one `sum` of 100,000 ones, with no spaces, which is 200 KB. Meanwhile another connection sends `add(1, 2)` again and again.

**The right answer** is that no `add` waits much over 0.1 s. NOTES.md says that a quick call on another connection waits at most about that long for a formula to be read, and rule 5 says that it never waits for a long call.

**What it did.** An `add` waited 0.65 to 0.72 s, in three runs of three. With 10 connections it waited 0.13 s. When the same 40 lines were padded with spaces to 270 KB, it waited at most 0.03 s. When the 40 each sent batches of 1,000 copies of `root("1.05", 12, 100)`, it waited 1.4 s.

### For the owner to decide

1. **Ordinary series are refused, although their answers are short.** NOTES.md allows this, since a sum's denominators multiply. Unlike the first review's column of decimals, it takes only a thousand or two terms, and a `root` around the sum may not get past it. Each of these gets error 2:
   - The present value of five years of daily payments, which is `root(sum(…), 1, 2)` of `divide(100, power("1.0001", k))` for k from 1 to 1,825. It's 166807.75, and its exact numerator has 7,306 digits. That's estimated at 6,664,978.
   - The sum of `divide(1, factorial(k))` for k from 0 to 999. Its numerator has 2,562 digits, and is estimated at 1,174,679.
   - The sum of `power("1/2", k)` for k from 1 to 3,000. Its numerator has 904 digits, and is estimated at 1,355,087.
2. **At the highest size limit, one fraction can take minutes.** With `--max-digits 10000000`, `power("1.0001", 2400000)` took 9 s, and `multiply` of that by 3 took 122 s. Both were right. At that limit, the longest lines held up a quick call on another connection for 0.5 s.
3. **A client that reads very slowly is treated as one that reads nothing.** One that asked for 12 million-digit answers, and read a steady 1 KB a second, was reset and got none of them. One that read 4 KB a second was still being served after 150 s.

### What else was tried, and held

- Six answers of about 10 million digits, checked in full against Python: a factorial, powers, products and a fourth root.
- 11,583 fractions that were built to be hard to reduce: Fibonacci-like pairs, huge quotients among small ones, nearly equal numbers, and long runs of ones or zeros.
- 58,531 roots of exact powers and their neighbors, with degrees up to 4,097.
- 120,000 roots of powers of close differences, scaled to lie at the size limit. All of the 39,534 results were exact, and none was over the limit.
- Eight connections that used the same ids, for 22,284 mixed calls and cancels, alone and in batches. Each got one right answer, each cancel's `true` or `false` was right, and no notice came after its answer.
- 21 loads with just enough memory for one connection, at limits of 1,000, 100,000 and 1,000,000 digits. They included ids as long as a line, waiting batches of cancels, and formulas that are both deep and wide. Lines of 41 MB were answered at the highest limit.
- Floods of quick calls, cancels, blank lines and bytes with no newline. None held up another connection, and the quick calls didn't starve a long call on their own.
- Lines within two bytes of the longest, with LF, CRLF or no ending. A byte-order mark, escaped names and digits, bytes that aren't UTF-8, and ids that look like HTTP.
- 3,000 reconnections and 200 resets during work on a server with one place, a server on one core, a line sent a byte at a time for over a minute, and the idle limit after a call of 100 s.
