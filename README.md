# Big Number Calls

A JSON-RPC 2.0 server, over TCP, for exact arithmetic on big numbers. It estimates each call's cost from its operands and runs long calls in slices, so a quick sum overtakes a huge factorial on the same connection.

## Running it

    stet build
    tmp/main --listen 127.0.0.1:9000

`--max-digits N` sets the size limit, from 1 to 10,000,000. The default is 1,000,000. There's no sign-in, so listen only where you trust the callers.

At the default limit, the server lets in one connection for each 344 MB of memory, and none if it has less. A lower limit lets in more.

Each message is one line of JSON, in both directions. To try it, in bash:

    exec 3<>/dev/tcp/127.0.0.1/9000
    echo '{"jsonrpc":"2.0","id":1,"method":"factorial","params":[200000]}' >&3
    echo '{"jsonrpc":"2.0","id":2,"method":"add","params":["1/2","1/3"]}' >&3
    sed '/"id":1,"result"/q' <&3 | cut -c1-72

The sum is answered first, and then come the factorial's progress notices and its 973,351 digits:

    {"jsonrpc":"2.0","id":2,"result":"5/6"}
    {"jsonrpc":"2.0","method":"progress","params":{"id":1,"percent":6}}
    …

## Calls

Params go by position or by name. An operand is a JSON number of any length, or a string such as `"-12"`, `"22/7"` or `"19.99"`, or another call (see Formulas). A number in a result is always a string, and a fraction is in lowest terms.

| Method | Params | Example | Its result |
|-|-|-|-|
| `add`, `subtract`, `multiply`, `divide` | `a`, `b` | `divide` of `[6, -4]` | `"-3/2"` |
| `sum`, `product` | `terms`, a list of operands | `sum` of `[["1/2", "1/3", 1]]` | `"11/6"` |
| `power` | `base`, and a whole `exponent` | `["-4/6", -3]` | `"-27/8"` |
| `factorial` | `n` | `[25]` | `"15511210043330985984000000"` |
| `root` | `radicand`, `degree` (2 if left out), `places` (0 if left out) | `[2, 2, 10]` | `{"root":"1.4142135623","exact":false}` |
| `cancel` | `id` | `{"id": 1}` | `true` if it stopped a call, which is then answered with error 3 |

A decimal has an optional `-`, then digits, then optionally a point with digits, and then optionally an exponent, as in `"6.02e23"` or `"1.5E-3"`. It stands for exactly the number that's written, even as a JSON number. So `multiply` of `["19.99", "1.0825"]` is `"865567/40000"`, and `add` of `[0.1, 0.2]` is `"3/10"`. Neither side of a `/` may be a decimal, and nor may an `exponent`, `n`, `degree` or `places`.

A root is cut off toward zero and never rounded, so each of its digits is a digit of the true root. `exact` says that nothing was cut off.

Answers come in any order, so match them by `id`. While a long call runs, the server sends `progress` notifications with its `id` and an estimated `percent`. A client that has closed its sending side may also get one each second whose percent hasn't risen, which is how the server tells it from one that has gone. A batch is answered with one array, when its slowest call is done.

Keep reading while you write. A client that reads nothing for 60 s while answers are waiting is disconnected, and loses them. That happens to one that writes many megabytes of calls before it reads any answer.

An error's `data` says what was wrong. Besides the standard's codes, there are:

| Code | Meaning |
|-|-|
| 1 | The result is undefined: a division by zero, or an even root of a negative number. |
| 2 | The estimated result is over the size limit. |
| 3 | The call was canceled. |
| -32000 | The server has no room for another connection. |
| -32001 | This connection has too much work waiting. Try again after some answers. |
| -32002 | The server is shutting down. With a null id, it stands for a whole line that wasn't taken in. |

NOTES.md has the limits and the smaller rules.

## Formulas

Any operand may be a call, written `{"method": …, "params": …}` with no other members. It stands for its exact result. Its own operands may be calls too, up to 100 calls deep and 100,000 operands in all. `root` can only be the outer call, and an `exponent`, `n`, `degree` or `places` has to be written out.

This is 52 choose 5, and its result is `"2598960"`. It's spread out here, but is sent as one line:

    {"jsonrpc": "2.0", "id": 1, "method": "divide", "params": [
      {"method": "factorial", "params": [52]},
      {"method": "multiply", "params": [
        {"method": "factorial", "params": [5]},
        {"method": "factorial", "params": [47]}]}]}

To get decimal places in place of a fraction, take a `root` with degree 1. This is the monthly payment on 250,000 over 30 years at 5%, and its result is `{"root":"1342.05","exact":false}`:

    {"jsonrpc": "2.0", "id": 2, "method": "root", "params": {
      "degree": 1,
      "places": 2,
      "radicand": {"method": "divide", "params": [
        "250000/240",
        {"method": "subtract", "params": [
          1,
          {"method": "power", "params": ["241/240", -360]}]}]}}}

A formula is one call, with one id, one estimate and one answer. Progress covers the whole of it, and a cancel stops the whole of it. Its result is held to the size limit, and each inner result to four times that, before any of it is worked on. An undefined part is error 1, even if it's multiplied by zero.

A sum is estimated as if its terms' denominators were multiplied together, so a long series can be refused (error 2) although its total is short. The way around that is to sum the terms in several calls, and then sum those answers, which are in lowest terms. For example, one `sum` of the first 3,000 powers of `"1/2"` is refused, but ten sums of 300 each are answered, and so is the `sum` of those ten answers.

When an inner call is at fault, the error's `data` begins with the path to it, as in `b.terms[2]: division by zero`. The path uses the params' names, and counts terms from 0.

## What's proved, and what's tested

The proofs start after a line has been parsed as JSON, and stop before a reply is written as JSON. They say nothing of a batch that's empty or too long, of a line that a shutdown turns away, of work that panics or never ends, or of memory. A connection that runs out of memory is ended, and loses its answers. The proofs rely on the claims of Stet's big-number library.

Proved:
- **Exact digits.** Every digit of an answer is right for the params that the client wrote, however often the work was paused. That covers reading the operands, each method, lowest terms, a root's `exact` flag, and printing. The answer has the id of the call that asked for it. src/asked.stet and src/meaning.stet define what's right.
- **A decimal is never rounded.** It's read with exactly the value of its digits, point and exponent, or refused if it stands for over 10^15 zeros. Its call still has to pass the size check.
- **A formula gives what its calls would,** made one at a time with no size limit. If any part is undefined it gives no number, and once started it's called undefined only if a part is. One that's accepted has no inner `root`, and is within the limits on depth and operands.
- **Valid calls are accepted.** A well-formed call with a defined result, within the limits on a formula, can be refused only for its size, as busy (error -32001), or for an extra param or member. One that's estimated at up to 0.1 ms is never refused as busy.
- **The size check comes first.** No work is done on a call whose result is estimated over the limit, or whose last intermediate number is estimated over four times the limit. The check refuses no other plain call. The estimates aren't proved, and they assume that nothing cancels. So a call with a short answer can be refused, as a `sum` of 62,500 copies of `0.3333333333333333` is.
- **A bad call spoils no others.** Each message of a batch is judged alone. In a line with no valid `cancel`, each bad call gets an error, each good one is answered, started or refused as busy, and earlier calls are left as they were. The line has to be JSON, though: one bare `NaN` fails all of it.
- **One answer for each call.** Each call with an id is either still being worked on or has exactly one answer. Once a connection has no work left, each of its answers has been handed over for sending, once.
- **Canceling** an id stops the calls from earlier lines that have that id, answers each of them as canceled, and leaves the other waiting calls as they were.
- **Short calls go first,** within a connection. A call that's estimated at up to 0.1 ms is worked out as it's received. Among the calls that wait, three turns of every four go to those with the least work left, and the fourth goes to the oldest. Calls share a turn only if they have 5 ms of estimated work or less between them.

Only tested:
- Reading and writing JSON: that a number's characters are kept as they're written, that the deepest formula is read in full, and finding a request's id, method and params, any extra ones, and a cancel's target.
- Which error code a bad call gets, and the path in its error.
- The estimates: that no answer is larger than its estimate, which is tried up to the highest size limit, that each of a formula's inner results is held to four times the limit, and that the estimated work, and how much of it is left, are about right.
- That a call on its own line is answered at once if it's estimated at up to 1 ms, and that a turn takes as many short calls as fit.
- The memory that a formula or a connection takes, and that a call is refused as busy only when its connection's room has run out.
- Canceling a call in the cancel's own batch, and the `true` or `false` that a cancel sends back.
- That the work finishes without a panic.
- The order of what's sent: that a batch's replies keep their order, and that no progress notice follows its answer.
- Everything that touches a socket or a thread: overtaking on a real connection, keeping connections apart, carrying a slice to the helper thread and back, the turns that connections take at having their lines read, how long a quick call waits, reading a long line in turns, overlong lines, finding that a client has gone, the time limits and shutdown.

Drawn batches with every kind of bad call are compared with the replies that their calls get alone. test/run.py compares the built server's answers with Python's, for every method, at up to a million digits. Drawn formulas are compared with their calls made one at a time. Drawn decimals are compared with the fractions that they spell out, and test/decimals.py sends the largest. test/formulas.py compares formulas with Python's fractions, times a long sum and product against single calls, and sends the widest and deepest formulas under a memory limit. test/long_line.py times quick calls while a 5 MB line is read. test/load.py fills every connection under a memory limit, has them all read the longest lines at once, and checks that waiting calls don't slow the reading of a line. test/waiting_batches.py fills a connection with mixes of calls and notifications under a memory limit. test/waits.py times quick calls, on old and new connections, while up to 60 others send each kind of slow line. test/closing.py has clients leave, or close only their sending side. test/shutdown.py stops the server while lines are being taken in.

Checked at run time:
- A slice that panics or runs out of memory fails only its own call, with error -32603. A quick call isn't run in a slice, so a panic there would end its connection.
- Work that comes back from the helper thread has the id of the call that it's taken for. If it didn't, the connection would end.
