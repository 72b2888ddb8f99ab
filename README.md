# Big Number Calls

A JSON-RPC 2.0 server, over TCP, for exact arithmetic on big numbers. It estimates each call's cost from its operands and runs long calls in slices, so a quick sum overtakes a huge factorial on the same connection.

## Running it

    stet build
    tmp/main --listen 127.0.0.1:9000

`--max-digits N` sets the size limit, from 1 to 10,000,000. The default is 1,000,000. There's no sign-in, so listen only where you trust the callers.

At the default limit, the server lets in one connection for each 344 MB of memory, and none if it has less. A lower limit lets in more.

Each message is one line of JSON, in both directions. To try it, in bash:

    exec 3<>/dev/tcp/127.0.0.1/9000
    echo '{"jsonrpc":"2.0","id":1,"method":"factorial","params":[200000]}' >&3
    echo '{"jsonrpc":"2.0","id":2,"method":"add","params":["1/2","1/3"]}' >&3
    sed '/"id":1,"result"/q' <&3 | cut -c1-72

The sum is answered first, and then come the factorial's progress notices and its 973,351 digits:

    {"jsonrpc":"2.0","id":2,"result":"5/6"}
    {"jsonrpc":"2.0","method":"progress","params":{"id":1,"percent":6}}
    …

## Calls

Params go by position or by name. An operand is a JSON number of any length, or a string such as `"-12"`, `"22/7"` or `"19.99"`, or another call (see Formulas). A number in a result is always a string, and a fraction is in lowest terms.

| Method | Params | Example | Its result |
|-|-|-|-|
| `add`, `subtract`, `multiply`, `divide` | `a`, `b` | `divide` of `[6, -4]` | `"-3/2"` |
| `sum`, `product` | `terms`, a list of operands | `sum` of `[["1/2", "1/3", 1]]` | `"11/6"` |
| `power` | `base`, and a whole `exponent` | `["-4/6", -3]` | `"-27/8"` |
| `factorial` | `n` | `[25]` | `"15511210043330985984000000"` |
| `root` | `radicand`, `degree` (2 if left out), `places` (0 if left out) | `[2, 2, 10]` | `{"root":"1.4142135623","exact":false}` |
| `cancel` | `id` | `{"id": 1}` | `true` if it stopped a call, which is then answered with error 3 |

A decimal has an optional `-`, then digits, then optionally a point with digits, and then optionally an exponent, as in `"6.02e23"` or `"1.5E-3"`. It stands for exactly the number that's written, even as a JSON number. So `multiply` of `["19.99", "1.0825"]` is `"865567/40000"`, and `add` of `[0.1, 0.2]` is `"3/10"`. Neither side of a `/` may be a decimal, and nor may an `exponent`, `n`, `degree` or `places`.

A root is cut off toward zero and never rounded, so each of its digits is a digit of the true root. `exact` says that nothing was cut off.

Answers come in any order, so match them by `id`. While a long call runs, the server sends `progress` notifications with its `id` and an estimated `percent`. A batch is answered with one array, when its slowest call is done.

Keep reading while you write. A client that reads nothing for 60 s while answers are waiting is disconnected, and loses them. That happens to one that writes many megabytes of calls before it reads any answer.

An error's `data` says what was wrong. Besides the standard's codes, there are:

| Code | Meaning |
|-|-|
| 1 | The result is undefined: a division by zero, or an even root of a negative number. |
| 2 | The estimated result is over the size limit. |
| 3 | The call was canceled. |
| -32000 | The server has no room for another connection. |
| -32001 | This connection has too much work waiting. Try again after some answers. |
| -32002 | The server is shutting down. |

NOTES.md has the limits and the smaller rules.

## Formulas

Any operand may be a call, written `{"method": …, "params": …}` with no other members. It stands for its exact result. Its own operands may be calls too, up to 100 calls deep and 100,000 operands in all. `root` can only be the outer call, and an `exponent`, `n`, `degree` or `places` has to be written out.

This is 52 choose 5, and its result is `"2598960"`. It's spread out here, but is sent as one line:

    {"jsonrpc": "2.0", "id": 1, "method": "divide", "params": [
      {"method": "factorial", "params": [52]},
      {"method": "multiply", "params": [
        {"method": "factorial", "params": [5]},
        {"method": "factorial", "params": [47]}]}]}

To get decimal places in place of a fraction, take a `root` with degree 1. This is the monthly payment on 250,000 over 30 years at 5%, and its result is `{"root":"1342.05","exact":false}`:

    {"jsonrpc": "2.0", "id": 2, "method": "root", "params": {
      "degree": 1,
      "places": 2,
      "radicand": {"method": "divide", "params": [
        "250000/240",
        {"method": "subtract", "params": [
          1,
          {"method": "power", "params": ["241/240", -360]}]}]}}}

A formula is one call, with one id, one estimate and one answer. Progress covers the whole of it, and a cancel stops the whole of it. Its result is held to the size limit, and each inner result to four times that, before any of it is worked on. An undefined part is error 1, even if it's multiplied by zero.

When an inner call is at fault, the error's `data` begins with the path to it, as in `b.terms[2]: division by zero`. The path uses the params' names, and counts terms from 0.

## What's proved, and what's tested

The proofs start after a line has been parsed as JSON, and stop before a reply is written as JSON. They say nothing of a batch that's empty or too long, or of work that panics or never ends, and they rely on the claims of Stet's big-number library.

Proved:
- **Exact digits.** An answer has exactly the characters that src/asked.stet and src/meaning.stet define for the params that the client wrote, however the work was cut into slices. That covers reading signs and digits, each arithmetic method, a negative exponent, reducing a fraction, a root and its `exact` flag, and printing. The answer has the id of the call that asked for it.
- **A decimal is never rounded.** Every text of the form above is read as a decimal, with exactly the value of its digits, point and exponent, unless it stands for over 10^15 zeros. That one is refused as too large.
- **A formula gives what its calls would.** The same holds for a whole formula, wherever it's paused, and its answer is the one that putting each inner result in lowest terms would give. If any part is undefined it gives no number, and once started it's called undefined only if a part is. One that's accepted has no inner `root`, and is within the limits on depth and operands.
- **Valid calls are accepted.** A call with well-formed params and a defined result, within the limits on a formula and on a decimal's zeros, is refused only for a param or an inner call's member that's left over, by the size check, or as busy, and one that's estimated at up to 0.1 ms is never refused as busy. Finding what's left over is only tested, and so is that a longer call is refused as busy only when the room has run out.
- **The size check comes first.** It refuses a plain call exactly when its estimate is over the limit, or that of an intermediate number is over four times the limit. It refuses a formula then too. No work is done on a call that hasn't passed it. The estimates themselves are only tested, and so is holding each inner result to four times the limit.
- **A bad call spoils no others.** What to do about each message of a batch is decided from that message alone. In a line with no valid `cancel`, each bad call gets its error, each good one is answered, started or told that there's no room, and earlier calls are left as they were.
- **One answer for each call.** Under each id, the answers given and the calls still being worked on add up to the calls received. Once no work is left, no batch is still waiting, and each answer is handed over for sending exactly once.
- **Canceling** an id stops the calls with that id, answers each of them as canceled, and leaves the other waiting calls as they were. That holds for the calls from earlier lines, wherever in a line the cancel is. Canceling a call in the cancel's own batch, and the `true` or `false` that's sent back, are only tested.
- **Short calls go first.** A call that's estimated at up to 0.1 ms is worked out as it's received. Three turns of four go to the calls with the least cost left, and the oldest call gets one of any four turns in a row. Calls share a turn only if they have 5 ms of estimated work or less between them. The threshold of 1 ms for a call on its own line, working out the cost that's left, and that a turn takes as many short calls as fit, are only tested.

Only tested:
- That a JSON number's characters are kept as they're written. Finding a request's id, method and params, reading a cancel's target, and writing replies as JSON.
- That the work finishes without a panic.
- The path in an error, that the deepest formula's JSON is read in full, and the memory that a formula or a connection takes.
- That no answer is larger than its estimate, which is tried up to the highest size limit, and that the estimated costs are about right.
- The order of what's sent: that a batch's replies keep their order, and that no progress notice follows its answer.
- Everything that touches a socket or a thread: overtaking on a real connection, keeping connections apart, carrying a slice to the helper thread and back, reading a long line in turns, overlong lines, the time limits and shutdown.

Drawn batches with every kind of bad call are compared with the replies that their calls get alone. test/run.py compares the built server's answers with Python's, for every method, at up to a million digits. Drawn formulas are compared with their calls made one at a time. Drawn decimals are compared with the fractions that they spell out, and test/decimals.py sends the largest. test/formulas.py compares formulas with Python's fractions, times a long sum and product against single calls, and sends the widest and deepest formulas under a memory limit. test/long_line.py times quick calls while a 5 MB line is read. test/load.py fills every connection under a memory limit, has them all read the longest lines at once, and checks that waiting calls don't slow the reading of a line.

Checked at run time:
- A slice that panics or runs out of memory fails only its own call, with error -32603. A quick call isn't run in a slice, so a panic there would end its connection.
- Work that comes back from the helper thread has the id of the call that it's taken for. If it didn't, the connection would end.
