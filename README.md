# Big Number Calls

A JSON-RPC 2.0 server, over TCP, for exact arithmetic on big numbers. It estimates each call's cost from its operands and runs long calls in slices, so a quick sum overtakes a huge factorial on the same connection.

## Running it

    stet build
    tmp/main --listen 127.0.0.1:9000

`--max-digits N` sets the size limit, from 1 to 10,000,000. The default is 1,000,000. There's no sign-in, so listen only where you trust the callers.

Each message is one line of JSON, in both directions. To try it, in bash:

    exec 3<>/dev/tcp/127.0.0.1/9000
    echo '{"jsonrpc":"2.0","id":1,"method":"factorial","params":[200000]}' >&3
    echo '{"jsonrpc":"2.0","id":2,"method":"add","params":["1/2","1/3"]}' >&3
    sed '/"id":1,"result"/q' <&3 | cut -c1-72

The sum is answered first, and then come the factorial's progress notices and its 973,351 digits:

    {"jsonrpc":"2.0","id":2,"result":"5/6"}
    {"jsonrpc":"2.0","method":"progress","params":{"id":1,"percent":6}}
    …

## Calls

Params go by position or by name. An operand is a JSON integer of any length, or a string such as `"-12"` or `"22/7"`. A number in a result is always a string, and a fraction is in lowest terms.

| Method | Params | Example | Its result |
|-|-|-|-|
| `add`, `subtract`, `multiply`, `divide` | `a`, `b` | `divide` of `[6, -4]` | `"-3/2"` |
| `power` | `base`, and a whole `exponent` | `["-4/6", -3]` | `"-27/8"` |
| `factorial` | `n` | `[25]` | `"15511210043330985984000000"` |
| `root` | `radicand`, `degree` (2 if left out), `places` (0 if left out) | `[2, 2, 10]` | `{"root":"1.4142135623","exact":false}` |
| `cancel` | `id` | `{"id": 1}` | `true` if it stopped a call, which is then answered with error 3 |

A root is cut off toward zero and never rounded, so each of its digits is a digit of the true root. `exact` says that nothing was cut off.

Answers come in any order, so match them by `id`. While a long call runs, the server sends `progress` notifications with its `id` and an estimated `percent`. A batch is answered with one array, when its slowest call is done.

Keep reading while you write. A client that reads nothing for 60 s while answers are waiting is disconnected, and loses them. That happens to one that writes many megabytes of calls before it reads any answer.

An error's `data` says what was wrong. Besides the standard's codes, there are:

| Code | Meaning |
|-|-|
| 1 | The result is undefined: a division by zero, or an even root of a negative number. |
| 2 | The estimated result is over the size limit. |
| 3 | The call was canceled. |
| -32000 | The server has no room for another connection. |
| -32001 | This connection has too much work waiting. Try again after some answers. |
| -32002 | The server is shutting down. |

NOTES.md has the limits and the smaller rules.

## What's proved, and what's tested

Proved:
- If the work on a call finishes, its answer has exactly the characters that src/meaning.stet defines, however it was cut into slices. That covers converting the operands' digits, the arithmetic, reducing a fraction, a root and its `exact` flag, and printing.
- The size check refuses a call exactly when its estimate is over the limit, or that of an intermediate number is over four times the limit.
- Given the calls' remaining costs, the scheduler picks the cheapest in three turns of four. The oldest call gets one of any four turns in a row.
- Canceling an id takes the calls with that id out of the waiting work, and leaves the others as they were.

Only tested:
- Reading a call from JSON, which includes turning `subtract`, `divide` and a negative exponent into a sum, a product and an inverted base, and writing the answer as JSON.
- That the work finishes without a panic, and that the size check comes before it.
- That no answer is larger than its estimate, and that the estimated costs are about right.
- That every call gets one answer with its own id, that a slice goes back to its own call, and that a bad call doesn't spoil its batch.
- Overtaking on a real connection, progress notices, quotas and shutdown.

test/run.py compares the built server's answers with Python's, for every method, at up to a million digits.

Checked at run time: a slice that panics or runs out of memory fails only its own call, with error -32603.
