# Big Number Calls

This is a server for programs that need exact arithmetic on numbers too large for their own tools. They send it JSON-RPC 2.0 calls over TCP, asking for powers, factorials, roots and fractions. It estimates each call's cost from its operands and runs long calls in slices, so a quick sum overtakes a huge factorial on the same connection.

## Running it

Build the server and start it:

    stet build
    tmp/main --listen 127.0.0.1:9000

It prints a line when it's listening, and keeps running until you stop it with Ctrl-C. So leave it there, and send the calls from a second shell, which has to be bash. Each message is one line of JSON, in both directions:

    exec 3<>/dev/tcp/127.0.0.1/9000
    echo '{"jsonrpc":"2.0","id":1,"method":"factorial","params":[200000]}' >&3
    echo '{"jsonrpc":"2.0","id":2,"method":"add","params":["1/2","1/3"]}' >&3
    sed '/"id":1,"result"/q' <&3 | cut -c1-72

The sum is answered first. Then come the factorial's progress notices, and the start of its 973,351 digits:

    {"jsonrpc":"2.0","id":2,"result":"5/6"}
    {"jsonrpc":"2.0","method":"progress","params":{"id":1,"percent":6}}
    …

There's no sign-in, so listen only where you trust the callers.

The size limit is the most digits that a number in an answer may have. It's 1,000,000, unless `--max-digits N` sets it to another number from 1 to 10,000,000. At the default limit, the server lets in one connection for each 344 MB of memory, and none if it has less. A lower limit lets in more.

The program exits with code 2 if an option is missing or wrong, and with code 1 if it can't listen.

## Calls

Params go by position or by name. An operand is a JSON number of any length, or a string such as `"-12"`, `"22/7"` or `"19.99"`, or another call (see Formulas). A number in a result is always a string, and a fraction is in lowest terms.

| Method | Params | Example | Its result |
|-|-|-|-|
| `add`, `subtract`, `multiply`, `divide` | `a`, `b` | `divide` of `[6, -4]` | `"-3/2"` |
| `sum`, `product` | `terms`, a list of operands | `sum` of `[["1/2", "1/3", 1]]` | `"11/6"` |
| `power` | `base`, and a whole `exponent` | `["-4/6", -3]` | `"-27/8"` |
| `factorial` | `n` | `[25]` | `"15511210043330985984000000"` |
| `root` | `radicand`, `degree` (2 if left out), `places` (0 if left out) | `[2, 2, 10]` | `{"root":"1.4142135623","exact":false}` |
| `cancel` | `id` | `{"id": 1}` | `true` if it stopped a call, which is then answered with error 3 |

A decimal has an optional `-`, then digits, then optionally a point with digits, and then optionally an exponent, as in `"6.02e23"` or `"1.5E-3"`. It stands for exactly the number that's written, even as a JSON number. So `multiply` of `["19.99", "1.0825"]` is `"865567/40000"`, and `add` of `[0.1, 0.2]` is `"3/10"`. Neither side of a `/` may be a decimal, and nor may an `exponent`, `n`, `degree` or `places`.

A root is cut off toward zero and never rounded, so each of its digits is a digit of the true root. `exact` says that nothing was cut off.

Answers come in any order, so match them by `id`. While a long call runs, the server sends `progress` notifications with its `id` and an estimated `percent`. A client that has closed its sending side may also get one each second whose percent hasn't risen, which is how the server tells it from one that has gone. A batch is answered with one array, when its slowest call is done.

Keep reading while you write. A client that reads nothing for 60 s while answers are waiting is disconnected, and loses them. That happens to one that writes many megabytes of calls before it reads any answer.

An error's `data` says what was wrong. Besides the standard's codes, there are:

| Code | Meaning |
|-|-|
| 1 | The result is undefined: a division by zero, or an even root of a negative number. |
| 2 | The estimated result is over the size limit. |
| 3 | The call was canceled. |
| -32000 | The server has no room for another connection. |
| -32001 | This connection has too much work waiting. Try again after some answers. |
| -32002 | The server is shutting down. With a null id, it stands for a whole line that wasn't taken in. |

NOTES.md has the limits and the smaller rules.

## Formulas

Any operand may be a call, written `{"method": …, "params": …}` with no other members. It stands for its exact result. Its own operands may be calls too, up to 100 calls deep and 100,000 operands in all. `root` can only be the outer call, and an `exponent`, `n`, `degree` or `places` has to be written out.

This is 52 choose 5, and its result is `"2598960"`. It's spread out here, but is sent as one line:

    {"jsonrpc": "2.0", "id": 1, "method": "divide", "params": [
      {"method": "factorial", "params": [52]},
      {"method": "multiply", "params": [
        {"method": "factorial", "params": [5]},
        {"method": "factorial", "params": [47]}]}]}

To get decimal places in place of a fraction, take a `root` with degree 1. This is the monthly payment on 250,000 over 30 years at 5%, and its result is `{"root":"1342.05","exact":false}`:

    {"jsonrpc": "2.0", "id": 2, "method": "root", "params": {
      "degree": 1,
      "places": 2,
      "radicand": {"method": "divide", "params": [
        "250000/240",
        {"method": "subtract", "params": [
          1,
          {"method": "power", "params": ["241/240", -360]}]}]}}}

A formula is one call, with one id, one estimate and one answer. Progress covers the whole of it, and a cancel stops the whole of it. Its result is held to the size limit, and each inner result to four times that, before any of it is worked on. An undefined part is error 1, even if it's multiplied by zero.

A sum is estimated as if its terms' denominators were multiplied together, so a long series can be refused (error 2) although its total is short. The way around that is to sum the terms in several calls, and then sum those answers, which are in lowest terms. For example, one `sum` of the first 3,000 powers of `"1/2"` is refused, but ten sums of 300 each are answered, and so is the `sum` of those ten answers.

When an inner call is at fault, the error's `data` begins with the path to it, as in `b.terms[2]: division by zero`. The path uses the params' names, and counts terms from 0.

## What's proved

`stet prove` proves these, within the bounds that follow the list. src/asked.stet and src/meaning.stet define what a right answer is.

- **Every digit is exact.** An answer is right for the params that the client wrote, however often the work was paused, and it has the id of the call that asked for it. That covers reading the operands, each method, lowest terms, a root's `exact` flag, and printing.
- **A decimal is never rounded.** It's read with exactly the value of its digits, point and exponent, or refused if it stands for over 10^15 zeros. Its call still has to pass the size check.
- **A formula gives what its calls would,** made one at a time with no size limit. If any part is undefined it gives no number, and once started it's called undefined only if a part is. One that's accepted has no inner `root`, and is within the limits on depth and operands.
- **Valid calls are accepted.** A well-formed call with a defined result, within the limits on a formula, can be refused only for its size, as busy (error -32001), or for an extra param or member.
- **The size check comes first.** No work is done on a call whose result is estimated over the limit, or whose last intermediate number is estimated over four times the limit. The check refuses no other plain call. A plain call has all of its operands written out, and isn't a `sum` or a `product`.
- **A bad call spoils no others.** Each message of a batch is judged alone. In a line with no valid `cancel`, each bad call gets an error, each good one is answered, started or refused as busy, and earlier calls are left as they were.
- **Each call gets one answer.** A call with an id is either still being worked on or has exactly one answer. Once a connection has no work left, each of its answers has been handed over for sending, once.
- **A cancel stops the right calls.** It stops the calls from earlier lines that have its target's id, answers each of them as canceled, and leaves the other waiting calls as they were.
- **A quick call is worked out as its line is taken in,** and is never refused as busy. A call is quick if it's estimated at up to 1 ms, or 0.1 ms in a batch.
- **Short calls go first within a connection.** Among the calls that wait, three turns of every four go to those with the least work left, and the fourth goes to the oldest. Calls share a turn only if they have 5 ms of estimated work or less between them.

### Where the proofs stop

- They start after a line has been parsed as JSON, and stop before a reply is written as JSON. A line that isn't JSON fails as a whole, so one bare `NaN` spoils its batch.
- They take the estimates as given. An estimate assumes that nothing cancels, so a call with a short answer can be refused, as a `sum` of 62,500 copies of `0.3333333333333333` is.
- They say nothing of a batch that's empty or too long, of a line that a shutdown turns away, or of work that panics or never ends.
- They say nothing of memory. A connection that runs out of it is ended, and loses its answers.
- They rely on the claims of Stet's big-number library.

## What's only tested

`stet test` runs the tests in src/. Among them, drawn formulas are compared with their calls made one at a time, drawn decimals with the fractions that they spell out, and drawn batches with the replies that their calls get alone.

`stet test --scripts` also runs the scripts in test/ against the built server. They compare its answers with Python's, for every method and at up to a million digits. They also time it, and fill it under a memory limit. Each says at its top what it checks.

These rest on the tests alone:

- **JSON.** A number's characters are kept as they're written, and the deepest formula is read in full. A request's id, method and params are found, and so are any extra params and a cancel's target.
- **Errors.** A bad call gets the right code and the right path.
- **Estimates.** No answer is larger than its estimate, which is tried up to the highest size limit. Each of a formula's inner results is held to four times the limit. The estimated work, and how much of it is left, are about right.
- **Work.** It finishes without a panic, and a turn takes as many short calls as fit.
- **Canceling.** A cancel stops a call in its own batch, and sends back the right `true` or `false`.
- **Order.** A batch's replies keep their order, and no progress notice follows its answer.
- **Memory.** Formulas and connections fit in the memory that's allowed for them. A call is refused as busy only when its connection's room has run out.
- **Sockets and threads.** A quick call overtakes on a real connection, and connections are kept apart. A slice gets to its helper thread and back.
- **Waiting.** Connections take turns at having their lines read, and a quick call waits no longer than NOTES.md allows. A line of over 256 KiB is read with pauses, and gets the replies that a shorter one would.
- **Limits and shutdown.** An overlong line is refused, and a client that has gone is found. The time limits are kept, and a shutdown answers the unfinished calls.

## What's checked at run time

- A slice that panics or runs out of memory fails only its own call, with error -32603. A quick call isn't run in a slice, so a panic there would end its connection.
- Work that comes back from the helper thread has the id of the call that it's taken for. If it didn't, the connection would end.
