# Notes

## Open questions about the spec
- **May a quick sum overtake a huge factorial in the same batch?** JSON-RPC 2.0 answers a batch with one array, so here the batch waits for its slowest call. Calls on other lines still pass it.
- **What is an exact root of 2?** Here it's the true root cut off, never rounded, after as many decimal places as the caller asks for, with a flag that says whether anything was cut off.
- **What is the size limit?** The spec gives no number. Here it's 1,000,000 digits unless the operator sets another.

## Rules that must always hold
1. Every digit of an answer is exact, however often the work was paused.
2. A call whose estimated result exceeds the size limit is refused before work starts, and no answer is larger than the limit.
3. One bad call in a batch never spoils the others.
4. Every call that has an id gets exactly one answer, which carries that id, and no notice about it comes afterward.
5. A quick call never waits for a long one, and a long one is never held back forever.
6. A cancel stops only the calls with that id on that connection.
