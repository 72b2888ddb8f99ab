# Big Number Calls

A JSON-RPC 2.0 server for exact arithmetic on big numbers, over TCP. Each message is one line of JSON.
