// These tests run the real main on a simulated network and clock.
import tasks
import server/scenarios { checkpoint, send_sigterm, write_bytes }
import ./server_helpers { send, with_server }
import ./wire { batch, long_call, request }

test "a reply is one line of JSON" with scenarios {
  with_server(main, () => {
    reply = write_bytes("a", "{request(1, "add", "[2, 3]")}\r\n", 1s)
    expect reply.bytes() == `{"jsonrpc":"2.0","id":1,"result":"5"}` + "\n"
  })
}

test "a connection carries on after a line that isn't JSON" with scenarios {
  with_server(main, () => {
    expect send("a", ["[oops", request(1, "add", "[2, 3]")]) == ["null error -32700", `1 = "5"`]
  })
}

test "a bare NaN fails its whole line, and one in quotes only its own call" with scenarios {
  with_server(main, () => {
    good = request(2, "add", "[1, 2]")
    expect send("a", [batch([request(1, "add", "[1, NaN]"), good])]) == ["null error -32700"]
    expect send("a", [batch([request(1, "add", `[1, "NaN"]`), good])])
      == [`[1 error -32602, 2 = "3"]`]
  })
}

test "a connection that begins as HTTP does is closed with no reply" with scenarios {
  with_server(main, () => {
    reply = write_bytes("browser", "GET / HTTP/1.1\r\nHost: localhost\r\n\r\n", 1s)
    expect reply.is_closed() and reply.bytes().is_empty()
    expect send("a", [request(1, "add", "[1, 2]")]) == [`1 = "3"`]
  })
}

test "the operator sets the size limit" with scenarios {
  with_server(main, ["--max-digits", "3"], () => {
    lines = [request(1, "factorial", "[6]"), request(2, "factorial", "[7]")]
    expect send("a", lines) == [`1 = "720"`, "2 error 2"]
  })
}

test "a shutdown doesn't wait for an idle client" with scenarios {
  with_server(main, () => {
    expect send("a", [request(1, "add", "[2, 3]")]) == [`1 = "5"`]
    since = checkpoint()
    send_sigterm()
    expect since.exit_codes() == [0]
    expect checkpoint().at - since.at < 1000
  })
}

test "a quick sum overtakes a huge factorial on the same connection" with scenarios {
  with_server(main, () => {
    lines = [long_call(1), request(2, "add", "[2, 3]")]
    expect send("a", lines) == [`2 = "5"`, "1 = 166714 digits"]
  })
}

test "clients that use the same ids at once each get their own answers" with scenarios {
  with_server(main, () => {
    replies = simulate(only: [], () => tasks.map_index(3, i => {
      send("client-{i}", [request(1, "power", "[10, {15_000 + i}]"), request(2, "add", "[1, {i}]")])
    }))

    for i, lines in replies {
      expect lines.sorted() == ["1 = {15_001 + i} digits", "2 = \"{1 + i}\""]
    }
  })
}
