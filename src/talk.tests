// Work takes no time in a simulation, so these tests run a server whose turns take a minute each.
import cli
import server/scenarios { checkpoint, send_sigterm, wait, write_bytes, write_bytes_until }
import ./server_helpers { arrived, is_open, send, with_server, write }
import ./wire { batch, long_call, one_turn_call, request, summaries }

data SlowOptions is cli.Cli { listen: net.Address }

fn slow_main() -> u8 {
  options = cli.read<SlowOptions>("slow") catch _ { return 2 }
  if serve(options.listen, 1_000_000, run_slowly) { 0 } else { 1 }
}

fn run_slowly(slices: [Slice]) -> List<Outcome> {
  has_woken = tasks.sleep(1m) is :woke
  slices.map(slice => if has_woken { slice.run() } else { :stopped })
}

test "a quick call doesn't wait for a running slice, on any connection" with scenarios {
  with_server(slow_main, () => {
    expect send("a", [one_turn_call(1)]) == []
    expect send("a", [request(2, "add", "[2, 3]")]) == [`2 = "5"`]
    expect send("b", [request(1, "add", "[2, 4]")]) == [`1 = "6"`]
    wait(2m)
    expect arrived("a") == ["1 = 50000 digits"]
  })
}

test "a client is only idle from when its last answer was sent" with scenarios {
  with_server(slow_main, () => {
    expect send("a", [one_turn_call(1)]) == []
    expect send("a", [one_turn_call(2)]) == []
    wait(2m + 50s)
    answers = write_bytes("a", "", 1s)
    expect summaries(answers.bytes().utf8_lossy()) == ["1 = 50000 digits", "2 = 50000 digits"]
    expect not answers.is_closed()
    expect send("a", [request(3, "add", "[2, 3]")]) == [`3 = "5"`]
    wait(58s)
    expect is_open("a")
    wait(2s)
    expect not is_open("a")
  })
}

test "a client may wait in silence for as long as its call takes" with scenarios {
  with_server(slow_main, () => {
    expect send("a", [long_call(1)]) == []
    output = write_bytes_until("a", "", 1h, reply => reply.bytes().ends_with("\"}\n"))
    expect summaries(output.bytes().utf8_lossy()) == ["1 = 166714 digits"]
  })
}

test "a client may leave its answers unread for a minute, and no longer" with scenarios {
  with_server(slow_main, () => {
    // The answer is ready in a minute, and its id is more than the network will hold.
    id = "1".repeat(300_000)
    line = one_turn_call(0).replace(`"id":0`, `"id":` + id)
    expect send("in time", [line]) == []
    expect send("too late", [line]) == []

    wait(1m + 55s)
    expect arrived("in time") == ["{id} = 50000 digits"]
    wait(6s)
    late = write_bytes("too late", "", 1s)
    expect late.is_closed() and not late.bytes().ends_with("\n")
    expect is_open("in time")
  })
}

test "a client can cancel its own call in the middle of a slice, and nobody else's" with scenarios {
  with_server(slow_main, () => {
    expect send("a", [one_turn_call(1)]) == []
    expect send("b", [one_turn_call(1)]) == []
    expect send("c", [request(2, "cancel", "[1]")]) == ["2 = false"]
    expect send("a", [request(2, "cancel", "[1]")]) == ["1 error 3", "2 = true"]
    wait(2m)
    expect arrived("a") == []
    expect arrived("b") == ["1 = 50000 digits"]
  })
}

test "a line that's read with pauses keeps its place among the lines around it" with scenarios {
  with_server(slow_main, () => {
    calls =
      batch([request(2, "cancel", "[1]"), one_turn_call(3), "7", request(4, "add", "[0.1, 0.2]")])
    padded = calls.pad_end(intake.short_line_size + each(0, 1))
    expect send("a", [one_turn_call(1), padded, request(5, "cancel", "[3]")])
      == ["1 error 3", `[2 = true, 3 error 3, null error -32600, 4 = "3/10"]`, "5 = true"]
    expect send("a", [padded + "]"]) == ["null error -32700"]
  })
}

test "batches that take several turns are answered in full, from several clients at once"
    with scenarios {
  with_server(slow_main, () => {
    replies = simulate(only: [], () => tasks.map_index(3, i => {
      send("client-{i}", [batch(List.filled(70, request(i, "power", "[10, {1400 + i}]")))])
    }))

    for i, lines in replies {
      expect lines == ["[{List<Text>.filled(70, "{i} = {1401 + i} digits").join(", ")}]"]
    }
  })
}

test "a line that's too long is refused, and the calls around it are answered" with scenarios {
  with_server(slow_main, () => {
    expect send("a", [one_turn_call(1)]) == []
    expect send("a", ["1".repeat(max_line_size(1_000_000) + 1)]) == ["null error -32600"]
    expect send("a", [request(2, "add", "[2, 3]")]) == [`2 = "5"`]
    wait(2m)
    expect arrived("a") == ["1 = 50000 digits"]
  })
}

test "calls are worked on while a line that's too long is still arriving" with scenarios {
  with_server(slow_main, () => {
    expect send("a", [one_turn_call(1)]) == []
    overlong = "1".repeat(max_line_size(1_000_000) + 2)
    expect write("a", overlong) == ["null error -32600"]
    wait(1m)
    expect arrived("a") == ["1 = 50000 digits"]

    // It's still the same line, so it gets no second error, and its end isn't taken for a call.
    expect write("a", overlong) == []
    expect send("a", [request(2, "add", "[2, 3]")]) == []
    expect send("a", [request(3, "add", "[2, 3]")]) == [`3 = "5"`]
  })
}

test "a shutdown tells a client which calls weren't finished" with scenarios {
  with_server(slow_main, () => {
    expect send("a", [request(1, "factorial", "[200000]")]) == []
    wait(58s)
    since = checkpoint()
    send_sigterm()
    expect arrived("a") == ["1 error -32002"]
    expect since.exit_codes() == [0]
  })
}

test "a shutdown doesn't wait for a running slice, or lose a batch's finished answers"
    with scenarios {
  with_server(slow_main, () => {
    expect send("a", [batch([request(1, "add", "[2, 3]"), one_turn_call(2)])]) == []
    send_sigterm()
    expect arrived("a") == [`[1 = "5", 2 error -32002]`]
  })
}

test "a shutdown answers every call once, whenever it comes and whatever is arriving"
    with scenarios {
  delay = each(0s, 30s, 57s, 58s, 59s, 90s)
  unfinished_line = each("", `{"jsonrpc":`)
  with_server(slow_main, () => {
    calls = "{one_turn_call(1)}\n{request(2, "factorial", "[200000]")}\n"
    for client in ["a", "b"] { expect write(client, calls + unfinished_line) == [] }
    wait(delay)
    send_sigterm()

    for client in ["a", "b"] {
      answers = arrived(client)
      expect answers.map(answer => answer[..2]) == ["1 ", "2 "]
      expect answers[1] == "2 error -32002"
    }
  })
}

test "a line that a shutdown finds unread gets one error, unless it's blank" with scenarios {
  line = each(request(2, "add", "[2, 3]"), batch([one_turn_call(2)]).pad_end(300_000))
  with_server(slow_main, () => {
    expect write("a", "{one_turn_call(1)}\n{line}") == []
    (_, rest) = tasks.all(send_sigterm, () => {
      expect arrived("a") == ["1 error -32002"]
      send("a", ["", " ", line])
    })

    expect rest == ["null error -32002", "null error -32002"]
  })
}
