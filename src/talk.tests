// Work takes no time in a simulation, so these tests run a server whose turns take a minute each.
import cli
import server/scenarios { checkpoint, close, send_sigterm, wait, write_bytes, write_bytes_until }
import ./wire { batch, request, summaries }

data SlowOptions is cli.Cli { listen: net.Address }

fn slow_main() -> u8 {
  options = cli.read<SlowOptions>("slow") catch _ { return 2 }
  if serve(options.listen, 1_000_000, run_slowly) { 0 } else { 1 }
}

fn run_slowly(slices: [Slice]) -> List<Outcome> {
  has_woken = tasks.sleep(1m) is :woke
  slices.map(slice => if has_woken { slice.run() } else { :stopped })
}

fn with_slow_server(scenario: fn()) {
  scenarios.run(slow_main, settings: ["--listen", "127.0.0.1:8090"], scenario)
}

fn write(connection: Str, text: Str) -> List<Text> {
  summaries(write_bytes(connection, text, 1s).bytes().utf8_lossy())
}

fn send(connection: Str, line: Str) -> List<Text> { write(connection, "{line}\n") }

fn receive(connection: Str) -> List<Text> { write(connection, "") }

// A scene reports a close only once, and its next write opens a new connection.
fn is_open(connection: Str) -> Bool { not write_bytes(connection, "", 100ms).is_closed() }

// This takes one slice, and so one minute.
fn long_call(id: Int) -> Text { request(id, "power", "[10, 49999]") }

test "a quick call doesn't wait for a running slice, on any connection" with scenarios {
  with_slow_server(() => {
    expect send("a", long_call(1)) == []
    expect send("a", request(2, "add", "[2, 3]")) == [`2 = "5"`]
    expect send("b", request(1, "add", "[2, 4]")) == [`1 = "6"`]
    wait(2m)
    expect receive("a") == ["1 = 50000 digits"]
  })
}

test "a client is only idle from when its last answer was sent" with scenarios {
  with_slow_server(() => {
    expect send("a", long_call(1)) == []
    expect send("a", long_call(2)) == []
    wait(2m + 50s)
    answers = write_bytes("a", "", 1s)
    expect summaries(answers.bytes().utf8_lossy()) == ["1 = 50000 digits", "2 = 50000 digits"]
    expect not answers.is_closed()
    expect send("a", request(3, "add", "[2, 3]")) == [`3 = "5"`]
    wait(58s)
    expect is_open("a")
    wait(2s)
    expect not is_open("a")
  })
}

test "a client may wait in silence for as long as its call takes" with scenarios {
  with_slow_server(() => {
    expect send("a", request(1, "factorial", "[40000]")) == []
    output = write_bytes_until("a", "", 1h, reply => reply.bytes().ends_with("\"}\n"))
    expect summaries(output.bytes().utf8_lossy()) == ["1 = 166714 digits"]
  })
}

test "a client may leave its answers unread for a minute, and no longer" with scenarios {
  with_slow_server(() => {
    // The answer is ready in a minute, and its id is more than the network will hold.
    id = "1".repeat(300_000)
    line = long_call(0).replace(`"id":0`, `"id":` + id)
    expect send("in time", line) == []
    expect send("too late", line) == []

    wait(1m + 55s)
    expect receive("in time") == ["{id} = 50000 digits"]
    wait(6s)
    late = write_bytes("too late", "", 1s)
    expect late.is_closed() and not late.bytes().ends_with("\n")
    expect is_open("in time")
  })
}

test "a client can cancel its own call in the middle of a slice, and nobody else's" with scenarios {
  with_slow_server(() => {
    expect send("a", long_call(1)) == []
    expect send("b", long_call(1)) == []
    expect send("c", request(2, "cancel", "[1]")) == ["2 = false"]
    expect send("a", request(2, "cancel", "[1]")) == ["1 error 3", "2 = true"]
    wait(2m)
    expect receive("a") == []
    expect receive("b") == ["1 = 50000 digits"]
  })
}

test "a line that's read with pauses keeps its place among the lines around it" with scenarios {
  with_slow_server(() => {
    calls = batch([request(2, "cancel", "[1]"), long_call(3), "7", request(4, "add", "[0.1, 0.2]")])
    padded = calls.pad_end(intake.short_line_size + each(0, 1))
    expect send("a", "{long_call(1)}\n{padded}\n{request(5, "cancel", "[3]")}")
      == ["1 error 3", `[2 = true, 3 error 3, null error -32600, 4 = "3/10"]`, "5 = true"]
    expect send("a", padded + "]") == ["null error -32700"]
  })
}

test "batches that take several turns are answered in full, from several clients at once"
    with scenarios {
  with_slow_server(() => {
    replies = simulate(only: [], () => tasks.map_index(3, i => {
      send("client-{i}", batch(List.filled(70, request(i, "power", "[10, {1400 + i}]"))))
    }))

    for i, lines in replies {
      expect lines == ["[{List<Text>.filled(70, "{i} = {1401 + i} digits").join(", ")}]"]
    }
  })
}

test "a line that's too long is refused, and the calls around it are answered" with scenarios {
  with_slow_server(() => {
    expect send("a", long_call(1)) == []
    expect send("a", "1".repeat(max_line_size(1_000_000) + 1)) == ["null error -32600"]
    expect send("a", request(2, "add", "[2, 3]")) == [`2 = "5"`]
    wait(2m)
    expect receive("a") == ["1 = 50000 digits"]
  })
}

test "calls are worked on while a line that's too long is still arriving" with scenarios {
  with_slow_server(() => {
    expect send("a", long_call(1)) == []
    overlong = "1".repeat(max_line_size(1_000_000) + 2)
    expect write("a", overlong) == ["null error -32600"]
    wait(1m)
    expect receive("a") == ["1 = 50000 digits"]

    // It's still the same line, so it gets no second error, and its end isn't taken for a call.
    expect write("a", overlong) == []
    expect send("a", request(2, "add", "[2, 3]")) == []
    expect send("a", request(3, "add", "[2, 3]")) == [`3 = "5"`]
  })
}

test "a shutdown tells a client which calls weren't finished" with scenarios {
  with_slow_server(() => {
    expect send("a", request(1, "factorial", "[200000]")) == []
    wait(58s)
    since = checkpoint()
    send_sigterm()
    expect receive("a") == ["1 error -32002"]
    expect since.exit_codes() == [0]
  })
}

test "a shutdown doesn't wait for a running slice, or lose a batch's finished answers"
    with scenarios {
  with_slow_server(() => {
    expect send("a", batch([request(1, "add", "[2, 3]"), long_call(2)])) == []
    send_sigterm()
    expect receive("a") == [`[1 = "5", 2 error -32002]`]
  })
}

test "a shutdown answers every call once, whenever it comes and whatever is arriving"
    with scenarios {
  delay = each(0s, 30s, 57s, 58s, 59s, 90s)
  unfinished_line = each("", `{"jsonrpc":`)
  with_slow_server(() => {
    calls = "{long_call(1)}\n{request(2, "factorial", "[200000]")}\n"
    for client in ["a", "b"] { expect write(client, calls + unfinished_line) == [] }
    wait(delay)
    send_sigterm()

    for client in ["a", "b"] {
      answers = receive(client)
      expect answers.map(answer => answer[..2]) == ["1 ", "2 "]
      expect answers[1] == "2 error -32002"
    }
  })
}

test "a line that a shutdown finds unread gets one error, unless it's blank" with scenarios {
  line = each(request(2, "add", "[2, 3]"), batch([long_call(2)]).pad_end(300_000))
  with_slow_server(() => {
    expect write("a", "{long_call(1)}\n{line}") == []
    (_, rest) = tasks.all(send_sigterm, () => {
      expect receive("a") == ["1 error -32002"]
      send("a", "\n \n{line}")
    })

    expect rest == ["null error -32002", "null error -32002"]
  })
}
