// Work takes no time in a simulation, so these tests run a server whose slices take a minute each.
import cli
import server/scenarios { checkpoint, close, send_sigterm, wait, write_bytes }
import ./wire { request, summaries }

data SlowOptions is cli.Cli { listen: net.Address }

fn slow_main() -> u8 {
  options = cli.read<SlowOptions>("slow") catch _ { return 2 }
  if serve(options.listen, 1_000_000, run_slowly) { 0 } else { 1 }
}

fn run_slowly(slice: Slice) -> Outcome {
  if tasks.sleep(1m) is :woke { slice.run() } else { :stopped }
}

fn with_slow_server(scenario: fn()) {
  scenarios.run(slow_main, settings: ["--listen", "127.0.0.1:8090"], scenario)
}

fn write(connection: Str, text: Str) -> List<Text> {
  summaries(write_bytes(connection, text, 1s).bytes().utf8_lossy())
}

fn send(connection: Str, line: Str) -> List<Text> { write(connection, "{line}\n") }

fn receive(connection: Str) -> List<Text> { write(connection, "") }

// This takes two slices.
fn long_call(id: Int) -> Text { request(id, "power", "[10, 49999]") }

test "a quick call doesn't wait for a running slice, on any connection" with scenarios {
  with_slow_server(() => {
    expect send("a", long_call(1)) == []
    expect send("a", request(2, "add", "[2, 3]")) == [`2 = "5"`]
    expect send("b", request(1, "add", "[2, 4]")) == [`1 = "6"`]
    wait(2m)
    expect receive("a") == ["1 = 50000 digits"]
  })
}

test "a client is only idle from when its last answer was sent" with scenarios {
  with_slow_server(() => {
    expect send("a", long_call(1)) == []
    wait(2m + 50s)
    expect receive("a") == ["1 = 50000 digits"]
    expect send("a", request(2, "add", "[2, 3]")) == [`2 = "5"`]
    wait(61s)
    expect write_bytes("a", "", 1s).is_closed()
  })
}

test "a client can cancel its own call in the middle of a slice, and nobody else's" with scenarios {
  with_slow_server(() => {
    expect send("a", long_call(1)) == []
    expect send("b", long_call(1)) == []
    expect send("c", request(2, "cancel", "[1]")) == ["2 = false"]
    expect send("a", request(2, "cancel", "[1]")) == ["1 error 3", "2 = true"]
    wait(2m)
    expect receive("a") == []
    expect receive("b") == ["1 = 50000 digits"]
  })
}

test "a line that's too long is refused, and the calls around it are answered" with scenarios {
  with_slow_server(() => {
    expect send("a", long_call(1)) == []
    expect send("a", "1".repeat(max_line_size(1_000_000) + 1)) == ["null error -32600"]
    expect send("a", request(2, "add", "[2, 3]")) == [`2 = "5"`]
    wait(2m)
    expect receive("a") == ["1 = 50000 digits"]
  })
}

test "calls are worked on while a line that's too long is still arriving" with scenarios {
  with_slow_server(() => {
    expect send("a", long_call(1)) == []
    overlong = "1".repeat(max_line_size(1_000_000) + 2)
    expect write("a", overlong) == ["null error -32600"]
    wait(1m)
    expect receive("a") == ["1 = 50000 digits"]

    // It's still the same line, so it gets no second error, and its end isn't taken for a call.
    expect write("a", overlong) == []
    expect send("a", request(2, "add", "[2, 3]")) == []
    expect send("a", request(3, "add", "[2, 3]")) == [`3 = "5"`]
  })
}

test "a shutdown tells a client which calls weren't finished" with scenarios {
  with_slow_server(() => {
    expect send("a", request(1, "factorial", "[200000]")) == []
    wait(58s)
    since = checkpoint()
    send_sigterm()
    expect receive("a") == ["1 error -32002"]
    expect since.exit_codes() == [0]
  })
}
