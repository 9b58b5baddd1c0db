// These tests run the real main on a simulated network, disk and clock.
import tasks
import server/scenarios {
  checkpoint, power_loss, run_command, send_sigterm, set_disk_fault, start, write_bytes,
}

with scenarios

fn with_server(scenario: fn()) {
  scenarios.run(main, settings: ["--listen", "127.0.0.1:8090"], scenario)
}

fn framed(message: Str) -> Text { "{message.pad_end(79)}\n" }

// Returns the messages in whole frames, without their padding.
fn unframed(bytes: [u8]) -> List<Text> {
  bytes.chunks(80).map(frame => {
    expect frame.size == 80 and frame[79] == '\n'
    frame.trim_end().utf8_lossy()
  })
}

// Sends a message on the named connection, which stays open, and returns what comes back.
fn send(connection: Str, message: Str) -> Text {
  unframed(write_bytes(connection, framed(message), 5s).bytes()).join("\n")
}

test "a pallet that was accepted is remembered after a power failure" {
  with_server(() => {
    expect send("before", "0000000001 STORE   00000007 0500 1200 A") == "0000000001 OK"
    power_loss()
    start([])
    expect send("after", "0000000002 STORE   00000007 0500 1200 A")
      == "0000000002 REFUSED DUPLICATE"
  })
}

test "a frame may arrive in pieces, or together with the next" {
  with_server(() => {
    both = framed("0000000001 STORE   00000007 0500 1200 A") + framed("0000000002 DANCE")
    expect write_bytes("caller", both[..30], 1s).bytes() == ""
    expect unframed(write_bytes("caller", both[30..], 1s).bytes())
      == ["0000000001 OK", "0000000002 REFUSED SYNTAX"]
  })
}

test "bytes that aren't a frame close the connection, and what follows them isn't run" {
  with_server(() => {
    order = "0000000001 STORE   00000007 0500 1200 A"
    reply = write_bytes("stranger", "{order}\n{framed(order)}{framed(order)}", 1s)
    expect unframed(reply.bytes()) == ["0000000000 REFUSED FRAME"]
    expect reply.is_closed()
    expect send("caller", "0000000002 STORE   00000007 0500 1200 A") == "0000000002 OK"
  })
}

test "a shutdown doesn't wait for an idle caller" {
  with_server(() => {
    expect send("caller", "0000000001 STORE   00000007 0500 1200 A") == "0000000001 OK"
    since = checkpoint()
    send_sigterm()
    expect since.exit_codes() == [0]
    expect checkpoint().at - since.at < 1000
  })
}

// ## Repeats

test "a repeat gets the first reply, on any connection and after a power failure" {
  with_server(() => {
    order = "0000000005 STORE   00000007 0500 1200 A"
    expect send("first", order) == "0000000005 OK"
    expect send("first", order) == "0000000005 OK"
    power_loss()
    start([])
    expect send("second", order) == "0000000005 OK"
  })
}

test "a number can't be used for another command, and numbers may come in any order" {
  with_server(() => {
    expect send("caller", "0000000005 STORE   00000007 0500 1200 A") == "0000000005 OK"
    expect send("caller", "0000000005 STORE   00000008 0500 1200 A") == "0000000005 REFUSED REUSED"
    expect send("caller", "0000000004 STORE   00000008 0500 1200 A") == "0000000004 OK"
  })
}

test "when callers race with one number, only one command is run" {
  with_server(() => {
    replies = simulate(only: [], () => tasks.map_index(3, i => {
      send("caller-{i}", "0000000001 STORE   0000000{i + 1} 0500 1200 A")
    }))

    expect replies.sorted()
      == ["0000000001 OK", "0000000001 REFUSED REUSED", "0000000001 REFUSED REUSED"]
  })
}

test "a command that can't be saved is to be sent again" {
  with_server(() => {
    order = "0000000001 STORE   00000007 0500 1200 A"
    set_disk_fault(:full)
    expect send("caller", order) == "0000000001 RETRY"
    set_disk_fault(:ok)
    expect send("caller", order) == "0000000001 OK"
  })
}

// ## The layout

test "an aisle that has had commands keeps its layout" {
  with_server(() => {
    expect send("caller", "0000000001 STORE   00000007 0500 1200 A") == "0000000001 OK"
    send_sigterm()
    result = run_command("--listen 127.0.0.1:8090 --bays 3")
    expect result.exit_code == 2
    expect result.stderr.contains("--bays 20 --level 2000:1500 --level 1800:1200")
  })
}

test "a layout that's out of range is a bad option" {
  scenarios.run(main, autostart: false, () => {
    flags: Text = each("--bays 0", "--bays 100", "--level 1800", " --level 9:9".repeat(31).trim())
    expect run_command("--listen 127.0.0.1:8090 {flags}").exit_code == 2
  })
}
