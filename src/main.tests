// These tests run the real main on a simulated network, disk and clock.
import tasks
import server/scenarios {
  checkpoint, kill, power_loss, run_command, send_sigterm, set_disk_fault, start, wait, write_bytes,
  write_bytes_until,
}
import ./bodies { body_of }
import ./scene {
  events_after, framed, receive, send, send_all, unframed, with_server, with_stocked,
}
import ./setups { full_floor, mixed_lots, two_full_lanes, two_lanes }

with scenarios

// Runs a scene on a server that was started with these options. scene.tests has the other helpers.
pub fn with_flags(flags: Str, scenario: fn()) {
  scenarios.run(main, settings: "--listen 127.0.0.1:8090 {flags}".words().list(), scenario)
}

test "a pallet that was accepted is remembered after a power failure" {
  with_server(() => {
    expect send("before", "0000000001 STORE   00000007 0500 1200 A") == "0000000001 OK"
    power_loss()
    start([])
    expect send("after", "0000000002 STORE   00000007 0500 1200 A")
      == "0000000002 REFUSED DUPLICATE"
  })
}

test "a frame may arrive in pieces, or together with the next" {
  with_server(() => {
    both = framed("0000000001 STORE   00000007 0500 1200 A") + framed("0000000002 DANCE")
    expect write_bytes("caller", both[..30], 1s).bytes() == ""
    expect unframed(write_bytes("caller", both[30..], 1s).bytes())
      == ["0000000001 OK", "0000000002 REFUSED SYNTAX"]
  })
}

test "bytes that aren't a frame close the connection, and what follows them isn't run" {
  with_server(() => {
    order = "0000000001 STORE   00000007 0500 1200 A"
    reply = write_bytes("stranger", "{order}\n{framed(order)}{framed(order)}", 1s)
    expect unframed(reply.bytes()) == ["0000000000 REFUSED FRAME"]
    expect reply.is_closed()
    expect send("caller", "0000000002 STORE   00000007 0500 1200 A") == "0000000002 OK"
  })
}

// Opens the connection "caller", on which the crane's events may be pushed too.
fn connect(is_watcher: Bool) {
  expect send("caller", "0000000001 STORE   00000007 0500 2000 A") == "0000000001 OK"
  if is_watcher {
    expect send("caller", "0000000002 WATCH   0000000000") == "0000000002 OK"
  }
}

test "a frame that has begun has 30 s to arrive, even if bytes or events keep passing" {
  with_server(() => {
    connect(is_watcher: each(false, true))
    order = framed("0000000003 STORE   00000008 0500 1200 A")
    keeps_sending = each(false, true)
    began = checkpoint().at
    expect not write_bytes("caller", order[..1], 100ms).is_closed()
    for i in 1..=4 {
      wait(7s)
      expect not write_bytes("caller", if keeps_sending { order[i..i + 1] } else { "" }, 100ms)
        .is_closed()
    }

    wait(Duration.from_ms(began + 29_500 - checkpoint().at))
    expect not write_bytes("caller", "", 100ms).is_closed()
    expect write_bytes("caller", "", 1s).is_closed()
    expect send("other", "0000000004 FIND    00000008") == "0000000004 REFUSED UNKNOWN"
  })
}

test "a connection may be silent between frames for any time" {
  with_server(() => {
    connect(is_watcher: each(false, true))
    wait(48h, jumps: 10)
    expect not write_bytes("caller", "", 100ms).is_closed()
    expect send("caller", "0000000003 FIND    00000008") == "0000000003 REFUSED UNKNOWN"
  })
}

test "a shutdown doesn't wait for an idle caller" {
  with_server(() => {
    expect send("caller", "0000000001 STORE   00000007 0500 1200 A") == "0000000001 OK"
    since = checkpoint()
    send_sigterm()
    expect since.exit_codes() == [0]
    expect checkpoint().at - since.at < 1000
  })
}

// ## Repeats

test "a repeat gets the first reply, on any connection and after a power failure" {
  with_server(() => {
    order = "0000000005 STORE   00000007 0500 1200 A"
    expect send("first", order) == "0000000005 OK"
    expect send("first", order) == "0000000005 OK"
    power_loss()
    start([])
    expect send("second", order) == "0000000005 OK"
  })
}

test "a number can't be used for another command, and numbers may come in any order" {
  with_server(() => {
    expect send("caller", "0000000005 STORE   00000007 0500 1200 A") == "0000000005 OK"
    expect send("caller", "0000000005 STORE   00000008 0500 1200 A") == "0000000005 REFUSED REUSED"
    expect send("caller", "0000000004 STORE   00000008 0500 1200 A") == "0000000004 OK"
  })
}

test "when callers race with one number, only one command is run" {
  with_server(() => {
    replies = simulate(only: [], () => tasks.map_index(3, i => {
      send("caller-{i}", "0000000001 STORE   0000000{i + 1} 0500 1200 A")
    }))

    expect replies.sorted()
      == ["0000000001 OK", "0000000001 REFUSED REUSED", "0000000001 REFUSED REUSED"]
  })
}

test "a command that can't be saved is to be sent again" {
  with_server(() => {
    order = "0000000001 STORE   00000007 0500 1200 A"
    set_disk_fault(:full)
    expect send("caller", order) == "0000000001 RETRY"
    set_disk_fault(:ok)
    expect send("caller", order) == "0000000001 OK"
  })
}

// ## The layout

test "an aisle that has had commands keeps its layout" {
  with_server(() => {
    expect send("caller", "0000000001 STORE   00000007 0500 1200 A") == "0000000001 OK"
    send_sigterm()
    result = run_command("--listen 127.0.0.1:8090 --bays 3")
    expect result.exit_code == 2
    expect result.stderr.contains("--bays 20 --level 2000:1500 --level 1800:1200")
  })
}

test "the options set the bays, the levels and the bay limit" {
  with_flags("--bays 2 --level 1000:900 --level 1500:400 --bay-limit 700", () => {
    for i, (body, reply) in [
      ("PLANT   L0301R 00000001 0100 0100 A", "REFUSED NOWHERE"),
      ("PLANT   L0201R 00000001 0100 1001 A", "REFUSED MISFIT"),
      ("PLANT   L0202R 00000001 0401 1500 A", "REFUSED MISFIT"),
      ("PLANT   L0202R 00000001 0400 1500 A", "OK"),
      ("PLANT   L0201R 00000002 0301 1000 A", "REFUSED MISFIT"),
      ("PLANT   L0201R 00000002 0300 1000 A", "OK"),
    ] {
      number = (i + 1).zero_pad(10)
      expect send("caller", "{number} {body}") == "{number} {reply}"
    }
  })
}

test "a layout that's out of range is a bad option" {
  scenarios.run(main, autostart: false, () => {
    flags: Text = each("--bays 0", "--bays 100", "--level 1800", " --level 9:9".repeat(31).trim())
    expect run_command("--listen 127.0.0.1:8090 {flags}").exit_code == 2
  })
}

// ## Time and events

test "a watcher is told when the crane has had the time to store a pallet" {
  with_server(() => {
    expect send("watcher", "0000000001 WATCH   0000000000") == "0000000001 OK"
    expect send("caller", "0000000002 STORE   00000007 0500 2000 A") == "0000000002 OK"

    // It takes 5 s to pick the pallet up, 2.5 s to reach the first bay, and 8 s to set it down.
    expect receive("watcher", 15s) == []
    expect receive("watcher", 1s) == ["0000000001 STORED  0000000002 00000007 L0101R"]
    expect receive("caller", 1s) == []
  })
}

test "--speed shortens the moves" {
  with_flags("--speed 10", () => {
    expect send("caller", "0000000001 WATCH   0000000000") == "0000000001 OK"
    expect send("caller", "0000000002 STORE   00000007 0500 2000 A") == "0000000002 OK"
    expect receive("caller", 1s) == []
    expect receive("caller", 1s).size == 1
  })
}

test "a move goes on after a power failure, and a caller can ask for the events that it missed" {
  with_server(() => {
    expect send("before", "0000000001 STORE   00000007 0500 2000 A") == "0000000001 OK"
    expect send("before", "0000000002 STORE   00000008 0500 2000 A") == "0000000002 OK"
    wait(25s)
    power_loss()
    start([])
    wait(30s)
    expect send("after", "0000000003 WATCH   0000000003") == "0000000003 REFUSED UNKNOWN"
    expect send("after", "0000000003 WATCH   0000000001")
      == "0000000003 OK\n0000000002 STORED  0000000002 00000008 R0101R"
  })
}

test "half a frame doesn't hold up a watcher's events, and a watcher doesn't hold up a shutdown" {
  with_server(() => {
    expect send("caller", "0000000001 WATCH   0000000000") == "0000000001 OK"
    expect send("caller", "0000000002 STORE   00000007 0500 2000 A") == "0000000002 OK"
    query = framed("0000000003 FIND    00000008")
    expect write_bytes("caller", query[..30], 1s).bytes() == ""
    expect receive("caller", 20s).size == 1
    expect unframed(write_bytes("caller", query[30..], 1s).bytes())
      == ["0000000003 REFUSED UNKNOWN"]

    since = checkpoint()
    send_sigterm()
    expect since.exit_codes() == [0]
    expect checkpoint().at - since.at < 1000
  })
}

test "a full disk holds the crane up only while it lasts" {
  with_server(() => {
    expect send("caller", "0000000001 WATCH   0000000000") == "0000000001 OK"
    expect send("caller", "0000000002 STORE   00000007 0500 2000 A") == "0000000002 OK"
    set_disk_fault(:full)
    expect receive("caller", 30s) == []
    set_disk_fault(:ok)
    expect receive("caller", 30s) == ["0000000001 STORED  0000000002 00000007 L0101R"]
  })
}

// ## Crashes and races

// This runs many times, with a crash, a power loss or a bad disk at each write in turn.
test "whatever fails, an order that's sent again is carried out exactly once" {
  with_stocked(two_lanes(3), speed: 100, () => {
    order = "0000000004 FETCH   00000001"
    simulate(() => {
      _ = send("first", order)
      wait(1s)
    })

    expect send("second", order) == "0000000004 OK"
    expect events_after(3)
      == ["0000000004 MOVED   00000003 R0101F", "0000000005 FETCHED 0000000004 00000001 SINGLE"]
  })
}

test "whatever fails, an order that was confirmed is carried out without being sent again" {
  with_stocked(two_lanes(3), speed: 100, () => {
    reply = simulate(() => send("first", "0000000004 FETCH   00000003"))
    events = events_after(3)
    was_done = events == ["0000000004 FETCHED 0000000004 00000003 SINGLE"]
    expect was_done or (events == [] and reply != "0000000004 OK")
  })
}

test "when callers fetch one pallet at once, under one number or several, it moves once" {
  with_stocked(two_lanes(3), speed: 100, () => {
    numbers = ["0000000004", "0000000004", "0000000005"]
    replies = simulate(only: [], () => tasks.map_index(3, i => {
      send("caller-{i}", "{numbers[i]} FETCH   00000003")
    }))

    expect replies[0] == replies[1]
    expect replies[1].ends_with("OK") != replies[2].ends_with("OK")
    winner = if replies[2].ends_with("OK") { numbers[2] } else { numbers[0] }
    expect events_after(3) == ["0000000004 FETCHED {winner} 00000003 SINGLE"]
  })
}

test "a question outlives a power failure, and only one of two answers counts" {
  with_stocked(two_lanes(3), speed: 100, () => {
    expect send("before", "0000000004 STEAL   R0101R") == "0000000004 OK"
    expect send("before", "0000000005 FETCH   00000002") == "0000000005 OK"
    wait(1s)
    power_loss()
    start([])
    wait(1s)
    expect send("after", "0000000006 STATUS")
      == "0000000006 STATUS  STOPPED 00000000 0000000004 0000000004 00000 00001"

    replies = simulate(only: [], () => tasks.map_index(2, i => {
      body_of(send("caller-{i}", "000000000{7 + i} ANSWER  0000000004 BOOK"))
    }))

    expect replies.sorted() == ["OK", "REFUSED STALE"]
    expect events_after(3) == [
      "0000000004 STOPPED R0101R EMPTY 00000002 00000000",
      "0000000005 LOST    00000002 R0101R",
      "0000000006 FAILED  0000000005 00000002 LOST",
      "0000000007 RESUMED 0000000004",
    ]
  })
}

test "a pallet that's been passed keeps its order, its number and its turn through a crash" {
  with_stocked(full_floor(), speed: 1, () => {
    passed = "0000000013 STORE   00000007 0500 1900 A"
    send_all("before", [
      "0000000011 FETCH   00000005",
      "0000000012 FETCH   00000003",
      passed,
      "0000000014 STORE   00000008 0500 1000 A",
      "0000000015 STORE   00000009 0500 1000 A",
    ])

    // The server is killed within a second of storing pallet 8.
    while not send("before", "0000000001 FIND    00000008").contains("L0102R") { wait(1s) }
    if each(true, false) { kill() } else { power_loss() }
    start([])
    expect send("after", "0000000001 FIND    00000007")
      == "0000000001 PALLET  IN     00000007 0500 1900 A"
    expect send("after", passed) == "0000000013 OK"
    expect send("after", "0000000001 STATUS")
      == "0000000001 STATUS  MOVING  00000000 0000000000 0000000008 00002 00001"

    expect events_after(6) == [
      "0000000007 FETCHED 0000000011 00000005 SINGLE",
      "0000000008 STORED  0000000014 00000008 L0102R",
      "0000000009 FETCHED 0000000012 00000003 PAIRED",
      "0000000010 STORED  0000000013 00000007 L0101F",
      "0000000011 STORED  0000000015 00000009 L0102F",
    ]
  })
}

test "every kind of move and answer can be saved, and is read back after a restart" {
  with_stocked(two_lanes(3), speed: 100, () => {
    for i, body in [
      "STORE   00000004 0500 1200 A",
      "STORE   00000005 0500 1200 A",
      "FETCH   00000001",
      "STEAL   R0101F",
      "PLANT   L0101F 00000004 0400 1100 B",
      "STORE   00000006 0500 1200 A",
      "ANSWER  0000000009 LOOK",
      "ANSWER  0000000010 BOOK",
      "STEAL   R0101F",
      "FETCH   00000006",
      "ANSWER  0000000014 LOCK",
      "UNLOCK  R01",
    ] {
      number = (10 + i).zero_pad(10)
      expect send("caller-{i}", "{number} {body}") == "{number} OK"
      wait(2s)
      start([])
    }

    expect events_after(3) == [
      "0000000004 STORED  0000000010 00000004 R0101F",
      "0000000005 FAILED  0000000011 00000005 FULL",
      "0000000006 MOVED   00000003 STAND",
      "0000000007 FETCHED 0000000012 00000001 SINGLE",
      "0000000008 MOVED   00000003 L0101R",
      "0000000009 STOPPED L0101F FULL  00000000 00000004 0400 1100 B",
      "0000000010 STOPPED L0101F FULL  00000000 00000004 0400 1100 B",
      "0000000011 BOOKED  L0101F 00000004 0400 1100 B",
      "0000000012 RESUMED 0000000010",
      "0000000013 STORED  0000000015 00000006 R0101F",
      "0000000014 STOPPED R0101F EMPTY 00000006 00000000",
      "0000000015 LOCKED  R01",
      "0000000016 FAILED  0000000019 00000006 LOCKED",
      "0000000017 RESUMED 0000000014",
    ]
  })
}

// ## Picks

const pick_of_four = "0000000008 PICK    00000041 04"

const events_of_four: List<Text> = [
  "0000000008 FETCHED 0000000008 00000007 SINGLE",
  "0000000009 FETCHED 0000000008 00000005 SINGLE",
  "0000000010 MOVED   00000004 L0201R",
  "0000000011 FETCHED 0000000008 00000003 SINGLE",
  "0000000012 FETCHED 0000000008 00000002 SINGLE",
  "0000000013 PICKED  0000000008 00000041 04 04",
]

test "a pick goes on after a crash, and its repeat reserves nothing more" {
  with_stocked(mixed_lots(), speed: 1, () => {
    expect send("before", pick_of_four) == "0000000008 OK"
    while not send("before", "0000000001 FIND    00000007").contains("UNKNOWN") { wait(1s) }
    if each(true, false) { kill() } else { power_loss() }
    start([])
    expect send("after", pick_of_four) == "0000000008 OK"
    expect send("after", "0000000001 STOCK   00000041")
      == "0000000001 STOCK   00000041 00001 00003 00000 00000"
    expect events_after(7) == events_of_four
  })
}

test "whatever fails, a pick that's sent again is carried out once, and ends once" {
  with_stocked(mixed_lots(), speed: 100, () => {
    simulate(() => {
      _ = send("first", pick_of_four)
      wait(2s)
    })

    expect send("second", pick_of_four) == "0000000008 OK"
    expect events_after(7) == events_of_four
  })
}

test "whatever fails, an answer that's sent again replaces a pick's pallets once" {
  with_stocked(mixed_lots(), speed: 100, () => {
    expect send("setup", "0000000020 STEAL   L0201F") == "0000000020 OK"
    expect send("setup", pick_of_four) == "0000000008 OK"
    wait(1s)
    answer = "0000000021 ANSWER  0000000008 LOCK"
    _ = simulate(() => send("first", answer))
    expect send("second", answer) == "0000000021 OK"
    expect events_after(11) == [
      "0000000012 RESUMED 0000000008",
      "0000000013 FETCHED 0000000008 00000002 SINGLE",
      "0000000014 FETCHED 0000000008 00000001 SINGLE",
      "0000000015 MOVED   00000004 L0101R",
      "0000000016 FETCHED 0000000008 00000003 SINGLE",
      "0000000017 PICKED  0000000008 00000041 04 03",
    ]
  })
}

fn fetched_label(event: Str) -> Text {
  [_, "FETCHED", _, label, _] = event.words().list()[..] else panic("a bad event")
  label
}

test "when callers pick one article at once, no pallet is promised twice" {
  with_stocked(mixed_lots(), speed: 100, () => {
    replies = simulate(only: [], () => tasks.map_index(3, i => {
      body_of(send("caller-{i}", "000000001{i} PICK    00000041 02"))
    }))

    expect replies.sorted() == ["OK", "OK", "REFUSED SHORT"]
    events = events_after(7)
    expect events.filter(event => event.contains("FETCHED")).map(event => fetched_label(event))
      == ["00000007", "00000005", "00000003", "00000002"]
    for i, reply in replies {
      expect events.count(event => event.ends_with("PICKED  000000001{i} 00000041 02 02"))
        == if reply == "OK" { 1 } else { 0 }
    }
  })
}

test "a wrong count, article or lot is refused as SYNTAX, and doesn't use up its number" {
  with_server(() => {
    for body in [
      "PICK    00000041 00",
      "PICK    00000000 01",
      "STOCK   00000000",
      "STORE   00000001 0500 1000 A 00000000 00000001",
      "STORE   00000001 0500 1000 A 00000041",
    ] {
      expect send("caller", "0000000001 {body}") == "0000000001 REFUSED SYNTAX"
    }

    expect send("caller", "0000000001 PICK    00000041 01") == "0000000001 REFUSED SHORT"
  })
}

// ## Corrections

test "a pallet keeps the goods that it was last given, through a crash and old messages" {
  with_stocked(mixed_lots(), speed: 100, () => {
    first = "0000000008 GOODS   00000001 00000042 00000005"
    expect send("before", first) == "0000000008 OK"
    expect send("before", "0000000009 GOODS   00000001 00000043 00000006") == "0000000009 OK"
    if each(true, false) { kill() } else { power_loss() }
    start([])
    for (message, reply) in [
      (first, "OK"),
      ("0000000001 STORE   00000001 0500 1000 A 00000041 00000002", "OK"),
      ("0000000009 GOODS   00000001 00000043 00000007", "REFUSED REUSED"),
      ("0000000009 GOODS   00000001", "REFUSED REUSED"),
      ("0000000010 GOODS   00000001 00000000 00000001", "REFUSED SYNTAX"),
      ("0000000010 GOODS   00000001 00000041", "REFUSED SYNTAX"),
      ("0000000010 FIND    00000001", "PALLET  L0101R 00000001 0500 1000 A 00000043 00000006"),
    ] {
      expect send("after", message) == "{message[..10]} {reply}"
    }
  })
}

test "whatever fails, a correction and its pick's replacement are saved together, and once" {
  with_stocked(mixed_lots(), speed: 100, () => {
    // The crane stops at pallet 6, so the pick of pallet 7 is still waiting.
    send_all("setup", [
      "0000000008 STEAL   R0201R",
      "0000000009 FETCH   00000006",
      "0000000010 PICK    00000041 01",
    ])

    wait(1s)
    correction = "0000000011 GOODS   00000007"
    reply = simulate(() => send("first", correction))
    counts = body_of(send("second", "0000000001 STOCK   00000041"))
    was_saved = counts == "STOCK   00000041 00003 00001 00000 00000"
    expect was_saved
      or (counts == "STOCK   00000041 00004 00001 00000 00000" and reply != "0000000011 OK")

    expect send("second", correction) == "0000000011 OK"
    expect send("second", "0000000012 ANSWER  0000000008 BOOK") == "0000000012 OK"
    expect events_after(11) == [
      "0000000012 MOVED   00000004 R0201R",
      "0000000013 FETCHED 0000000010 00000003 SINGLE",
      "0000000014 PICKED  0000000010 00000041 01 01",
    ]
  })
}

test "when a pick races with a correction, it doesn't deliver the pallet that left its article" {
  with_stocked(mixed_lots(), speed: 1, () => {
    messages = ["0000000008 PICK    00000042 01", "0000000009 GOODS   00000004 00000043 00000001"]
    replies = simulate(only: [], () => tasks.map_index(2, i => {
      body_of(send("caller-{i}", messages[i]))
    }))

    expect replies[1] == "OK"
    if replies[0] == "OK" {
      expect events_after(7)
        == ["0000000008 PICKED  0000000008 00000042 01 00", "0000000009 MOVED   00000004 R0101F"]
    } else {
      expect replies[0] == "REFUSED SHORT" and events_after(7) == []
    }
  })
}

// ## Pallets that changed places

test "whatever fails, an answer that's sent again swaps two pallets in the record once" {
  with_stocked(two_full_lanes(), speed: 100, () => {
    send_all("setup", [
      "0000000005 STEAL   L0101F",
      "0000000006 STEAL   L0101R",
      "0000000007 PLANT   L0101R 00000002 0500 1000 A",
      "0000000008 PLANT   L0101F 00000001 0500 1000 A",
      "0000000009 PICK    00000041 02",
    ])

    wait(1s)
    answer = "0000000010 ANSWER  0000000005 BOOK"
    _ = simulate(() => send("first", answer))
    kill()
    start([])
    expect send("second", answer) == "0000000010 OK"
    expect events_after(4) == [
      "0000000005 STOPPED L0101F WRONG 00000002 00000001 0500 1000 A",
      "0000000006 BOOKED  L0101F 00000001 0500 1000 A",
      "0000000007 BOOKED  L0101R 00000002 0500 1000 A",
      "0000000008 RESUMED 0000000005",
      "0000000009 FETCHED 0000000009 00000001 SINGLE",
      "0000000010 FETCHED 0000000009 00000002 SINGLE",
      "0000000011 PICKED  0000000009 00000041 02 02",
    ]
  })
}

// ## Frames and their numbers

test "a query may have the number 0, and any other message with it is refused as SYNTAX" {
  with_stocked(two_full_lanes(), speed: 100, () => {
    status = "STATUS  IDLE    00000000 0000000000 0000000004 00000 00000"
    for (body, reply) in [
      ("STATUS", status),
      ("FIND    00000001", "PALLET  L0101R 00000001 0500 1000 A 00000041 00000001"),
      ("FIND    00000009", "REFUSED UNKNOWN"),
      ("FETCH   00000001", "REFUSED SYNTAX"),
      ("HELLO", "REFUSED SYNTAX"),
      ("WATCH   0000000003", "OK\n0000000004 STORED  0000000004 00000004 R0101F"),
      ("STATUS", status),
    ] {
      expect send("caller", "0000000000 {body}") == "0000000000 {reply}"
    }

    last = write_bytes("caller", "x".repeat(80), 1s)
    expect unframed(last.bytes()) == ["0000000000 REFUSED FRAME"]
    expect last.is_closed()
  })
}

const sample_bodies: List<Text> = [
  "STORE   00000001 0500 1000 A",
  "FETCH   00000001",
  "PICK    00000041 01",
  "GOODS   00000001",
  "ANSWER  0000000000 BOOK",
  "UNLOCK  L01",
  "PLANT   L0101R 00000002 0500 1000 A",
  "STEAL   L0101R",
  "FIND    00000001",
  "SLOT    L9999F",
  "STATUS",
  "STOCK   00000041",
  "WATCH   9999999999",
  "WATCH   0000000000",
]

// These are README.md's ten digits, and not the range of any of the program's types.
type TenDigits = Int where 0 <= it <= 9_999_999_999
type Body = sample(u8) | noise([u8; 68])

fn frame_of(number: TenDigits, body: Body) -> List<u8> {
  match body {
    :sample(i) =>
      framed("{number.zero_pad(10)} {sample_bodies[i % sample_bodies.size]}").into_bytes()
    :noise(bytes) => concat(["{number.zero_pad(10)} ", bytes[..], "\n"])
  }
}

// The numbers of the replies that have fully arrived, leaving out any events between them.
fn reply_numbers(bytes: [u8]) -> List<Text> {
  unframed(bytes[..bytes.size / 80 * 80])
    .filter(
      message => message.words().get(1) is some("OK" | "REFUSED" | "PALLET" | "STATUS" | "STOCK")
    )
    .map(reply => copy reply[..10])
}

test "every whole frame gets a reply with its own number, and the connection stays open" (
  messages: List<(TenDigits, Body)>,
) {
  with_server(() => {
    sent = messages.flat_map(((number, body)) => frame_of(number, body))

    // The server holds its replies back while it works through frames that have already arrived.
    replies = write_bytes_until(
      "caller",
      sent,
      1m,
      so_far => reply_numbers(so_far.bytes()).size >= messages.size,
    )
    expect reply_numbers(replies.bytes()) == messages.map(((number, _)) => number.zero_pad(10))
    expect not replies.is_closed()
  })
}
