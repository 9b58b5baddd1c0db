// Scenes in which the server crashes, the power fails or the disk is bad, and callers send their
// messages again.
import server/scenarios { kill, power_loss, set_disk_fault, start, wait }
import ./bodies { body_of }
import ./scene { events_after, send, send_all, with_server, with_stocked }
import ./setups { full_floor, mixed_lots, two_full_lanes, two_lanes }

with scenarios

// ## Message numbers

test "a repeat gets the first reply, on any connection and after a power failure" {
  with_server(() => {
    order = "0000000005 STORE   00000007 0500 1200 A"
    expect send("first", order) == "0000000005 OK"
    expect send("first", order) == "0000000005 OK"
    power_loss()
    start([])
    expect send("second", order) == "0000000005 OK"
  })
}

test "a number can't be used for another command, and numbers may come in any order" {
  with_server(() => {
    expect send("caller", "0000000005 STORE   00000007 0500 1200 A") == "0000000005 OK"
    expect send("caller", "0000000005 STORE   00000008 0500 1200 A") == "0000000005 REFUSED REUSED"
    expect send("caller", "0000000004 STORE   00000008 0500 1200 A") == "0000000004 OK"
  })
}

test "a command that can't be saved is to be sent again" {
  with_server(() => {
    order = "0000000001 STORE   00000007 0500 1200 A"
    set_disk_fault(:full)
    expect send("caller", order) == "0000000001 RETRY"
    set_disk_fault(:ok)
    expect send("caller", order) == "0000000001 OK"
  })
}

// ## Stores and fetches

test "a pallet that was accepted is remembered after a power failure" {
  with_server(() => {
    expect send("before", "0000000001 STORE   00000007 0500 1200 A") == "0000000001 OK"
    power_loss()
    start([])
    expect send("after", "0000000002 STORE   00000007 0500 1200 A")
      == "0000000002 REFUSED DUPLICATE"
  })
}

// This runs many times, with a crash, a power loss or a bad disk at each write in turn.
test "whatever fails, an order that's sent again is carried out exactly once" {
  with_stocked(two_lanes(3), speed: 100, () => {
    order = "0000000004 FETCH   00000001"
    simulate(() => {
      _ = send("first", order)
      wait(1s)
    })

    expect send("second", order) == "0000000004 OK"
    expect events_after(3)
      == ["0000000004 MOVED   00000003 R0101F", "0000000005 FETCHED 0000000004 00000001 SINGLE"]
  })
}

test "whatever fails, an order that was confirmed is carried out without being sent again" {
  with_stocked(two_lanes(3), speed: 100, () => {
    reply = simulate(() => send("first", "0000000004 FETCH   00000003"))
    events = events_after(3)
    was_done = events == ["0000000004 FETCHED 0000000004 00000003 SINGLE"]
    expect was_done or (events == [] and reply != "0000000004 OK")
  })
}

test "a pallet that's been passed keeps its order, its number and its turn through a crash" {
  with_stocked(full_floor(), speed: 1, () => {
    passed = "0000000013 STORE   00000007 0500 1900 A"
    send_all("before", [
      "0000000011 FETCH   00000005",
      "0000000012 FETCH   00000003",
      passed,
      "0000000014 STORE   00000008 0500 1000 A",
      "0000000015 STORE   00000009 0500 1000 A",
    ])

    // The server is killed within a second of storing pallet 8.
    while not send("before", "0000000001 FIND    00000008").contains("L0102R") { wait(1s) }
    if each(true, false) { kill() } else { power_loss() }
    start([])
    expect send("after", "0000000001 FIND    00000007")
      == "0000000001 PALLET  IN     00000007 0500 1900 A"
    expect send("after", passed) == "0000000013 OK"
    expect send("after", "0000000001 STATUS")
      == "0000000001 STATUS  MOVING  00000000 0000000000 0000000008 00002 00001"

    expect events_after(6) == [
      "0000000007 FETCHED 0000000011 00000005 SINGLE",
      "0000000008 STORED  0000000014 00000008 L0102R",
      "0000000009 FETCHED 0000000012 00000003 PAIRED",
      "0000000010 STORED  0000000013 00000007 L0101F",
      "0000000011 STORED  0000000015 00000009 L0102F",
    ]
  })
}

// ## Picks

const pick_of_four = "0000000008 PICK    00000041 04"

const events_of_four: List<Text> = [
  "0000000008 FETCHED 0000000008 00000007 SINGLE",
  "0000000009 FETCHED 0000000008 00000005 SINGLE",
  "0000000010 MOVED   00000004 L0201R",
  "0000000011 FETCHED 0000000008 00000003 SINGLE",
  "0000000012 FETCHED 0000000008 00000002 SINGLE",
  "0000000013 PICKED  0000000008 00000041 04 04",
]

test "a pick goes on after a crash, and its repeat reserves nothing more" {
  with_stocked(mixed_lots(), speed: 1, () => {
    expect send("before", pick_of_four) == "0000000008 OK"
    while not send("before", "0000000001 FIND    00000007").contains("UNKNOWN") { wait(1s) }
    if each(true, false) { kill() } else { power_loss() }
    start([])
    expect send("after", pick_of_four) == "0000000008 OK"
    expect send("after", "0000000001 STOCK   00000041")
      == "0000000001 STOCK   00000041 00001 00003 00000 00000"
    expect events_after(7) == events_of_four
  })
}

test "whatever fails, a pick that's sent again is carried out once, and ends once" {
  with_stocked(mixed_lots(), speed: 100, () => {
    simulate(() => {
      _ = send("first", pick_of_four)
      wait(2s)
    })

    expect send("second", pick_of_four) == "0000000008 OK"
    expect events_after(7) == events_of_four
  })
}

// ## Goods

test "a pallet keeps the goods that it was last given, through a crash and old messages" {
  with_stocked(mixed_lots(), speed: 100, () => {
    first = "0000000008 GOODS   00000001 00000042 00000005"
    expect send("before", first) == "0000000008 OK"
    expect send("before", "0000000009 GOODS   00000001 00000043 00000006") == "0000000009 OK"
    if each(true, false) { kill() } else { power_loss() }
    start([])
    for (message, reply) in [
      (first, "OK"),
      ("0000000001 STORE   00000001 0500 1000 A 00000041 00000002", "OK"),
      ("0000000009 GOODS   00000001 00000043 00000007", "REFUSED REUSED"),
      ("0000000009 GOODS   00000001", "REFUSED REUSED"),
      ("0000000010 GOODS   00000001 00000000 00000001", "REFUSED SYNTAX"),
      ("0000000010 GOODS   00000001 00000041", "REFUSED SYNTAX"),
      ("0000000010 FIND    00000001", "PALLET  L0101R 00000001 0500 1000 A 00000043 00000006"),
    ] {
      expect send("after", message) == "{message[..10]} {reply}"
    }
  })
}

test "whatever fails, a correction and its pick's replacement are saved together, and once" {
  with_stocked(mixed_lots(), speed: 100, () => {
    // The crane stops at pallet 6, so the pick of pallet 7 is still waiting.
    send_all("setup", [
      "0000000008 STEAL   R0201R",
      "0000000009 FETCH   00000006",
      "0000000010 PICK    00000041 01",
    ])

    wait(1s)
    correction = "0000000011 GOODS   00000007"
    reply = simulate(() => send("first", correction))
    counts = body_of(send("second", "0000000001 STOCK   00000041"))
    was_saved = counts == "STOCK   00000041 00003 00001 00000 00000"
    expect was_saved
      or (counts == "STOCK   00000041 00004 00001 00000 00000" and reply != "0000000011 OK")

    expect send("second", correction) == "0000000011 OK"
    expect send("second", "0000000012 ANSWER  0000000008 BOOK") == "0000000012 OK"
    expect events_after(11) == [
      "0000000012 MOVED   00000004 R0201R",
      "0000000013 FETCHED 0000000010 00000003 SINGLE",
      "0000000014 PICKED  0000000010 00000041 01 01",
    ]
  })
}

// ## Answers

test "every kind of move and answer can be saved, and is read back after a restart" {
  with_stocked(two_lanes(3), speed: 100, () => {
    for i, body in [
      "STORE   00000004 0500 1200 A",
      "STORE   00000005 0500 1200 A",
      "FETCH   00000001",
      "STEAL   R0101F",
      "PLANT   L0101F 00000004 0400 1100 B",
      "STORE   00000006 0500 1200 A",
      "ANSWER  0000000009 LOOK",
      "ANSWER  0000000010 BOOK",
      "STEAL   R0101F",
      "FETCH   00000006",
      "ANSWER  0000000014 LOCK",
      "UNLOCK  R01",
    ] {
      number = (10 + i).zero_pad(10)
      expect send("caller-{i}", "{number} {body}") == "{number} OK"
      wait(2s)
      start([])
    }

    expect events_after(3) == [
      "0000000004 STORED  0000000010 00000004 R0101F",
      "0000000005 FAILED  0000000011 00000005 FULL",
      "0000000006 MOVED   00000003 STAND",
      "0000000007 FETCHED 0000000012 00000001 SINGLE",
      "0000000008 MOVED   00000003 L0101R",
      "0000000009 STOPPED L0101F FULL  00000000 00000004 0400 1100 B",
      "0000000010 STOPPED L0101F FULL  00000000 00000004 0400 1100 B",
      "0000000011 BOOKED  L0101F 00000004 0400 1100 B",
      "0000000012 RESUMED 0000000010",
      "0000000013 STORED  0000000015 00000006 R0101F",
      "0000000014 STOPPED R0101F EMPTY 00000006 00000000",
      "0000000015 LOCKED  R01",
      "0000000016 FAILED  0000000019 00000006 LOCKED",
      "0000000017 RESUMED 0000000014",
    ]
  })
}

test "whatever fails, an answer that's sent again replaces a pick's pallets once" {
  with_stocked(mixed_lots(), speed: 100, () => {
    expect send("setup", "0000000020 STEAL   L0201F") == "0000000020 OK"
    expect send("setup", pick_of_four) == "0000000008 OK"
    wait(1s)
    answer = "0000000021 ANSWER  0000000008 LOCK"
    _ = simulate(() => send("first", answer))
    expect send("second", answer) == "0000000021 OK"
    expect events_after(11) == [
      "0000000012 RESUMED 0000000008",
      "0000000013 FETCHED 0000000008 00000002 SINGLE",
      "0000000014 FETCHED 0000000008 00000001 SINGLE",
      "0000000015 MOVED   00000004 L0101R",
      "0000000016 FETCHED 0000000008 00000003 SINGLE",
      "0000000017 PICKED  0000000008 00000041 04 03",
    ]
  })
}

test "whatever fails, an answer that's sent again swaps two pallets in the record once" {
  with_stocked(two_full_lanes(), speed: 100, () => {
    send_all("setup", [
      "0000000005 STEAL   L0101F",
      "0000000006 STEAL   L0101R",
      "0000000007 PLANT   L0101R 00000002 0500 1000 A",
      "0000000008 PLANT   L0101F 00000001 0500 1000 A",
      "0000000009 PICK    00000041 02",
    ])

    wait(1s)
    answer = "0000000010 ANSWER  0000000005 BOOK"
    _ = simulate(() => send("first", answer))
    kill()
    start([])
    expect send("second", answer) == "0000000010 OK"
    expect events_after(4) == [
      "0000000005 STOPPED L0101F WRONG 00000002 00000001 0500 1000 A",
      "0000000006 BOOKED  L0101F 00000001 0500 1000 A",
      "0000000007 BOOKED  L0101R 00000002 0500 1000 A",
      "0000000008 RESUMED 0000000005",
      "0000000009 FETCHED 0000000009 00000001 SINGLE",
      "0000000010 FETCHED 0000000009 00000002 SINGLE",
      "0000000011 PICKED  0000000009 00000041 02 02",
    ]
  })
}
