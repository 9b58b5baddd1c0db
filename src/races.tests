// Scenes in which several callers act at once.
import tasks
import server/scenarios { power_loss, start, wait }
import ./bodies { body_of }
import ./scene { events_after, send, with_server, with_stocked }
import ./setups { mixed_lots, two_lanes }

with scenarios

test "when callers race with one number, only one command is run" {
  with_server(() => {
    replies = simulate(only: [], () => tasks.map_index(3, i => {
      send("caller-{i}", "0000000001 STORE   0000000{i + 1} 0500 1200 A")
    }))

    expect replies.sorted()
      == ["0000000001 OK", "0000000001 REFUSED REUSED", "0000000001 REFUSED REUSED"]
  })
}

test "when callers fetch one pallet at once, under one number or several, it moves once" {
  with_stocked(two_lanes(3), speed: 100, () => {
    numbers = ["0000000004", "0000000004", "0000000005"]
    replies = simulate(only: [], () => tasks.map_index(3, i => {
      send("caller-{i}", "{numbers[i]} FETCH   00000003")
    }))

    expect replies[0] == replies[1]
    expect replies[1].ends_with("OK") != replies[2].ends_with("OK")
    winner = if replies[2].ends_with("OK") { numbers[2] } else { numbers[0] }
    expect events_after(3) == ["0000000004 FETCHED {winner} 00000003 SINGLE"]
  })
}

test "a question outlives a power failure, and only one of two answers counts" {
  with_stocked(two_lanes(3), speed: 100, () => {
    expect send("before", "0000000004 STEAL   R0101R") == "0000000004 OK"
    expect send("before", "0000000005 FETCH   00000002") == "0000000005 OK"
    wait(1s)
    power_loss()
    start([])
    wait(1s)
    expect send("after", "0000000006 STATUS")
      == "0000000006 STATUS  STOPPED 00000000 0000000004 0000000004 00000 00001"

    replies = simulate(only: [], () => tasks.map_index(2, i => {
      body_of(send("caller-{i}", "000000000{7 + i} ANSWER  0000000004 BOOK"))
    }))

    expect replies.sorted() == ["OK", "REFUSED STALE"]
    expect events_after(3) == [
      "0000000004 STOPPED R0101R EMPTY 00000002 00000000",
      "0000000005 LOST    00000002 R0101R",
      "0000000006 FAILED  0000000005 00000002 LOST",
      "0000000007 RESUMED 0000000004",
    ]
  })
}

fn fetched_label(event: Str) -> Text {
  [_, "FETCHED", _, label, _] = event.words().list()[..] else panic("a bad event")
  label
}

test "when callers pick one article at once, no pallet is promised twice" {
  with_stocked(mixed_lots(), speed: 100, () => {
    replies = simulate(only: [], () => tasks.map_index(3, i => {
      body_of(send("caller-{i}", "000000001{i} PICK    00000041 02"))
    }))

    expect replies.sorted() == ["OK", "OK", "REFUSED SHORT"]
    events = events_after(7)
    expect events.filter(event => event.contains("FETCHED")).map(event => fetched_label(event))
      == ["00000007", "00000005", "00000003", "00000002"]
    for i, reply in replies {
      expect events.count(event => event.ends_with("PICKED  000000001{i} 00000041 02 02"))
        == if reply == "OK" { 1 } else { 0 }
    }
  })
}

test "when a pick races with a correction, it doesn't deliver the pallet that left its article" {
  with_stocked(mixed_lots(), speed: 1, () => {
    messages = ["0000000008 PICK    00000042 01", "0000000009 GOODS   00000004 00000043 00000001"]
    replies = simulate(only: [], () => tasks.map_index(2, i => {
      body_of(send("caller-{i}", messages[i]))
    }))

    expect replies[1] == "OK"
    if replies[0] == "OK" {
      expect events_after(7)
        == ["0000000008 PICKED  0000000008 00000042 01 00", "0000000009 MOVED   00000004 R0101F"]
    } else {
      expect replies[0] == "REFUSED SHORT" and events_after(7) == []
    }
  })
}
