import system { FakeDisk }
import server/saved_state
import ./bench { Bench, new_store, two_lanes }

with Fs, Disk, FileInfo, FileControl = FakeDisk.new(), saved_state.Store = new_store()

// Answers the question that the crane is asking.
fn Bench.answer(edit self, choice: Str) -> Text {
  :stopped(question) = @state.aisle.activity else panic("the crane hasn't stopped")
  @send("ANSWER  {question.number.zero_pad(10)} {choice}")
}

// The crane has stopped with pallet 1, since pallet 9 is in its slot. That's event 1.
fn stopped_at_full_slot() -> Bench {
  var bench = two_lanes(0)
  bench.send_all(["PLANT   L0101R 00000009 0300 0900 B", "STORE   00000001 0500 1200 A"])
  expect bench.run() == ["STOPPED L0101R FULL  00000000 00000009 0300 0900 B"]
  bench
}

test "BOOK adds a pallet that was found, which can then be fetched" {
  var bench = stopped_at_full_slot()
  bench.send_all(["ANSWER  0000000001 BOOK", "FETCH   00000009"])
  expect bench.run() == [
    "BOOKED  L0101R 00000009 0300 0900 B",
    "RESUMED 0000000001",
    "STORED  0000000002 00000001 R0101R",
    "FETCHED 0000000004 00000009 PAIRED",
  ]
}

test "BOOK writes off a pallet that's missing, and fails its order" {
  var bench = two_lanes(2)
  bench.send_all(["STEAL   L0101R", "FETCH   00000001", "FETCH   00000002"])
  expect bench.run() == ["STOPPED L0101R EMPTY 00000001 00000000"]
  expect bench.answer("BOOK") == "OK"
  expect bench.run() == [
    "LOST    00000001 L0101R",
    "FAILED  0000000004 00000001 LOST",
    "RESUMED 0000000003",
    "FETCHED 0000000005 00000002 SINGLE",
  ]
  expect bench.send("FIND    00000001") == "REFUSED UNKNOWN"
}

test "a missing blocker is written off, and the fetch goes on" {
  var bench = two_lanes(3)
  bench.send_all(["STEAL   L0101F", "FETCH   00000001"])
  expect bench.run() == ["STOPPED L0101F EMPTY 00000003 00000000"]
  expect bench.answer("BOOK") == "OK"
  expect bench.run()
    == ["LOST    00000003 L0101F", "RESUMED 0000000004", "FETCHED 0000000005 00000001 SINGLE"]
}

test "a pallet that turns up in another slot is booked there, and keeps its order" {
  var bench = two_lanes(2)
  bench.send_all(["STEAL   L0101R", "STEAL   R0101R", "PLANT   L0101R 00000002 0500 1200 A"])
  bench.send_all(["FETCH   00000001", "FETCH   00000002"])
  expect bench.run() == ["STOPPED L0101R WRONG 00000001 00000002 0500 1200 A"]
  expect bench.answer("BOOK") == "OK"
  expect bench.send("SLOT    R0101R") == "REFUSED EMPTY"
  expect bench.run().last() == "FETCHED 0000000007 00000002 SINGLE"
}

test "a pallet that was restacked is booked with its new size, and isn't lost" {
  var bench = two_lanes(1)
  bench.send_all(["STEAL   L0101R", "PLANT   L0101R 00000001 0700 1500 A", "FETCH   00000001"])
  expect bench.run() == ["STOPPED L0101R WRONG 00000001 00000001 0700 1500 A"]
  expect bench.answer("BOOK") == "OK"
  expect bench.run() == [
    "BOOKED  L0101R 00000001 0700 1500 A",
    "RESUMED 0000000002",
    "FETCHED 0000000004 00000001 SINGLE",
  ]
}

test "a booked pallet keeps its goods, unless it had been written off" {
  var bench = two_lanes(0)
  for n in 1..=2 {
    bench.send_all(["STORE   0000000{n} 0500 1200 A 00000041 0000000{n}"])
  }

  _ = bench.run()
  bench.send_all(["STEAL   L0101R", "STEAL   R0101R", "PLANT   L0101R 00000002 0600 1200 A"])
  bench.send_all(["PLANT   R0101R 00000001 0500 1200 A", "FETCH   00000001"])
  expect bench.run() == ["STOPPED L0101R WRONG 00000001 00000002 0600 1200 A"]
  expect bench.answer("BOOK") == "OK"
  expect bench.run().has("BOOKED  L0101R 00000002 0600 1200 A")
  expect bench.send("FIND    00000002") == "PALLET  L0101R 00000002 0600 1200 A 00000041 00000002"

  bench.send_all(["STORE   00000003 0500 1200 A"])
  expect bench.run() == ["STOPPED R0101R FULL  00000000 00000001 0500 1200 A"]
  expect bench.answer("BOOK") == "OK"
  expect bench.send("FIND    00000001") == "PALLET  R0101R 00000001 0500 1200 A"
}

test "LOOK asks again until the slot has been put right" {
  var bench = stopped_at_full_slot()
  expect bench.answer("LOOK") == "OK"
  expect bench.run() == ["STOPPED L0101R FULL  00000000 00000009 0300 0900 B"]
  bench.send_all(["STEAL   L0101R"])
  expect bench.run() == []
  expect bench.answer("LOOK") == "OK"
  expect bench.run() == ["RESUMED 0000000002", "STORED  0000000002 00000001 L0101R"]
}

test "an answer counts only for the open question, and BOOK only for what was reported" {
  var bench = stopped_at_full_slot()
  expect bench.send("ANSWER  0000000002 BOOK") == "REFUSED STALE"
  bench.send_all(["STEAL   L0101R", "PLANT   L0101R 00000008 0300 0900 B"])
  expect bench.send("ANSWER  0000000001 BOOK") == "REFUSED CHANGED"
  bench.send_all(["ANSWER  0000000001 LOOK"])
  expect bench.send("ANSWER  0000000001 BOOK") == "REFUSED STALE"
  bench.send_all(["ANSWER  0000000002 BOOK"])
  expect bench.send("ANSWER  0000000002 BOOK") == "REFUSED STALE"
}

// ## Locking

test "nothing is stored in a locked bay until it's unlocked" {
  var bench = stopped_at_full_slot()
  expect bench.answer("LOCK") == "OK"
  bench.send_all(["STORE   00000002 0500 1200 A", "STORE   00000003 0500 1200 A"])
  expect bench.run() == [
    "LOCKED  L01",
    "RESUMED 0000000001",
    "STORED  0000000002 00000001 R0101R",
    "STORED  0000000004 00000002 R0101F",
    "FAILED  0000000005 00000003 FULL",
  ]

  expect bench.send("UNLOCK  L02") == "REFUSED NOWHERE"
  bench.send_all(["STEAL   L0101R", "UNLOCK  L01", "STORE   00000003 0500 1200 A"])
  expect bench.run() == ["STORED  0000000009 00000003 L0101R"]
}

test "a locked bay keeps its record, and its pallets can't be fetched meanwhile" {
  var bench = two_lanes(3)
  bench.send_all(["STEAL   L0101F", "FETCH   00000001", "FETCH   00000002"])
  expect bench.run() == ["STOPPED L0101F EMPTY 00000003 00000000"]
  expect bench.answer("LOCK") == "OK"
  expect bench.run() == [
    "LOCKED  L01",
    "FAILED  0000000005 00000001 LOCKED",
    "RESUMED 0000000004",
    "FETCHED 0000000006 00000002 SINGLE",
  ]
  expect bench.send("FETCH   00000003") == "REFUSED LOCKED"

  bench.send_all(["PLANT   L0101F 00000003 0500 1200 A", "UNLOCK  L01", "FETCH   00000003"])
  expect bench.run() == ["FETCHED 0000000011 00000003 SINGLE"]
}

test "a pallet isn't turned away if a bay with room is unlocked before it has left" {
  var bench = stopped_at_full_slot()
  bench.send_all(["ANSWER  0000000001 LOCK", "STORE   00000002 0500 1200 A", "STEAL   L0101R"])
  _ = bench.run()
  bench.send_all(["STORE   00000003 0500 1200 A", "UNLOCK  L01"])
  expect bench.run() == ["STORED  0000000006 00000003 L0101R"]
}
