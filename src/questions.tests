import system { FakeDisk }
import server/saved_state
import ./bench { Bench, new_store, stocked }
import ./bodies { lot, store_of }
import ./setups { Setup, two_full_lanes, two_lanes }

with Fs, Disk, FileInfo, FileControl = FakeDisk.new(), saved_state.Store = new_store()

// The crane has stopped with pallet 1, since pallet 9 is in its slot. That's event 1.
fn stopped_at_full_slot() -> Bench {
  var bench = stocked(two_lanes(0))
  bench.send_all(["PLANT   L0101R 00000009 0300 0900 B", "STORE   00000001 0500 1200 A"])
  expect bench.run() == ["STOPPED L0101R FULL  00000000 00000009 0300 0900 B"]
  bench
}

test "BOOK adds a pallet that was found, which can then be fetched" {
  var bench = stopped_at_full_slot()
  bench.answer("BOOK")
  bench.send_all(["FETCH   00000009"])
  expect bench.run() == [
    "BOOKED  L0101R 00000009 0300 0900 B",
    "RESUMED 0000000001",
    "STORED  0000000002 00000001 R0101R",
    "FETCHED 0000000004 00000009 PAIRED",
  ]
}

test "a pallet that's booked into a front slot wastes the one behind it, until it's fetched" {
  var bench = stocked(Setup { bays: 1, levels: ["1200:1000"], stores: [(store_of(1), "L0101R")] })
  bench.send_all(["PLANT   R0101F 00000009 0500 1000 A", store_of(2)])
  expect bench.run() == ["STOPPED R0101F FULL  00000000 00000009 0500 1000 A"]
  bench.answer("BOOK")
  expect bench.run() == [
    "BOOKED  R0101F 00000009 0500 1000 A",
    "RESUMED 0000000002",
    "STORED  0000000003 00000002 L0101F",
  ]

  bench.send_all([store_of(3)])
  expect bench.run() == ["FAILED  0000000005 00000003 FULL"]
  expect bench.send("SLOT    R0101R") == "REFUSED EMPTY"
  bench.send_all(["FETCH   00000009"])
  expect bench.run() == ["FETCHED 0000000007 00000009 SINGLE"]
  bench.send_all([store_of(3)])
  expect bench.run() == ["STORED  0000000008 00000003 R0101R"]
}

test "BOOK writes off a pallet that's missing, and fails its order" {
  var bench = stocked(two_lanes(2))
  bench.send_all(["STEAL   L0101R", "FETCH   00000001", "FETCH   00000002"])
  expect bench.run() == ["STOPPED L0101R EMPTY 00000001 00000000"]
  bench.answer("BOOK")
  expect bench.run() == [
    "LOST    00000001 L0101R",
    "FAILED  0000000004 00000001 LOST",
    "RESUMED 0000000003",
    "FETCHED 0000000005 00000002 SINGLE",
  ]
  expect bench.send("FIND    00000001") == "REFUSED UNKNOWN"
}

test "a missing blocker is written off, and the fetch goes on" {
  var bench = stocked(two_lanes(3))
  bench.send_all(["STEAL   L0101F", "FETCH   00000001"])
  expect bench.run() == ["STOPPED L0101F EMPTY 00000003 00000000"]
  bench.answer("BOOK")
  expect bench.run()
    == ["LOST    00000003 L0101F", "RESUMED 0000000004", "FETCHED 0000000005 00000001 SINGLE"]
}

test "a pallet that turns up in another slot is booked there, and keeps its order" {
  var bench = stocked(two_lanes(2))
  bench.send_all(["STEAL   L0101R", "STEAL   R0101R", "PLANT   L0101R 00000002 0500 1200 A"])
  bench.send_all(["FETCH   00000001", "FETCH   00000002"])
  expect bench.run() == ["STOPPED L0101R WRONG 00000001 00000002 0500 1200 A"]
  bench.answer("BOOK")
  expect bench.send("SLOT    R0101R") == "REFUSED EMPTY"
  expect bench.run().last() == "FETCHED 0000000007 00000002 SINGLE"
}

test "a pallet that was restacked is booked with its new size, and isn't lost" {
  var bench = stocked(two_lanes(1))
  bench.send_all(["STEAL   L0101R", "PLANT   L0101R 00000001 0700 1500 A", "FETCH   00000001"])
  expect bench.run() == ["STOPPED L0101R WRONG 00000001 00000001 0700 1500 A"]
  bench.answer("BOOK")
  expect bench.run() == [
    "BOOKED  L0101R 00000001 0700 1500 A",
    "RESUMED 0000000002",
    "FETCHED 0000000004 00000001 SINGLE",
  ]
}

test "a booked pallet keeps its goods, unless it had been written off" {
  var bench = stocked(two_lanes(0))
  for n in 1..=2 {
    bench.send_all(["STORE   0000000{n} 0500 1200 A 00000041 0000000{n}"])
  }

  _ = bench.run()
  bench.send_all(["STEAL   L0101R", "STEAL   R0101R", "PLANT   L0101R 00000002 0600 1200 A"])
  bench.send_all(["PLANT   R0101R 00000001 0500 1200 A", "FETCH   00000001"])
  expect bench.run() == ["STOPPED L0101R WRONG 00000001 00000002 0600 1200 A"]
  bench.answer("BOOK")
  expect bench.run().has("BOOKED  L0101R 00000002 0600 1200 A")
  expect bench.send("FIND    00000002") == "PALLET  L0101R 00000002 0600 1200 A 00000041 00000002"

  bench.send_all(["STORE   00000003 0500 1200 A"])
  expect bench.run() == ["STOPPED R0101R FULL  00000000 00000001 0500 1200 A"]
  bench.answer("BOOK")
  expect bench.send("FIND    00000001") == "PALLET  R0101R 00000001 0500 1200 A"
}

test "LOOK asks again until the slot has been put right" {
  var bench = stopped_at_full_slot()
  bench.answer("LOOK")
  expect bench.run() == ["STOPPED L0101R FULL  00000000 00000009 0300 0900 B"]
  bench.send_all(["STEAL   L0101R"])
  expect bench.run() == []
  bench.answer("LOOK")
  expect bench.run() == ["RESUMED 0000000002", "STORED  0000000002 00000001 L0101R"]
}

test "an answer counts only for the open question, and BOOK only for what was reported" {
  var bench = stopped_at_full_slot()
  expect bench.send("ANSWER  0000000002 BOOK") == "REFUSED STALE"
  bench.send_all(["STEAL   L0101R", "PLANT   L0101R 00000008 0300 0900 B"])
  expect bench.send("ANSWER  0000000001 BOOK") == "REFUSED CHANGED"
  bench.send_all(["ANSWER  0000000001 LOOK"])
  expect bench.send("ANSWER  0000000001 BOOK") == "REFUSED STALE"
  bench.send_all(["ANSWER  0000000002 BOOK"])
  expect bench.send("ANSWER  0000000002 BOOK") == "REFUSED STALE"
}

// ## Pallets that changed places

// Steals and plants these, once the crane has filled two lanes.
fn rearranged(stolen: [Str], planted: [Str]) -> Bench {
  var bench = stocked(two_full_lanes())
  for slot in stolen { bench.send_all(["STEAL   {slot}"]) }
  for fields in planted { bench.send_all(["PLANT   {fields}"]) }
  bench
}

test "a pick delivers both of two pallets that changed places in their lane" {
  var bench =
    rearranged(["L0101F", "L0101R"], ["L0101R 00000002 0500 1000 A", "L0101F 00000001 0500 1000 A"])
  bench.send_all(["PICK    00000041 02"])
  expect bench.run() == ["STOPPED L0101F WRONG 00000002 00000001 0500 1000 A"]
  bench.answer("BOOK")
  expect bench.run() == [
    "BOOKED  L0101F 00000001 0500 1000 A",
    "BOOKED  L0101R 00000002 0500 1000 A",
    "RESUMED 0000000005",
    "FETCHED 0000000009 00000001 SINGLE",
    "FETCHED 0000000009 00000002 SINGLE",
    "PICKED  0000000009 00000041 02 02",
  ]
}

test "pallets that changed places keep their turns and goods, and the one found has its new size" {
  var bench =
    rearranged(["R0101F", "R0101R"], ["R0101R 00000004 0500 1000 A", "R0101F 00000003 0450 1000 A"])
  bench.send_all(["FETCH   00000004", "FETCH   00000002"])
  expect bench.run() == ["STOPPED R0101F WRONG 00000004 00000003 0450 1000 A"]
  bench.answer("BOOK")
  expect bench.run() == [
    "BOOKED  R0101F 00000003 0450 1000 A",
    "BOOKED  R0101R 00000004 0500 1000 A",
    "RESUMED 0000000005",
    "MOVED   00000003 L0201R",
    "FETCHED 0000000009 00000004 SINGLE",
    "FETCHED 0000000010 00000002 SINGLE",
  ]
  expect bench.send("FIND    00000003") == "PALLET  L0201R 00000003 0450 1000 A 00000042 00000001"
}

test "if the expected pallet isn't in the other slot either, the crane asks when it gets there" {
  var bench = rearranged(["L0101F", "L0101R"], ["L0101F 00000001 0500 1000 A"])
  bench.send_all(["FETCH   00000002"])
  expect bench.run() == ["STOPPED L0101F WRONG 00000002 00000001 0500 1000 A"]
  bench.answer("BOOK")
  expect bench.run() == [
    "BOOKED  L0101F 00000001 0500 1000 A",
    "BOOKED  L0101R 00000002 0500 1000 A",
    "RESUMED 0000000005",
    "MOVED   00000001 L0201R",
    "STOPPED L0101R EMPTY 00000002 00000000",
  ]
  bench.answer("BOOK")
  expect bench.run()
    == ["LOST    00000002 L0101R", "FAILED  0000000008 00000002 LOST", "RESUMED 0000000010"]
}

test "of two pallets that changed lanes, one is written off" {
  var bench =
    rearranged(["L0101F", "R0101F"], ["L0101F 00000004 0500 1000 A", "R0101F 00000002 0500 1000 A"])
  bench.send_all(["FETCH   00000002"])
  expect bench.run() == ["STOPPED L0101F WRONG 00000002 00000004 0500 1000 A"]
  bench.answer("BOOK")
  expect bench.run() == [
    "LOST    00000002 L0101F",
    "FAILED  0000000009 00000002 LOST",
    "BOOKED  L0101F 00000004 0500 1000 A",
    "RESUMED 0000000005",
  ]
}

test "pallets that changed places are both kept when an overload has the crane ask about the rear" {
  var bench = stocked(Setup {
    bays: 1,
    levels: ["1200:1000", "1500:1000"],
    bay_limit: 1_500,
    stores: [
      (store_of(1, lot(41, 1), weight: 300), "L0101R"),
      (store_of(2, lot(41, 1), weight: 600), "L0101F"),
    ],
  })

  bench.send_all(["STEAL   L0101F", "STEAL   L0101R", "PLANT   L0101R 00000002 0900 1000 A"])
  bench.send_all(["PLANT   L0101F 00000001 0300 1000 A", "STORE   00000003 0500 1400 A"])
  expect bench.run() == ["STOPPED L0101R WRONG 00000001 00000002 0900 1000 A"]
  bench.answer("BOOK")
  expect bench.run() == [
    "BOOKED  L0101R 00000002 0900 1000 A",
    "BOOKED  L0101F 00000001 0300 1000 A",
    "RESUMED 0000000003",
    "STORED  0000000007 00000003 R0102R",
  ]
  expect bench.send("STOCK   00000041") == "STOCK   00000041 00002 00000 00000 00000"
}

// ## Locking

test "nothing is stored in a locked bay until it's unlocked" {
  var bench = stopped_at_full_slot()
  bench.answer("LOCK")
  bench.send_all(["STORE   00000002 0500 1200 A", "STORE   00000003 0500 1200 A"])
  expect bench.run() == [
    "LOCKED  L01",
    "RESUMED 0000000001",
    "STORED  0000000002 00000001 R0101R",
    "STORED  0000000004 00000002 R0101F",
    "FAILED  0000000005 00000003 FULL",
  ]

  expect bench.send("UNLOCK  L02") == "REFUSED NOWHERE"
  bench.send_all(["STEAL   L0101R", "UNLOCK  L01", "STORE   00000003 0500 1200 A"])
  expect bench.run() == ["STORED  0000000009 00000003 L0101R"]
}

test "a locked bay keeps its record, and its pallets can't be fetched meanwhile" {
  var bench = stocked(two_lanes(3))
  bench.send_all(["STEAL   L0101F", "FETCH   00000001", "FETCH   00000002"])
  expect bench.run() == ["STOPPED L0101F EMPTY 00000003 00000000"]
  bench.answer("LOCK")
  expect bench.run() == [
    "LOCKED  L01",
    "FAILED  0000000005 00000001 LOCKED",
    "RESUMED 0000000004",
    "FETCHED 0000000006 00000002 SINGLE",
  ]
  expect bench.send("FETCH   00000003") == "REFUSED LOCKED"

  bench.send_all(["PLANT   L0101F 00000003 0500 1200 A", "UNLOCK  L01", "FETCH   00000003"])
  expect bench.run() == ["FETCHED 0000000011 00000003 SINGLE"]
}

test "a pallet isn't turned away if a bay with room is unlocked before it has left" {
  var bench = stopped_at_full_slot()
  bench.answer("LOCK")
  bench.send_all(["STORE   00000002 0500 1200 A", "STEAL   L0101R"])
  _ = bench.run()
  bench.send_all(["STORE   00000003 0500 1200 A", "UNLOCK  L01"])
  expect bench.run() == ["STORED  0000000006 00000003 L0101R"]
}
