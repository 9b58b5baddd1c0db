import system { FakeDisk }
import server/saved_state
import ./bench { Bench, new_store, stocked }
import ./bodies { goods_of, lot, store_of }
import ./setups { mixed_lots, three_bays }

with Fs, Disk, FileInfo, FileControl = FakeDisk.new(), saved_state.Store = new_store()

test "pallets of one lot share a lane, and the queries tell of their goods" {
  var bench = stocked(mixed_lots())
  expect bench.send("FIND    00000007") == "PALLET  L0201F 00000007 0500 1000 A 00000041 00000001"
  expect bench.send("FIND    00000006") == "PALLET  R0201R 00000006 0500 1000 A"
  expect bench.send("STOCK   00000041") == "STOCK   00000041 00005 00000 00000 00000"
  expect bench.send("STOCK   00000043") == "STOCK   00000043 00000 00000 00000 00000"
}

test "a pick reserves its pallets at once, oldest lot first, and ends after the last" {
  var bench = stocked(mixed_lots())
  bench.send_all(["PICK    00000041 04"])
  expect bench.counts_of(41) == [1, 4, 0, 0]
  expect bench.send("STATUS").ends_with(" 00000 00004")
  expect bench.send("FETCH   00000003") == "REFUSED PENDING"
  expect bench.run() == [
    "FETCHED 0000000008 00000007 SINGLE",
    "FETCHED 0000000008 00000005 SINGLE",
    "MOVED   00000004 L0201R",
    "FETCHED 0000000008 00000003 SINGLE",
    "FETCHED 0000000008 00000002 SINGLE",
    "PICKED  0000000008 00000041 04 04",
  ]
}

test "a pallet that's coming in isn't free, and a reservation stands when it has arrived" {
  var bench = stocked(mixed_lots())
  bench.send_all([store_of(8, lot(41, 0))])
  expect bench.send("PICK    00000041 06") == "REFUSED SHORT"
  bench.send_all(["PICK    00000041 02", "PICK    00000041 02"])
  expect bench.counts_of(41) == [1, 4, 0, 1]
  expect bench.run() == [
    "STORED  0000000008 00000008 R0201F",
    "FETCHED 0000000010 00000007 PAIRED",
    "FETCHED 0000000010 00000005 SINGLE",
    "PICKED  0000000010 00000041 02 02",
    "MOVED   00000004 L0201R",
    "FETCHED 0000000011 00000003 SINGLE",
    "FETCHED 0000000011 00000002 SINGLE",
    "PICKED  0000000011 00000041 02 02",
  ]
}

test "a pallet behind one that's ordered goes ahead of one in a front slot" {
  var bench = stocked(mixed_lots())
  bench.send_all(["FETCH   00000004", "PICK    00000041 01"])
  expect bench.run()[1] == "FETCHED 0000000009 00000003 SINGLE"
}

test "a blocker on the forks can be picked" {
  var bench = stocked(mixed_lots())
  bench.send_all(["FETCH   00000003"])
  bench.finish_move()
  bench.send_all(["PICK    00000042 01"])
  expect bench.run() == [
    "MOVED   00000004 R0201F",
    "FETCHED 0000000008 00000003 SINGLE",
    "FETCHED 0000000009 00000004 SINGLE",
    "PICKED  0000000009 00000042 01 01",
  ]
}

// ## When a reserved pallet isn't as recorded

test "a reserved pallet that's found in front of its slot is booked there, and delivered" {
  var bench = stocked(three_bays([(store_of(1, lot(41, 1)), "L0101R")]))
  bench.send_all(["STEAL   L0101R", "PLANT   L0101F 00000001 0500 1000 A", "PICK    00000041 01"])
  expect bench.run() == ["STOPPED L0101F FULL  00000000 00000001 0500 1000 A"]
  bench.answer("BOOK")
  expect bench.run() == [
    "BOOKED  L0101F 00000001 0500 1000 A",
    "RESUMED 0000000002",
    "FETCHED 0000000004 00000001 SINGLE",
    "PICKED  0000000004 00000041 01 01",
  ]
}

test "a reserved pallet that's booked with another weight is still delivered" {
  var bench =
    stocked(three_bays([(store_of(1, lot(41, 1)), "L0101R"), (store_of(2, lot(41, 2)), "R0101R")]))
  bench.send_all(["STEAL   L0101R", "PLANT   L0101R 00000001 0050 1000 A", "PICK    00000041 01"])
  expect bench.run() == ["STOPPED L0101R WRONG 00000001 00000001 0050 1000 A"]
  bench.answer("BOOK")
  expect bench.run() == [
    "BOOKED  L0101R 00000001 0050 1000 A",
    "RESUMED 0000000003",
    "FETCHED 0000000005 00000001 SINGLE",
    "PICKED  0000000005 00000041 01 01",
  ]
  expect bench.counts_of(41) == [1, 0, 0, 0]
}

test "a pallet is stored in front of a missing one, which isn't noticed until it's picked" {
  var bench = stocked(three_bays([(store_of(1, lot(41, 1)), "L0101R")]))
  bench.send_all(["STEAL   L0101R", store_of(2, lot(41, 1))])
  expect bench.run() == ["STORED  0000000003 00000002 L0101F"]
  expect bench.counts_of(41) == [2, 0, 0, 0]

  bench.send_all(["PICK    00000041 02"])
  expect bench.run()
    == ["FETCHED 0000000004 00000002 SINGLE", "STOPPED L0101R EMPTY 00000001 00000000"]
  bench.answer("BOOK")
  expect bench.run() == [
    "LOST    00000001 L0101R",
    "FAILED  0000000004 00000001 LOST",
    "PICKED  0000000004 00000041 02 01",
    "RESUMED 0000000004",
  ]
}

test "a pallet that's lost is replaced by one that takes over its turn" {
  var bench = stocked(mixed_lots())
  bench.send_all(["STEAL   L0201F", "PICK    00000041 01", "FETCH   00000006"])
  expect bench.run() == ["STOPPED L0201F EMPTY 00000007 00000000"]
  bench.answer("BOOK")
  expect bench.run() == [
    "LOST    00000007 L0201F",
    "FAILED  0000000009 00000007 LOST",
    "RESUMED 0000000008",
    "FETCHED 0000000009 00000005 SINGLE",
    "PICKED  0000000009 00000041 01 01",
    "FETCHED 0000000010 00000006 SINGLE",
  ]
}

test "pallets that are locked in are replaced while any is free, earliest turn first" {
  var bench = stocked(mixed_lots())
  bench.send_all(["STEAL   L0201F", "PICK    00000041 04"])
  expect bench.run() == ["STOPPED L0201F EMPTY 00000007 00000000"]
  bench.answer("LOCK")
  expect bench.run() == [
    "LOCKED  L02",
    "FAILED  0000000009 00000007 LOCKED",
    "FAILED  0000000009 00000005 LOCKED",
    "RESUMED 0000000008",
    "FETCHED 0000000009 00000002 SINGLE",
    "FETCHED 0000000009 00000001 SINGLE",
    "MOVED   00000004 L0101R",
    "FETCHED 0000000009 00000003 SINGLE",
    "PICKED  0000000009 00000041 04 03",
  ]

  expect bench.counts_of(41) == [0, 0, 2, 0]
  expect bench.send("PICK    00000041 01") == "REFUSED SHORT"
  bench.send_all(["UNLOCK  L02"])
  expect bench.counts_of(41) == [2, 0, 0, 0]
}

test "a replacement is chosen once the answer has changed the record" {
  var bench = stocked(mixed_lots())
  bench.send_all(["STEAL   L0101F", "STEAL   L0201F", "PLANT   L0201F 00000002 0500 1000 A"])
  bench.send_all(["PICK    00000041 01"])
  expect bench.run() == ["STOPPED L0201F WRONG 00000007 00000002 0500 1000 A"]
  bench.answer("BOOK")
  expect bench.run() == [
    "LOST    00000007 L0201F",
    "FAILED  0000000011 00000007 LOST",
    "BOOKED  L0201F 00000002 0500 1000 A",
    "RESUMED 0000000008",
    "MOVED   00000004 L0101F",
    "FETCHED 0000000011 00000003 SINGLE",
    "PICKED  0000000011 00000041 01 01",
  ]

  expect bench.send("FIND    00000002") == "PALLET  L0201F 00000002 0500 1000 A 00000041 00000002"
  expect bench.counts_of(41) == [3, 0, 0, 0]
}

test "a plain fetch is never replaced" {
  var bench = stocked(mixed_lots())
  bench.send_all(["STEAL   L0201F", "FETCH   00000007"])
  expect bench.run() == ["STOPPED L0201F EMPTY 00000007 00000000"]
  bench.answer(each("BOOK", "LOCK"))
  expect bench.run().last() == "RESUMED 0000000008"
}

test "a pick that's one short stays so, though its pallets come free again" {
  var bench = stocked(mixed_lots())
  bench.send_all(["STEAL   L0201F", "PICK    00000041 05"])
  _ = bench.run()
  bench.answer("LOCK")
  bench.send_all(["UNLOCK  L02"])
  expect bench.run().last() == "PICKED  0000000009 00000041 05 03"
}

test "a pick whose only pallet is lost ends before the crane resumes" {
  var bench = stocked(mixed_lots())
  bench.send_all(["STEAL   R0101F", "PICK    00000042 01"])
  expect bench.run() == ["STOPPED R0101F EMPTY 00000004 00000000"]
  bench.answer("BOOK")
  expect bench.run() == [
    "LOST    00000004 R0101F",
    "FAILED  0000000009 00000004 LOST",
    "PICKED  0000000009 00000042 01 00",
    "RESUMED 0000000008",
  ]
}

test "of the picks that one answer ends, the oldest is first, whatever their numbers and slots" {
  var bench = Bench(1, ["1200:1000"])
  bench.send_all([store_of(1, lot(41, 1)), store_of(2, lot(43, 1)), store_of(3, lot(42, 1))])
  _ = bench.run()
  bench.send_all(["STEAL   L0101F"])
  expect bench.send_as(20, "PICK    00000041 01") == "OK"
  expect bench.send_as(10, "PICK    00000042 01") == "OK"
  expect bench.run() == ["STOPPED L0101F EMPTY 00000003 00000000"]
  bench.answer("LOCK")
  expect bench.run() == [
    "LOCKED  L01",
    "FAILED  0000000010 00000003 LOCKED",
    "FAILED  0000000020 00000001 LOCKED",
    "PICKED  0000000020 00000041 01 00",
    "PICKED  0000000010 00000042 01 00",
    "RESUMED 0000000004",
  ]
}

// ## Correcting a pallet's goods

test "a pallet that's given goods is found, counted and picked by them" {
  var bench = stocked(mixed_lots())
  bench.send_all(["GOODS   00000006 00000041 00000000"])
  expect bench.state.aisle.activity is :idle and bench.news() == []
  expect bench.send("FIND    00000006") == "PALLET  R0201R 00000006 0500 1000 A 00000041 00000000"
  expect bench.counts_of(41) == [6, 0, 0, 0]
  bench.send_all(["PICK    00000041 01"])
  expect bench.run() == ["FETCHED 0000000010 00000006 SINGLE", "PICKED  0000000010 00000041 01 01"]
}

test "a pallet that's given other goods, or none, leaves its old article" {
  var bench = stocked(mixed_lots())
  bench.send_all([goods_of(7, lot(42, 3)), "GOODS   00000003"])
  expect bench.send("SLOT    R0101R") == "PALLET  R0101R 00000003 0500 1000 A"
  expect bench.counts_of(41) == [3, 0, 0, 0]
  expect bench.counts_of(42) == [2, 0, 0, 0]
  expect bench.send("PICK    00000041 04") == "REFUSED SHORT"
  bench.send_all(["PICK    00000042 02"])
  expect bench.run() == [
    "FETCHED 0000000012 00000004 SINGLE",
    "FETCHED 0000000012 00000007 SINGLE",
    "PICKED  0000000012 00000042 02 02",
  ]
}

test "a pallet that's found can be given goods once it's booked" {
  var bench = stocked(mixed_lots())
  bench.send_all(["PLANT   R0201F 00000009 0500 1000 A", "FETCH   00000006"])
  expect bench.run() == ["STOPPED R0201F FULL  00000000 00000009 0500 1000 A"]
  expect bench.send(goods_of(9, lot(43, 1))) == "REFUSED UNKNOWN"
  bench.answer("BOOK")
  expect bench.run() == [
    "BOOKED  R0201F 00000009 0500 1000 A",
    "RESUMED 0000000008",
    "MOVED   00000009 L0301R",
    "FETCHED 0000000009 00000006 SINGLE",
  ]

  expect bench.send_as(10, goods_of(9, lot(43, 1))) == "REFUSED UNKNOWN"
  bench.send_all([goods_of(9, lot(43, 1)), "PICK    00000043 01"])
  expect bench.run() == ["FETCHED 0000000013 00000009 SINGLE", "PICKED  0000000013 00000043 01 01"]
}

test "a slot is chosen by the new goods, unless the move to it has begun" {
  var bench = stocked(mixed_lots())
  bench.send_all([goods_of(6, lot(43, 1)), "FETCH   00000002"])
  _ = bench.run()
  bench.send_all(["STORE   00000008 0500 1000 A"])
  (moves_before, slot) = each((0, "R0201F"), (1, "L0101F"))
  for _ in 0..moves_before { bench.finish_move() }
  bench.send_all([goods_of(8, lot(43, 1))])
  expect bench.counts_of(43) == [1, 0, 0, 1]
  expect bench.run() == ["STORED  0000000010 00000008 {slot}"]
}

test "goods can be corrected while the crane is stopped, and in a locked bay" {
  var bench = stocked(mixed_lots())
  bench.send_all(["STEAL   L0201F", "FETCH   00000007"])
  expect bench.run() == ["STOPPED L0201F EMPTY 00000007 00000000"]
  bench.send_all([goods_of(1, lot(41, 1))])
  expect bench.state.aisle.activity is :stopped(_) and bench.news() == []
  bench.answer("LOCK")
  bench.send_all([goods_of(5, lot(42, 1))])
  expect bench.counts_of(42) == [1, 0, 1, 0]
  expect bench.counts_of(41) == [3, 0, 1, 0]
}

test "a plain fetch goes on whatever goods its pallet is given, even on the forks" {
  var bench = stocked(mixed_lots())
  bench.send_all(["FETCH   00000002"])
  if each(false, true) { bench.finish_move() }
  bench.send_all([goods_of(2, lot(42, 1))])
  expect bench.counts_of(42) == [1, 1, 0, 0]
  expect bench.run() == ["FETCHED 0000000008 00000002 SINGLE"]
  expect bench.send(goods_of(2, lot(42, 1))) == "REFUSED UNKNOWN"
}

test "a reservation stands if only its lot is corrected" {
  var bench = stocked(mixed_lots())
  bench.send_all(["PICK    00000041 01"])
  if each(false, true) { bench.finish_move() }
  bench.send_all([goods_of(7, lot(41, 9))])
  expect bench.send("FIND    00000007").ends_with(" 00000041 00000009")
  expect bench.run() == ["FETCHED 0000000008 00000007 SINGLE", "PICKED  0000000008 00000041 01 01"]
}

test "a pallet that the crane is delivering for a pick keeps its article" {
  var bench = stocked(mixed_lots())
  bench.send_all(["PICK    00000041 01"])
  bench.finish_move()
  expect bench.send(each(goods_of(7, lot(42, 1)), "GOODS   00000007")) == "REFUSED PENDING"
  expect bench.send("FIND    00000007") == "PALLET  FORKS  00000007 0500 1000 A 00000041 00000001"
  expect bench.run() == ["FETCHED 0000000008 00000007 SINGLE", "PICKED  0000000008 00000041 01 01"]
}

test "a reserved pallet that leaves the article is replaced by one that takes over its turn" {
  var bench = stocked(mixed_lots())
  bench.send_all(["FETCH   00000002", "PICK    00000041 01", "FETCH   00000006"])
  bench.finish_move()  // The crane is delivering, but not the reserved pallet.
  bench.send_all([each(goods_of(7, lot(42, 1)), "GOODS   00000007")])
  expect bench.counts_of(41) == [2, 2, 0, 0]
  expect bench.run() == [
    "FETCHED 0000000008 00000002 SINGLE",
    "MOVED   00000004 L0101F",
    "FETCHED 0000000009 00000003 SINGLE",
    "PICKED  0000000009 00000041 01 01",
    "FETCHED 0000000010 00000006 SINGLE",
  ]
}

test "a pick with no replacement ends at once, and the pallet that the crane went for is put back" {
  var bench = stocked(mixed_lots())
  bench.send_all(["PICK    00000042 01", "GOODS   00000004"])
  expect bench.news() == ["PICKED  0000000008 00000042 01 00"]
  expect bench.run() == ["MOVED   00000004 R0101F"]
}

test "a pick that GOODS left one short stays so, though the pallet gets its article back" {
  var bench = stocked(mixed_lots())
  bench.send_all(["PICK    00000041 05", "GOODS   00000001", goods_of(1, lot(41, 2))])
  expect bench.counts_of(41) == [1, 4, 0, 0]
  expect bench.run().last() == "PICKED  0000000008 00000041 05 04"
}

test "a reserved blocker on the forks is let go, since it isn't being delivered" {
  var bench = stocked(mixed_lots())
  bench.send_all(["FETCH   00000003"])
  bench.finish_move()
  bench.send_all(["PICK    00000042 01", goods_of(4, lot(43, 1))])
  expect bench.run() == [
    "PICKED  0000000009 00000042 01 00",
    "MOVED   00000004 R0201F",
    "FETCHED 0000000008 00000003 SINGLE",
  ]
}

test "a pick can lose its pallet while the crane is stopped, and the question stays open" {
  var bench = stocked(mixed_lots())
  bench.send_all(["STEAL   R0101F", "PICK    00000042 01"])
  expect bench.run() == ["STOPPED R0101F EMPTY 00000004 00000000"]
  bench.send_all(["GOODS   00000004"])
  expect bench.run() == ["PICKED  0000000009 00000042 01 00"]
  bench.answer("BOOK")
  expect bench.run() == ["LOST    00000004 R0101F", "RESUMED 0000000008"]
}
