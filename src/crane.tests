import system { FakeDisk }
import server/saved_state
import ./bench { Bench, new_store, stocked }
import ./bodies { fetch_of, store_of }
import ./setups { full_floor, two_lanes }

with Fs, Disk, FileInfo, FileControl = FakeDisk.new(), saved_state.Store = new_store()

test "a pallet goes from the station, by the forks, to a rear slot" {
  var bench = Bench(3, ["2000:1000"])
  bench.send_all(["STORE   00000007 0500 1200 C"])
  expect bench.state.aisle.move_time() == 5s
  bench.finish_move()
  expect bench.send("FIND    00000007") == "PALLET  FORKS  00000007 0500 1200 C"
  expect bench.state.aisle.move_time() == 2s + 1_400ms + 8s
  expect bench.run() == ["STORED  0000000001 00000007 L0301R"]
  expect bench.send("SLOT    L0301R") == "PALLET  L0301R 00000007 0500 1200 C"
}

test "pallets are stored in the order that they came, and one with no slot is turned away" {
  var bench = Bench(1, ["2000:1000"], bay_limit: 1_500)
  for (label, weight) in [(5, "1000"), (4, "1000"), (3, "0501"), (2, "0500")] {
    bench.send_all(["STORE   0000000{label} {weight} 1200 A"])
  }

  expect bench.run() == [
    "STORED  0000000001 00000005 L0101R",
    "STORED  0000000002 00000004 R0101R",
    "FAILED  0000000003 00000003 FULL",
    "STORED  0000000004 00000002 L0101F",
  ]
  expect bench.send("FIND    00000003") == "REFUSED UNKNOWN"
}

test "the crane stops at a slot that's unexpectedly full, or at the front of it" {
  var bench = Bench(1, ["2000:1000"])
  slot = each("L0101R", "L0101F")
  bench.send_all(["PLANT   {slot} 00000009 0300 0900 B", "STORE   00000001 0500 1200 A"])
  expect bench.run() == ["STOPPED {slot} FULL  00000000 00000009 0300 0900 B"]

  bench.send_all(["STORE   00000002 0500 1200 A"])
  expect bench.run() == []
  expect bench.send("FIND    00000001") == "PALLET  FORKS  00000001 0500 1200 A"
}

test "the crane stops rather than overload a bay that holds more than is recorded" {
  var bench = Bench(1, ["1500:1000", "2000:1000"], bay_limit: 1_400)
  bench.send_all(["PLANT   L0102R 00000009 0901 0900 B", "STORE   00000001 0500 1200 A"])
  expect bench.run() == ["STOPPED L0102R FULL  00000000 00000009 0901 0900 B"]
}

test "an overload is blamed on a pallet that was swapped for a heavier one" {
  var bench = Bench(1, ["1500:1000", "2000:1000"], bay_limit: 1_400)
  bench.send_all(["STORE   00000001 0500 2000 A", "STORE   00000002 0500 2000 A"])
  expect bench.run() == ["STORED  0000000001 00000001 L0102R", "STORED  0000000002 00000002 R0102R"]

  label = each("00000001", "00000009")
  bench.send_all(["STEAL   L0102R", "PLANT   L0102R {label} 0501 2000 A"])
  bench.send_all(["STORE   00000003 0900 1200 A"])
  expect bench.run() == ["STOPPED L0102R WRONG 00000001 {label} 0501 2000 A"]
}

test "an overload isn't blamed on a slot that's lighter than recorded, or just as heavy" {
  var bench = Bench(1, ["2000:1000", "1500:1000", "2500:1000"], bay_limit: 1_400)
  bench.send_all(["STORE   00000001 0500 2000 A", "STORE   00000002 0500 2000 A"])
  expect bench.run() == ["STORED  0000000001 00000001 L0101R", "STORED  0000000002 00000002 R0101R"]

  bench.send_all(["STEAL   L0101R"])
  weight: Text? = each(none, "0100", "0500")
  if weight is some(kg) { bench.send_all(["PLANT   L0101R 00000008 {kg} 2000 A"]) }
  bench.send_all(["PLANT   L0103R 00000009 0900 0900 B", "STORE   00000003 0900 1200 A"])
  expect bench.run() == ["STOPPED L0103R FULL  00000000 00000009 0900 0900 B"]
}

// ## Fetching

test "a pallet is fetched once, and only after it has been stored" {
  var bench = stocked(two_lanes(1))
  bench.send_all(["FETCH   00000001", "STORE   00000002 0500 1200 A"])
  expect bench.send("FETCH   00000001") == "REFUSED PENDING"
  expect bench.send("FETCH   00000002") == "REFUSED PENDING"
  expect bench.run() == ["FETCHED 0000000002 00000001 SINGLE", "STORED  0000000003 00000002 L0101R"]
  expect bench.send("FETCH   00000001") == "REFUSED UNKNOWN"
}

test "a blocker is moved to another lane first" {
  var bench = stocked(two_lanes(3))
  bench.send_all(["FETCH   00000001"])
  expect bench.run() == ["MOVED   00000003 R0101F", "FETCHED 0000000004 00000001 SINGLE"]
}

test "a blocker goes in front of its own lot, though an empty lane is nearer" {
  var bench = Bench(2, ["2000:1000"])
  for n in 1..=3 { bench.send_all(["STORE   0000000{n} 0500 1200 A"]) }
  _ = bench.run()
  bench.send_all(["STORE   00000004 0500 1200 A 00000041 00000001"])
  expect bench.run() == ["STORED  0000000004 00000004 R0101F"]

  bench.send_all(["STORE   00000005 0500 1200 A 00000041 00000001", "FETCH   00000003"])
  expect bench.run() == ["STORED  0000000005 00000005 L0201R", "FETCHED 0000000006 00000003 PAIRED"]
  bench.send_all(["FETCH   00000001", "FETCH   00000002"])
  expect bench.run() == [
    "FETCHED 0000000007 00000001 SINGLE",
    "MOVED   00000004 L0201F",
    "FETCHED 0000000008 00000002 SINGLE",
  ]
}

test "a blocker that's ordered too goes straight out" {
  var bench = stocked(two_lanes(3))
  bench.send_all(["FETCH   00000001", "FETCH   00000003"])
  expect bench.run() == ["FETCHED 0000000005 00000003 SINGLE", "FETCHED 0000000004 00000001 SINGLE"]
}

test "a blocker that's ordered on its way to a slot is set down, and fetched in its turn" {
  var bench = stocked(two_lanes(3))
  bench.send_all(["FETCH   00000001"])
  bench.finish_move()
  bench.send_all(["FETCH   00000003"])
  expect bench.run() == [
    "MOVED   00000003 R0101F",
    "FETCHED 0000000004 00000001 SINGLE",
    "FETCHED 0000000005 00000003 SINGLE",
  ]
}

test "a pallet that's on its way to a slot goes there, even if the one behind it is then ordered" {
  var bench = stocked(two_lanes(2))
  bench.send_all(["STORE   00000003 0500 1200 A"])
  bench.finish_move()
  bench.send_all(["FETCH   00000001"])
  expect bench.run() == [
    "STORED  0000000003 00000003 L0101F",
    "MOVED   00000003 R0101F",
    "FETCHED 0000000004 00000001 PAIRED",
  ]
}

test "in full racks, a blocker waits on the stand, and goes back before any new pallet" {
  var bench = stocked(two_lanes(4))
  bench.send_all(["FETCH   00000001", "STORE   00000005 0500 1200 A"])
  expect bench.run() == [
    "MOVED   00000003 STAND",
    "FETCHED 0000000005 00000001 SINGLE",
    "MOVED   00000003 L0101R",
    "STORED  0000000006 00000005 L0101F",
  ]
}

test "a blocker whose weight a new pallet has used stays on the stand until there's room again" {
  var bench = Bench(1, ["2000:1000", "1000:1000"], bay_limit: 1_100)
  for (label, weight) in [(1, "0100"), (2, "1000"), (3, "1000")] {
    bench.send_all(["STORE   0000000{label} {weight} 2000 A"])
  }

  _ = bench.run()
  bench.send_all(["FETCH   00000001", "STORE   00000004 0900 1000 A"])
  expect bench.run() == [
    "MOVED   00000003 STAND",
    "STORED  0000000005 00000004 L0102R",
    "FETCHED 0000000004 00000001 PAIRED",
  ]

  bench.send_all(["FETCH   00000004"])
  expect bench.run() == ["FETCHED 0000000006 00000004 SINGLE", "MOVED   00000003 L0101R"]
}

test "a pallet can be fetched from the stand" {
  var bench = stocked(two_lanes(4))
  bench.send_all(["FETCH   00000001"])
  for _ in 0..2 { bench.finish_move() }
  expect bench.send("FIND    00000003") == "PALLET  STAND  00000003 0500 1200 A"
  bench.send_all(["FETCH   00000003"])
  expect bench.run()[1..]
    == ["FETCHED 0000000005 00000001 SINGLE", "FETCHED 0000000007 00000003 SINGLE"]
}

test "the crane stops if the pallet is missing, swapped or blocked by one that isn't recorded" {
  var bench = stocked(two_lanes(1))
  (steals, planted_at, question) = each(
    (true, "R0101R", "L0101R EMPTY 00000001 00000000"),
    (true, "L0101R", "L0101R WRONG 00000001 00000009 0300 0900 B"),
    (false, "L0101F", "L0101F FULL  00000000 00000009 0300 0900 B"),
  )
  if steals { bench.send_all(["STEAL   L0101R"]) }
  bench.send_all(["PLANT   {planted_at} 00000009 0300 0900 B", "FETCH   00000001"])
  expect bench.run() == ["STOPPED {question}"]
}

// ## Pairing

test "a store and a fetch share each trip while both are waiting" {
  var bench = Bench(3, ["2000:1000"])
  for label in 1..=3 {
    bench.send_all(["STORE   0000000{label} 0500 1200 {"ABC"[label - 1..label]}"])
  }

  _ = bench.run()

  for label in 4..=5 { bench.send_all(["STORE   0000000{label} 0500 1200 A"]) }
  for label in [3, 1, 2] { bench.send_all(["FETCH   0000000{label}"]) }
  expect bench.run() == [
    "STORED  0000000004 00000004 R0101R",
    "FETCHED 0000000006 00000003 PAIRED",
    "STORED  0000000005 00000005 R0101F",
    "FETCHED 0000000007 00000001 PAIRED",
    "FETCHED 0000000008 00000002 SINGLE",
  ]
}

test "a pallet whose slot is lost on the way goes back, and waits for the fetch that makes room" {
  var bench = stocked(two_lanes(3))
  bench.send_all(["STORE   00000004 0500 1200 A", "FETCH   00000002"])
  expect bench.run() == ["FETCHED 0000000005 00000002 SINGLE", "STORED  0000000004 00000004 R0101R"]
}

test "a pallet isn't turned away if a fetch arrives before it has left" {
  var bench = stocked(two_lanes(4))
  bench.send_all(["STORE   00000005 0500 1200 A", "FETCH   00000003"])
  expect bench.run() == ["FETCHED 0000000006 00000003 SINGLE", "STORED  0000000005 00000005 L0101F"]
}

// ## Passing a pallet that has no slot

fn store_tall(label: Int) -> Text { store_of(label, height: 1900) }

test "a pallet with no slot is passed, and is only turned away after the last fetch" {
  var bench = stocked(full_floor())
  bench.send_all([fetch_of(5), fetch_of(6), store_tall(7), store_of(8)])
  expect bench.run() == [
    "FETCHED 0000000007 00000005 SINGLE",
    "STORED  0000000010 00000008 L0102R",
    "FETCHED 0000000008 00000006 PAIRED",
    "FAILED  0000000009 00000007 FULL",
  ]
}

test "a pallet that's been passed still goes ahead of later ones, once it has a slot" {
  var bench = stocked(full_floor())
  bench.send_all([fetch_of(5), fetch_of(3), store_tall(7), store_of(8), store_of(9)])
  expect bench.run() == [
    "FETCHED 0000000007 00000005 SINGLE",
    "STORED  0000000010 00000008 L0102R",
    "FETCHED 0000000008 00000003 PAIRED",
    "STORED  0000000009 00000007 L0101F",
    "STORED  0000000011 00000009 L0102F",
  ]
}

test "of two pallets that were passed, the older gets the slot that a fetch frees" {
  var bench = stocked(full_floor())
  bench.send_all([fetch_of(5), fetch_of(3), store_tall(7), store_tall(8), store_of(9)])
  expect bench.run() == [
    "FETCHED 0000000007 00000005 SINGLE",
    "STORED  0000000011 00000009 L0102R",
    "FETCHED 0000000008 00000003 PAIRED",
    "STORED  0000000009 00000007 L0101F",
    "FAILED  0000000010 00000008 FULL",
  ]
}

test "with no fetch waiting, a pallet with no slot is turned away before the next is stored" {
  var bench = stocked(full_floor())
  bench.send_all([store_tall(7), store_of(8)])
  expect bench.run() == ["FAILED  0000000007 00000007 FULL", "STORED  0000000008 00000008 L0102F"]
}

test "a pallet that passes may use the weight that the other would have needed" {
  var bench = stocked(full_floor(bay_limit: 1_500))
  bench.send_all([fetch_of(5), fetch_of(3), "STORE   00000007 0900 1000 A", store_of(8)])
  expect bench.run() == [
    "FETCHED 0000000007 00000005 SINGLE",
    "STORED  0000000010 00000008 L0102R",
    "FETCHED 0000000008 00000003 PAIRED",
    "FAILED  0000000009 00000007 FULL",
  ]
}

test "a pallet that was about to be turned away is passed, if a fetch arrives in time" {
  var bench = stocked(full_floor())
  bench.send_all([store_tall(7), store_of(8), fetch_of(3)])
  expect bench.run() == [
    "STORED  0000000008 00000008 L0102F",
    "FETCHED 0000000009 00000003 PAIRED",
    "STORED  0000000007 00000007 L0101F",
  ]
}

test "a pallet is passed if its only slot is in the way of the next fetch" {
  var bench = stocked(full_floor())
  bench.send_all([fetch_of(3), fetch_of(1), store_tall(7), store_of(8)])
  expect bench.run() == [
    "FETCHED 0000000007 00000003 SINGLE",
    "STORED  0000000010 00000008 L0102F",
    "FETCHED 0000000008 00000001 PAIRED",
    "STORED  0000000009 00000007 L0101R",
  ]
}

test "a pallet is passed if its only slot is locked, and an unlock counts at the next choice" {
  var bench = stocked(full_floor())
  bench.send_all([fetch_of(3), "STEAL   L0102R", fetch_of(5)])
  expect bench.run().last() == "STOPPED L0102R EMPTY 00000005 00000000"
  bench.send_all([fetch_of(6), fetch_of(4), store_tall(7), store_of(8), store_of(9)])
  bench.answer("LOCK")

  // Pallet 6 is picked up and delivered, and the crane chooses pallet 8.
  for _ in 0..2 { bench.finish_move() }
  bench.send_all(["UNLOCK  L01"])
  expect bench.run()[3..] == [
    "FETCHED 0000000010 00000006 SINGLE",
    "STORED  0000000013 00000008 R0102R",
    "FETCHED 0000000011 00000004 PAIRED",
    "STORED  0000000012 00000007 L0101F",
    "STORED  0000000014 00000009 L0102F",
  ]
}

test "one tall pallet doesn't close the dock of the standard aisle" {
  set_time_limit(120s)
  levels = layout.standard.levels.map(level => level.text())
  var bench =
    Bench(layout.standard.bays_per_side, levels.map(level => level[..]), layout.standard.bay_limit)
  for label in 1..=80 { bench.send_all([store_tall(label)]) }
  for label in 81..=230 { bench.send_all([store_of(label)]) }
  expect bench.run().count(event => event.starts_with("STORED")) == 230

  for label in 81..=146 { bench.send_all([fetch_of(label)]) }
  bench.send_all([store_tall(231)])
  for label in 232..=264 { bench.send_all([store_of(label)]) }
  events = bench.run()
  last_fetch = events.find_last_where(event => event.starts_with("FETCHED")) else panic("no fetch")
  expect events[..last_fetch].count(event => event.starts_with("STORED")) == 33
  expect events.count(event => event.ends_with("PAIRED")) == 33
  expect events.count(event => event.ends_with("SINGLE")) == 33
  expect events.last() == "FAILED  0000000297 00000231 FULL"
}
