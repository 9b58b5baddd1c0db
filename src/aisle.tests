import system { FakeDisk }
import server/saved_state
import ./bench { Bench, new_store }

with Fs, Disk, FileInfo, FileControl = FakeDisk.new(), saved_state.Store = new_store()

test "a pallet is refused unless some level could hold it" {
  var bench = Bench(1, ["2000:0500", "1000:1500"], bay_limit: 1_400)
  expect bench.send("STORE   00000001 0500 2001 A") == "REFUSED MISFIT"
  expect bench.send("STORE   00000001 0501 1001 A") == "REFUSED MISFIT"
  expect bench.send("STORE   00000001 1401 1000 A") == "REFUSED MISFIT"
  bench.send_all(["STORE   00000001 0500 2000 A", "STORE   00000002 1400 1000 A"])
}

test "two pallets never share a label" {
  var bench = Bench(1, ["2000:1000"])
  bench.send_all(["PLANT   L0101R 00000001 0500 1000 A", "STORE   00000002 0500 1000 A"])
  label = each("00000001", "00000002")
  expect bench.send("STORE   {label} 0100 1000 B") == "REFUSED DUPLICATE"
  expect bench.send("PLANT   R0101R {label} 0100 1000 B") == "REFUSED DUPLICATE"
}

test "a person is bound by the racks' limits too" {
  var bench = Bench(2, ["2000:1000"], bay_limit: 1_500)
  bench.send_all(["PLANT   L0101F 00000001 1000 1000 A"])
  expect bench.send("PLANT   L0101F 00000002 0100 1000 A") == "REFUSED OCCUPIED"
  expect bench.send("PLANT   L0101R 00000002 0501 1000 A") == "REFUSED MISFIT"
  expect bench.send("PLANT   L0301R 00000002 0100 1000 A") == "REFUSED NOWHERE"
  expect bench.send("STEAL   L0102R") == "REFUSED NOWHERE"
  expect bench.send("STEAL   L0101R") == "REFUSED EMPTY"
  bench.send_all(["STEAL   L0101F", "PLANT   L0101R 00000001 1000 1000 A"])
}

test "an order is refused as busy once 10,000 of its own kind are waiting" {
  set_time_limit(120s)
  var aisle = Aisle()
  pallet = Pallet { label: 1, weight: 500, height: 1000, demand: :fast }
  for label in 1..=10_001 { aisle.record.add(Pallet { ..pallet, label }, :stand) }
  for label in 1..=10_000 { aisle.run(label, :fetch(label)) }
  expect aisle.run(10_001, :fetch(10_001)) fails :busy

  for label in 20_001..=30_000 { aisle.run(label, :store(Pallet { ..pallet, label }, none)) }
  expect aisle.run(30_001, :store(Pallet { ..pallet, label: 30_001 }, none)) fails :busy

  // The first pallet is collected and delivered, which makes room for one more fetch.
  for _ in 0..2 { aisle.finish_move() }
  aisle.run(10_002, :fetch(10_001))
}

test "a pick is refused whole: as short, or else if it would leave over 10,000 fetches waiting" {
  set_time_limit(120s)
  var aisle = Aisle()
  for label in 1..=10_002 {
    pallet = Pallet { label, weight: 500, height: 1000, demand: :fast }
    aisle.record.add(pallet, :stand, Goods { article: 41, lot: 1 })
  }

  for label in 1..=9_901 { aisle.run(label, :fetch(label)) }
  aisle.run(10_001, :pick(41, 97))
  expect aisle.run(10_002, :pick(41, 5)) fails :short
  expect aisle.run(10_003, :pick(41, 3)) fails :busy
  expect aisle.record.order_count(:fetch) == 9_998
  aisle.run(10_004, :pick(41, 2))
  expect aisle.record.order_count(:fetch) == 10_000
}
