import system { FakeDisk }
import server/saved_state
import ./bench { Bench, new_store }

with Fs, Disk, FileInfo, FileControl = FakeDisk.new(), saved_state.Store = new_store()

test "the record knows of an ordered pallet, and not of a planted one" {
  var bench = Bench(1, ["2000:1000"])
  bench.send_all(["STORE   00000001 0500 1200 B", "PLANT   L0101R 00000002 0500 1000 A"])
  expect bench.send("FIND    00000001") == "PALLET  IN     00000001 0500 1200 B"
  expect bench.send("FIND    00000002") == "REFUSED UNKNOWN"
  expect bench.send("SLOT    L0101R") == "REFUSED EMPTY"
  expect bench.send("SLOT    L0201R") == "REFUSED NOWHERE"
}

test "the status has the crane's mode, its load, its question and the orders that wait" {
  var bench = Bench(1, ["2000:1000"])
  expect bench.send("STATUS") == "STATUS  IDLE    00000000 0000000000 0000000000 00000 00000"
  bench.send_all(["STORE   00000001 0500 1200 B", "STORE   00000002 0500 1200 B"])
  expect bench.send("STATUS") == "STATUS  MOVING  00000000 0000000000 0000000000 00002 00000"
  bench.send_all(["PLANT   R0101R 00000009 0500 1000 A"])
  _ = bench.run()
  expect bench.send("STATUS") == "STATUS  STOPPED 00000002 0000000002 0000000002 00001 00000"
}

test "FIND and SLOT end with any goods, until the label leaves the record" {
  var bench = Bench(1, ["2000:1000"])
  bench.send_all(["STORE   00000001 0500 1200 B 00000041 00000000"])
  expect bench.send("FIND    00000001") == "PALLET  IN     00000001 0500 1200 B 00000041 00000000"
  _ = bench.run()
  expect bench.send("SLOT    L0101R") == "PALLET  L0101R 00000001 0500 1200 B 00000041 00000000"

  bench.send_all(["FETCH   00000001"])
  _ = bench.run()
  bench.send_all(["STORE   00000001 0500 1200 B"])
  expect bench.send("FIND    00000001") == "PALLET  IN     00000001 0500 1200 B"
}

test "STOCK counts each pallet of an article once, wherever it is" {
  var bench = Bench(1, ["2000:1000"])
  for n in 1..=4 {
    bench.send_all(["STORE   0000000{n} 0500 1200 A 00000041 0000000{n}"])
  }

  bench.finish_move()
  expect bench.send("STOCK   00000041") == "STOCK   00000041 00000 00000 00000 00004"
  expect bench.send("STOCK   00000042") == "STOCK   00000042 00000 00000 00000 00000"
  _ = bench.run()

  // Pallet 3 is in the way, and is free on the forks and then on the stand.
  bench.send_all(["FETCH   00000001", "STEAL   L0101R"])
  for place in ["FORKS", "STAND"] {
    bench.finish_move()
    expect bench.send("FIND    00000003").contains(place)
    expect bench.send("STOCK   00000041") == "STOCK   00000041 00003 00001 00000 00000"
  }

  expect bench.run().last() == "STOPPED L0101R EMPTY 00000001 00000000"
  bench.answer("LOCK")
  expect bench.send("STOCK   00000041") == "STOCK   00000041 00003 00000 00001 00000"
  bench.send_all(["UNLOCK  L01"])
  expect bench.send("STOCK   00000041") == "STOCK   00000041 00004 00000 00000 00000"
}
