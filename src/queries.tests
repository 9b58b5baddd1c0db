import ./bench { Bench }

test "the record knows of an ordered pallet, and not of a planted one" {
  var bench = Bench(1, ["2000:1000"])
  bench.send_all(["STORE   00000001 0500 1200 B", "PLANT   L0101R 00000002 0500 1000 A"])
  expect bench.send("FIND    00000001") == "PALLET  IN     00000001 0500 1200 B"
  expect bench.send("FIND    00000002") == "REFUSED UNKNOWN"
  expect bench.send("SLOT    L0101R") == "REFUSED EMPTY"
  expect bench.send("SLOT    L0201R") == "REFUSED NOWHERE"
}
