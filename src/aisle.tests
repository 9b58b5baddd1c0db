import ./bench { Bench }

test "a pallet is refused unless some level could hold it" {
  var bench = Bench(1, ["2000:0500", "1000:1500"], bay_limit: 1_400)
  expect bench.send("STORE   00000001 0500 2001 A") == "REFUSED MISFIT"
  expect bench.send("STORE   00000001 0501 1001 A") == "REFUSED MISFIT"
  expect bench.send("STORE   00000001 1401 1000 A") == "REFUSED MISFIT"
  bench.send_all(["STORE   00000001 0500 2000 A", "STORE   00000002 1400 1000 A"])
}

test "two pallets never share a label" {
  var bench = Bench(1, ["2000:1000"])
  bench.send_all(["PLANT   L0101R 00000001 0500 1000 A", "STORE   00000002 0500 1000 A"])
  label = each("00000001", "00000002")
  expect bench.send("STORE   {label} 0100 1000 B") == "REFUSED DUPLICATE"
  expect bench.send("PLANT   R0101R {label} 0100 1000 B") == "REFUSED DUPLICATE"
}

test "a person is bound by the racks' limits too" {
  var bench = Bench(2, ["2000:1000"], bay_limit: 1_500)
  bench.send_all(["PLANT   L0101F 00000001 1000 1000 A"])
  expect bench.send("PLANT   L0101F 00000002 0100 1000 A") == "REFUSED OCCUPIED"
  expect bench.send("PLANT   L0101R 00000002 0501 1000 A") == "REFUSED MISFIT"
  expect bench.send("PLANT   L0301R 00000002 0100 1000 A") == "REFUSED NOWHERE"
  expect bench.send("STEAL   L0102R") == "REFUSED NOWHERE"
  expect bench.send("STEAL   L0101R") == "REFUSED EMPTY"
  bench.send_all(["STEAL   L0101F", "PLANT   L0101R 00000001 1000 1000 A"])
}
