import ./bench { Bench }

test "a pallet goes from the station, by the forks, to a rear slot" {
  var bench = Bench(3, ["2000:1000"])
  bench.send_all(["STORE   00000007 0500 1200 C"])
  expect bench.state.aisle.move_time() == 5s
  bench.state.finish_move()
  expect bench.send("FIND    00000007") == "PALLET  FORKS  00000007 0500 1200 C"
  expect bench.state.aisle.move_time() == 2s + 1_400ms + 8s
  expect bench.run() == ["STORED  0000000001 00000007 L0301R"]
  expect bench.send("SLOT    L0301R") == "PALLET  L0301R 00000007 0500 1200 C"
}

test "pallets are stored in the order that they came, and one with no slot is turned away" {
  var bench = Bench(1, ["2000:1000"], bay_limit: 1_500)
  for (label, weight) in [(5, "1000"), (4, "1000"), (3, "0501"), (2, "0500")] {
    bench.send_all(["STORE   0000000{label} {weight} 1200 A"])
  }

  expect bench.run() == [
    "STORED  0000000001 00000005 L0101R",
    "STORED  0000000002 00000004 R0101R",
    "FAILED  0000000003 00000003 FULL",
    "STORED  0000000004 00000002 L0101F",
  ]
  expect bench.send("FIND    00000003") == "REFUSED UNKNOWN"
}

test "the crane stops at a slot that's unexpectedly full, or at the front of it" {
  var bench = Bench(1, ["2000:1000"])
  slot = each("L0101R", "L0101F")
  bench.send_all(["PLANT   {slot} 00000009 0300 0900 B", "STORE   00000001 0500 1200 A"])
  expect bench.run() == ["STOPPED {slot} FULL  00000000 00000009 0300 0900 B"]

  bench.send_all(["STORE   00000002 0500 1200 A"])
  expect bench.run() == []
  expect bench.send("FIND    00000001") == "PALLET  FORKS  00000001 0500 1200 A"
}

test "the crane stops rather than overload a bay that holds more than is recorded" {
  var bench = Bench(1, ["1500:1000", "2000:1000"], bay_limit: 1_400)
  bench.send_all(["PLANT   L0102R 00000009 0901 0900 B", "STORE   00000001 0500 1200 A"])
  expect bench.run() == ["STOPPED L0102R FULL  00000000 00000009 0901 0900 B"]
}
