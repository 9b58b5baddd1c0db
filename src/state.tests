// Receipts: a number is used once, and a repeat gets the first reply.
import system { FakeDisk }
import server/saved_state
import ./bench { Bench, new_store }

with Fs, Disk, FileInfo, FileControl = FakeDisk.new(), saved_state.Store = new_store()

test "a refused message stays refused when it's repeated, though it would now be accepted" {
  var bench = Bench(1, ["2000:1000"])
  expect bench.send("FETCH   00000001") == "REFUSED UNKNOWN"
  bench.send_all(["STORE   00000001 0500 1200 A"])
  _ = bench.run()
  expect bench.send_as(1, "FETCH   00000001") == "REFUSED UNKNOWN"
  expect bench.run() == []
}

test "a repeated order doesn't move a pallet that has come back" {
  var bench = Bench(1, ["2000:1000"])
  for body in ["STORE   00000001 0500 1200 A", "FETCH   00000001", "STORE   00000001 0500 1200 A"] {
    bench.send_all([body])
    expect bench.run().size == 1
  }

  expect bench.send_as(2, "FETCH   00000001") == "OK"
  expect bench.run() == []
}

test "a store with other goods, or none, isn't a repeat" {
  var bench = Bench(1, ["2000:1000"])
  order = "STORE   00000001 0500 1200 A"
  bench.send_all(["{order} 00000041 00000001"])
  expect bench.send_as(1, "{order} 00000041 00000001") == "OK"
  expect bench.send_as(1, "{order} {each("", "00000041 00000002")}") == "REFUSED REUSED"
}

// A rule that allowed too much would be proved too.
test "the store refuses a change that edits or removes a receipt" {
  var before = State {}
  expect before.handle(1, :fetch(7)) == :refused(:unknown)

  var after = copy before, tx = saved_state.fake_tx("", Moment.epoch())
  number = each(1, 2)
  if each(true, false) {
    after.receipts.put(number, Receipt(:fetch(7), :ok))
  } else {
    after.receipts.remove(number)
  }

  saved_state.run_rules(before, after, edit tx)
  expect (tx.broken_rule is not none) == (number == 1)
}
