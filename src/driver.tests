// Scenes in which time passes for the crane.
import server/scenarios { power_loss, set_disk_fault, start, wait }
import ./main { with_flags }
import ./scene { receive, send, with_server }

with scenarios

test "a watcher is told when the crane has had the time to store a pallet" {
  with_server(() => {
    expect send("watcher", "0000000001 WATCH   0000000000") == "0000000001 OK"
    expect send("caller", "0000000002 STORE   00000007 0500 2000 A") == "0000000002 OK"

    // It takes 5 s to pick the pallet up, 2.5 s to reach the first bay, and 8 s to set it down.
    expect receive("watcher", 15s) == []
    expect receive("watcher", 1s) == ["0000000001 STORED  0000000002 00000007 L0101R"]
    expect receive("caller", 1s) == []
  })
}

test "--speed shortens the moves" {
  with_flags("--speed 10", () => {
    expect send("caller", "0000000001 WATCH   0000000000") == "0000000001 OK"
    expect send("caller", "0000000002 STORE   00000007 0500 2000 A") == "0000000002 OK"
    expect receive("caller", 1s) == []
    expect receive("caller", 1s).size == 1
  })
}

test "a move goes on after a power failure, and a caller can ask for the events that it missed" {
  with_server(() => {
    expect send("before", "0000000001 STORE   00000007 0500 2000 A") == "0000000001 OK"
    expect send("before", "0000000002 STORE   00000008 0500 2000 A") == "0000000002 OK"
    wait(25s)
    power_loss()
    start([])
    wait(30s)
    expect send("after", "0000000003 WATCH   0000000003") == "0000000003 REFUSED UNKNOWN"
    expect send("after", "0000000003 WATCH   0000000001")
      == "0000000003 OK\n0000000002 STORED  0000000002 00000008 R0101R"
  })
}

test "a full disk holds the crane up only while it lasts" {
  with_server(() => {
    expect send("caller", "0000000001 WATCH   0000000000") == "0000000001 OK"
    expect send("caller", "0000000002 STORE   00000007 0500 2000 A") == "0000000002 OK"
    set_disk_fault(:full)
    expect receive("caller", 30s) == []
    set_disk_fault(:ok)
    expect receive("caller", 30s) == ["0000000001 STORED  0000000002 00000007 L0101R"]
  })
}
