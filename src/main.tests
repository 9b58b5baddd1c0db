// Scenes of starting and stopping the server.
import server/scenarios { checkpoint, run_command, send_sigterm }
import ./scene { send, with_server }

with scenarios

// Runs a scene on a server that was started with these options. scene.tests has the other helpers.
pub fn with_flags(flags: Str, scenario: fn()) {
  scenarios.run(main, settings: "--listen 127.0.0.1:8090 {flags}".words().list(), scenario)
}

test "the options set the bays, the levels and the bay limit" {
  with_flags("--bays 2 --level 1000:900 --level 1500:400 --bay-limit 700", () => {
    for i, (body, reply) in [
      ("PLANT   L0301R 00000001 0100 0100 A", "REFUSED NOWHERE"),
      ("PLANT   L0201R 00000001 0100 1001 A", "REFUSED MISFIT"),
      ("PLANT   L0202R 00000001 0401 1500 A", "REFUSED MISFIT"),
      ("PLANT   L0202R 00000001 0400 1500 A", "OK"),
      ("PLANT   L0201R 00000002 0301 1000 A", "REFUSED MISFIT"),
      ("PLANT   L0201R 00000002 0300 1000 A", "OK"),
    ] {
      number = (i + 1).zero_pad(10)
      expect send("caller", "{number} {body}") == "{number} {reply}"
    }
  })
}

test "a layout that's out of range is a bad option" {
  scenarios.run(main, autostart: false, () => {
    flags: Text = each("--bays 0", "--bays 100", "--level 1800", " --level 9:9".repeat(31).trim())
    expect run_command("--listen 127.0.0.1:8090 {flags}").exit_code == 2
  })
}

test "an aisle that has had commands keeps its layout" {
  with_server(() => {
    expect send("caller", "0000000001 STORE   00000007 0500 1200 A") == "0000000001 OK"
    send_sigterm()
    result = run_command("--listen 127.0.0.1:8090 --bays 3")
    expect result.exit_code == 2
    expect result.stderr.contains("--bays 20 --level 2000:1500 --level 1800:1200")
  })
}

test "a shutdown doesn't wait for an idle caller" {
  with_server(() => {
    expect send("caller", "0000000001 STORE   00000007 0500 1200 A") == "0000000001 OK"
    since = checkpoint()
    send_sigterm()
    expect since.exit_codes() == [0]
    expect checkpoint().at - since.at < 1000
  })
}
