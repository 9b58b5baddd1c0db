// Scenes of frames and connections.
import server/scenarios { checkpoint, send_sigterm, wait, write_bytes, write_bytes_until }
import ./main { with_flags }
import ./scene { framed, receive, send, unframed, with_server, with_stocked }
import ./setups { two_full_lanes }

with scenarios

// ## Frames and their numbers

test "a frame may arrive in pieces, or together with the next" {
  with_server(() => {
    both = framed("0000000001 STORE   00000007 0500 1200 A") + framed("0000000002 DANCE")
    expect write_bytes("caller", both[..30], 1s).bytes() == ""
    expect unframed(write_bytes("caller", both[30..], 1s).bytes())
      == ["0000000001 OK", "0000000002 REFUSED SYNTAX"]
  })
}

test "bytes that aren't a frame close the connection, and what follows them isn't run" {
  with_server(() => {
    order = "0000000001 STORE   00000007 0500 1200 A"
    reply = write_bytes("stranger", "{order}\n{framed(order)}{framed(order)}", 1s)
    expect unframed(reply.bytes()) == ["0000000000 REFUSED FRAME"]
    expect reply.is_closed()
    expect send("caller", "0000000002 STORE   00000007 0500 1200 A") == "0000000002 OK"
  })
}

test "a wrong count, article or lot is refused as SYNTAX, and doesn't use up its number" {
  with_server(() => {
    for body in [
      "PICK    00000041 00",
      "PICK    00000000 01",
      "STOCK   00000000",
      "STORE   00000001 0500 1000 A 00000000 00000001",
      "STORE   00000001 0500 1000 A 00000041",
    ] {
      expect send("caller", "0000000001 {body}") == "0000000001 REFUSED SYNTAX"
    }

    expect send("caller", "0000000001 PICK    00000041 01") == "0000000001 REFUSED SHORT"
  })
}

test "a query may have the number 0, and any other message with it is refused as SYNTAX" {
  with_stocked(two_full_lanes(), speed: 100, () => {
    status = "STATUS  IDLE    00000000 0000000000 0000000004 00000 00000"
    for (body, reply) in [
      ("STATUS", status),
      ("FIND    00000001", "PALLET  L0101R 00000001 0500 1000 A 00000041 00000001"),
      ("FIND    00000009", "REFUSED UNKNOWN"),
      ("FETCH   00000001", "REFUSED SYNTAX"),
      ("HELLO", "REFUSED SYNTAX"),
      ("WATCH   0000000003", "OK\n0000000004 STORED  0000000004 00000004 R0101F"),
      ("STATUS", status),
    ] {
      expect send("caller", "0000000000 {body}") == "0000000000 {reply}"
    }

    last = write_bytes("caller", "x".repeat(80), 1s)
    expect unframed(last.bytes()) == ["0000000000 REFUSED FRAME"]
    expect last.is_closed()
  })
}

test "a frame that reads as HTTP closes the connection, but only if it's the first" {
  with_flags("--bays 3 --level 1200:1000", () => {
    request_line = "0000000001 {"x".repeat(59)} HTTP/1.1"
    first = write_bytes("stranger", framed(request_line), 1s)
    expect first.bytes() == "" and first.is_closed()

    status = "0000000002 STATUS  IDLE    00000000 0000000000 0000000000 00000 00000"
    expect send("caller", "0000000002 STATUS") == status
    expect send("caller", request_line) == "0000000001 REFUSED SYNTAX"
    expect send("caller", "0000000002 STATUS") == status
  })
}

const sample_bodies: List<Text> = [
  "STORE   00000001 0500 1000 A",
  "FETCH   00000001",
  "PICK    00000041 01",
  "GOODS   00000001",
  "ANSWER  0000000000 BOOK",
  "UNLOCK  L01",
  "PLANT   L0101R 00000002 0500 1000 A",
  "STEAL   L0101R",
  "FIND    00000001",
  "SLOT    L9999F",
  "STATUS",
  "STOCK   00000041",
  "WATCH   9999999999",
  "WATCH   0000000000",
]

// These are README.md's ten digits, and not the range of any of the program's types.
type TenDigits = Int where 0 <= it <= 9_999_999_999
type Body = sample(u8) | noise([u8; 68])

fn frame_of(number: TenDigits, body: Body) -> List<u8> {
  match body {
    :sample(i) =>
      framed("{number.zero_pad(10)} {sample_bodies[i % sample_bodies.size]}").into_bytes()
    :noise(bytes) => concat(["{number.zero_pad(10)} ", bytes[..], "\n"])
  }
}

// The numbers of the replies that have fully arrived, leaving out any events between them.
fn reply_numbers(bytes: [u8]) -> List<Text> {
  unframed(bytes[..bytes.size / 80 * 80])
    .filter(
      message => message.words().get(1) is some("OK" | "REFUSED" | "PALLET" | "STATUS" | "STOCK")
    )
    .map(reply => copy reply[..10])
}

test "every whole frame gets a reply with its own number, and the connection stays open" (
  messages: List<(TenDigits, Body)>,
) {
  with_server(() => {
    sent = messages.flat_map(((number, body)) => frame_of(number, body))

    // The server holds its replies back while it works through frames that have already arrived.
    replies = write_bytes_until(
      "caller",
      sent,
      1m,
      so_far => reply_numbers(so_far.bytes()).size >= messages.size,
    )
    expect reply_numbers(replies.bytes()) == messages.map(((number, _)) => number.zero_pad(10))
    expect not replies.is_closed()
  })
}

// ## Slow and silent callers

// Opens the connection "caller", on which the crane's events may be pushed too.
fn connect(is_watcher: Bool) {
  expect send("caller", "0000000001 STORE   00000007 0500 2000 A") == "0000000001 OK"
  if is_watcher {
    expect send("caller", "0000000002 WATCH   0000000000") == "0000000002 OK"
  }
}

test "a frame that has begun has 30 s to arrive, even if bytes or events keep passing" {
  with_server(() => {
    connect(is_watcher: each(false, true))
    order = framed("0000000003 STORE   00000008 0500 1200 A")
    keeps_sending = each(false, true)
    began = checkpoint().at
    expect not write_bytes("caller", order[..1], 100ms).is_closed()
    for i in 1..=4 {
      wait(7s)
      expect not write_bytes("caller", if keeps_sending { order[i..i + 1] } else { "" }, 100ms)
        .is_closed()
    }

    wait(Duration.from_ms(began + 29_500 - checkpoint().at))
    expect not write_bytes("caller", "", 100ms).is_closed()
    expect write_bytes("caller", "", 1s).is_closed()
    expect send("other", "0000000004 FIND    00000008") == "0000000004 REFUSED UNKNOWN"
  })
}

test "a connection may be silent between frames for any time" {
  with_server(() => {
    connect(is_watcher: each(false, true))
    wait(48h, jumps: 10)
    expect not write_bytes("caller", "", 100ms).is_closed()
    expect send("caller", "0000000003 FIND    00000008") == "0000000003 REFUSED UNKNOWN"
  })
}

test "half a frame doesn't hold up a watcher's events, and a watcher doesn't hold up a shutdown" {
  with_server(() => {
    expect send("caller", "0000000001 WATCH   0000000000") == "0000000001 OK"
    expect send("caller", "0000000002 STORE   00000007 0500 2000 A") == "0000000002 OK"
    query = framed("0000000003 FIND    00000008")
    expect write_bytes("caller", query[..30], 1s).bytes() == ""
    expect receive("caller", 20s).size == 1
    expect unframed(write_bytes("caller", query[30..], 1s).bytes())
      == ["0000000003 REFUSED UNKNOWN"]

    since = checkpoint()
    send_sigterm()
    expect since.exit_codes() == [0]
    expect checkpoint().at - since.at < 1000
  })
}
