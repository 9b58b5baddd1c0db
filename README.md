# Deep Rack Stacker Crane

A simulated warehouse crane for racks two pallets deep. Inventory software sends it fixed-length
messages over TCP. It chooses slots, moves blockers aside, pairs inbound with outbound trips, and
stops to ask when a slot isn't as recorded. All of it is saved, and goes on after a crash.

    stet build
    tmp/main --listen 127.0.0.1:7000 --speed 100

| Option | Default | |
|-|-|-|
| `--listen HOST:PORT` | | There's no sign-in, so anyone who can connect can give orders |
| `--data DIR` | `data` | Where the aisle is saved |
| `--speed N` | 1 | How many times faster than a real crane to run |
| `--bays N` | 20 | Bays on each side, up to 99 |
| `--level MM:KG` | 2000:1500, 1800:1200, twice 1500:1000, twice 1200:750 | The height and weight that a pallet may have. Give it once for each level, from the floor up, to at most 30 |
| `--bay-limit KG` | 9000 | What all the pallets in a bay may weigh together |

Once an aisle has had a command, it only starts with the same layout.

## Try it
In bash, with a new data folder. This stores a pallet, removes it in secret, and then asks for it.

    exec 3<>/dev/tcp/127.0.0.1/7000
    cat <&3 &
    send() { printf '%-79s\n' "$1" >&3; sleep 1; }
    send '0000000001 WATCH   0000000000'
    send '0000000002 STORE   00000007 0800 1900 A'
    send '0000000003 STEAL   L0101R'
    send '0000000004 FETCH   00000007'
    send '0000000005 ANSWER  0000000002 BOOK'
    kill $!

It prints:

    0000000001 OK
    0000000002 OK
    0000000001 STORED  0000000002 00000007 L0101R
    0000000003 OK
    0000000004 OK
    0000000002 STOPPED L0101R EMPTY 00000007 00000000
    0000000005 OK
    0000000003 LOST    00000007 L0101R
    0000000004 FAILED  0000000004 00000007 LOST
    0000000005 RESUMED 0000000002

## Messages
Every message, in either direction, is 80 ASCII bytes: a number of 10 digits, a space, a type padded
to 7 characters, a space, the fields with one space between them, spaces to fill, and a line feed.

| Field | Form |
|-|-|
| label | 8 digits. All zeros means none |
| pallet | A label, kilograms (4 digits), millimeters of height (4 digits), and demand: `A` (most), `B` or `C` |
| bay | Side and number, as in `L03` or `R12` |
| slot | A bay, a level and `F` (front) or `R` (rear), as in `L0302R` |
| place | A slot, or `IN` (the inbound conveyor), `FORKS` or `STAND`, padded to 6 |
| order, event | A message's or an event's number, of 10 digits |

### Commands
Give each a new number, from 1 up, in any order. The reply has the same number, and is `OK`,
`REFUSED reason` or `RETRY`. **After `RETRY` or no reply, send the same message again.** A repeat
gets the first `OK` or `REFUSED`, and does nothing else.

| Command | Meaning | Refused as |
|-|-|-|
| `STORE pallet` | The pallet is on the inbound conveyor, so store it | `DUPLICATE` label, `MISFIT` for every level, `BUSY` |
| `FETCH label` | Bring the pallet out | `UNKNOWN`, `PENDING` if it has an open order, `LOCKED`, `BUSY` |
| `ANSWER event choice` | Answers a `STOPPED` event, as below | `STALE` question, `CHANGED` slot |
| `UNLOCK bay` | Use the bay again | `NOWHERE` |
| `PLANT slot pallet` | For testing: someone puts a pallet there, and tells nobody | `NOWHERE`, `DUPLICATE`, `OCCUPIED`, `MISFIT` |
| `STEAL slot` | For testing: someone takes the pallet, and tells nobody | `NOWHERE`, `EMPTY` |

`BUSY` means that 10,000 orders of that kind are waiting. Any command is refused as `REUSED` if its
number was used for another, and any message as `SYNTAX` if its type or a field is wrong. Bytes that
aren't a frame get `0000000000 REFUSED FRAME`, and the connection is closed.

### Queries
These don't use up their numbers.

| Query | Reply |
|-|-|
| `FIND label`, `SLOT slot` | `PALLET place pallet`, by the record. Or `REFUSED` as `UNKNOWN`, `EMPTY` or `NOWHERE` |
| `STATUS` | `STATUS`, then `IDLE`, `MOVING` or `STOPPED` (padded to 7), the label on the forks, the open question's event, the last event, and the waiting stores and fetches (5 digits each) |
| `WATCH event` | `OK`, and then this connection gets every event after that one, old and new. `REFUSED UNKNOWN` if it hasn't happened |

### Events
Events have their own numbers, from 1 with no gaps. After reconnecting, `WATCH` the last that you saw.

| Event | Meaning |
|-|-|
| `STORED order label slot` | A store is done |
| `FETCHED order label trip` | A fetch is done. The trip was `PAIRED` with a store, or `SINGLE` |
| `FAILED order label reason` | The racks were `FULL` and the pallet was sent out, or it was `LOST`, or its bay was `LOCKED` |
| `MOVED label place` | A blocker has a new place |
| `STOPPED slot kind label pallet` | The slot is unexpectedly `FULL`, `EMPTY` or has the `WRONG` pallet (padded to 5). The label is what was expected, and the pallet is what was found, or `00000000` |
| `LOST label slot`, `BOOKED slot pallet`, `LOCKED bay` | What an answer did to the record |
| `RESUMED event` | That question is settled |

A stopped crane still accepts orders, and waits for one of these answers:
- `LOOK`: The record is right, so look again. If the slot still differs, that's a new question.
- `BOOK`: The slot is right. What's missing is written off, and what was found becomes stock.
- `LOCK`: Leave the record alone, and keep out of the bay until it's unlocked.

## What's proved, and what's tested
Proved, taking the store library's word for what its tables do:
- No move of the crane changes a rear slot while the front one is occupied, whatever the record says.
- No bay ever holds a pallet that's too tall or too heavy for its level, or more than its own limit.
  A new bay has the layout's limits. That they're the ones given in the options is only tested.
- A command whose number has a receipt changes nothing, and a true repeat gets the first reply. Each
  command that's run gets a receipt, and no receipt is changed or removed. A refused command leaves
  the aisle as it was.
- The crane stops, with the racks and the record untouched, if a slot that it came to empty isn't
  as recorded, or one that it came to fill is full. It then does nothing until an answer names its
  question. Looking a slot up in the racks and in the record is only tested.
- Among the open slots that were found, a pallet is given one exactly when one has room for it.
  Finding them and ranking them are only tested.

Checked on every change: the record never has two pallets in one slot or on the forks, and the racks
never have two with one label.

Only tested:
- That no pallet is lost or doubled, that the record follows the events, and that each order ends
  once. Random shifts check these after every step, with pallets planted and stolen.
- That receipts, orders and questions survive crashes, power failures, a bad disk and racing callers.
- Relocation, pairing, what each answer does, travel times and the spelling of messages.

slow/largest.sh fills and empties the largest aisle, of 11,880 slots, at about 3 ms a move.
