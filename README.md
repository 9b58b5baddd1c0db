# Deep Rack Stacker Crane

This server simulates a warehouse crane for racks two pallets deep, so that inventory software can be
tried against an aisle that hasn't been built yet. The software sends it fixed-length messages over
TCP. The crane chooses slots, moves blockers aside, pairs inbound with outbound trips, picks goods by
article with the oldest lot first, and stops to ask when a slot isn't as recorded. All of that is
saved, and goes on after a crash.

## Try it
Build the server, and start it on a new data folder.

    stet build
    tmp/main --listen 127.0.0.1:7000 --data "$(mktemp -d)" --speed 100

Then run this in bash, in another terminal. It asks to be told of events, stores two pallets of article
41, and picks one. The crane delivers pallet 8, because its lot is the older.

    exec 3<>/dev/tcp/127.0.0.1/7000
    cat <&3 &
    send() { printf '%-79s\n' "$1" >&3; sleep 1; }
    send '0000000001 WATCH   0000000000'
    send '0000000002 STORE   00000007 0800 1900 A 00000041 00000002'
    send '0000000003 STORE   00000008 0800 1900 A 00000041 00000001'
    send '0000000004 PICK    00000041 01'

It prints the replies, which have their messages' numbers, and the events, which have their own:

    0000000001 OK
    0000000002 OK
    0000000001 STORED  0000000002 00000007 L0101R
    0000000003 OK
    0000000002 STORED  0000000003 00000008 R0101R
    0000000004 OK
    0000000003 FETCHED 0000000004 00000008 SINGLE
    0000000004 PICKED  0000000004 00000041 01 01

To see the crane ask a question, go on by removing pallet 7 in secret and then asking for it.

    send '0000000005 STEAL   L0101R'
    send '0000000006 FETCH   00000007'
    send '0000000007 ANSWER  0000000005 BOOK'
    kill $!

The crane stops at the empty slot, and the answer has it write the pallet off:

    0000000005 OK
    0000000006 OK
    0000000005 STOPPED L0101R EMPTY 00000007 00000000
    0000000007 OK
    0000000006 LOST    00000007 L0101R
    0000000007 FAILED  0000000006 00000007 LOST
    0000000008 RESUMED 0000000005

## Running it
| Option | Default | |
|-|-|-|
| `--listen HOST:PORT` | | There's no sign-in, so anyone who can connect can give orders |
| `--data DIR` | `data` | Where the aisle is saved. The default is relative to where the server is started |
| `--speed N` | 1 | How many times faster than a real crane to run |
| `--bays N` | 20 | Bays on each side, up to 99 |
| `--level MM:KG` | 2000:1500, 1800:1200, twice 1500:1000, twice 1200:750 | The height and weight that a pallet may have. Give it once for each level, from the floor up, to at most 30 |
| `--bay-limit KG` | 9000 | What all the pallets in a bay may weigh together |

**After the first start, set `DATA_THERE=1` in the environment.** If the data folder has no saved
aisle, the server then exits with code 2, and creates nothing. Without it, a mistyped `--data`, or a
start from another directory, begins an empty aisle with only a warning in the log. That aisle knows
no pallets and no message numbers, so it would carry out a resent `STORE` again. Remove a folder that
was made by such a mistake, since `DATA_THERE=1` would accept it too.

Once an aisle has had a command, even a refused one, it only starts with the same layout.

A journal that was cut short can't be told from a crash, and is only logged. So a data folder that's
been copied in part or cut short forgets the later commands, and they would run again if resent.

| Exit code | Meaning |
|-|-|
| 0 | The server was shut down by SIGTERM |
| 2 | An option is bad, the saved aisle has another layout, or `DATA_THERE=1` found no saved aisle |
| 3 | Another server is using the data folder |
| 4 | The saved data is damaged |
| 1 | Anything else failed, such as listening on the port |

## Messages
Every message, in either direction, is 80 ASCII bytes: a number of 10 digits, a space, a type padded
to 7 characters, a space, the fields with one space between them, spaces to fill, and a line feed.

| Field | Form |
|-|-|
| label | 8 digits. All zeros means none |
| pallet | A label, kilograms (4 digits), millimeters of height (4 digits), and demand: `A` (most), `B` or `C` |
| goods | An article (8 digits, not all zeros) and a lot (8 digits). A lower lot is older |
| count | 2 digits |
| bay | Side and number, as in `L03` or `R12` |
| slot | A bay, a level and `F` (front) or `R` (rear), as in `L0302R` |
| place | A slot, or `IN` (the inbound conveyor), `FORKS` or `STAND`, padded to 6 |
| order, event | A message's or an event's number, of 10 digits |

### Commands
Give each a new number, from 1 up, in any order. The reply has the same number, and is `OK`,
`REFUSED reason` or `RETRY`. **After `RETRY` or no reply, send the same message again.** A repeat
gets the first `OK` or `REFUSED`, and does nothing else.

| Command | Meaning | Refused as |
|-|-|-|
| `STORE pallet`, `STORE pallet goods` | The pallet is on the inbound conveyor, so store it | `DUPLICATE` label, `MISFIT` for every level, `BUSY` |
| `FETCH label` | Bring the pallet out | `UNKNOWN`, `PENDING` if it has an open order, `LOCKED`, `BUSY` |
| `PICK article count` | Bring out that many pallets of the article, from `01` to `99` | `SHORT` if too few are free, or else `BUSY` |
| `GOODS label goods`, `GOODS label` | The pallet has those goods from now on, or none | `UNKNOWN`, `PENDING` as below |
| `ANSWER event choice` | Answers a `STOPPED` event, as below | `STALE` question, `CHANGED` slot |
| `UNLOCK bay` | Use the bay again | `NOWHERE` |
| `PLANT slot pallet` | For testing: someone puts a pallet there, and tells nobody | `NOWHERE`, `DUPLICATE`, `OCCUPIED`, `MISFIT` |
| `STEAL slot` | For testing: someone takes the pallet, and tells nobody | `NOWHERE`, `EMPTY` |

`BUSY` means that more than 10,000 stores, or fetches, would be waiting. Any command is refused as
`REUSED` if its number was used for another, or as `SYNTAX` if its number is 0. Any message is
refused as `SYNTAX` if its type or a field is wrong, and the connection stays open. Bytes that aren't
a frame get `0000000000 REFUSED FRAME`, and the connection is closed.

Stores are done in the order that they came. But while any fetch is waiting, a pallet with no slot
is passed by later ones that have one. It keeps its turn, and is only turned away as `FULL` once no
fetch is waiting.

A pallet is *free* if it has no open order and isn't in a locked bay. A pick reserves free pallets at
once, oldest lot first, and NOTES.md says how ties are broken. Each becomes a fetch with the pick's
number, and gets its own `FETCHED` or `FAILED`. One that fails is replaced, if another is free.
A plain `FETCH` is never replaced.

`GOODS` is for any pallet in the record, at any time, and a `STORE` or `FETCH` of it keeps its turn.
If a pick has reserved the pallet and the new goods aren't of its article, the pick lets it go with no
`FAILED`, and takes another if one is free. But once the crane is carrying it out for the pick, such
a `GOODS` is refused as `PENDING`.

### Queries
These don't use up their numbers, and may have the number 0.

| Query | Reply |
|-|-|
| `FIND label`, `SLOT slot` | `PALLET place pallet` and any goods, by the record. Or `REFUSED` as `UNKNOWN`, `EMPTY` or `NOWHERE` |
| `STATUS` | `STATUS`, then `IDLE`, `MOVING` or `STOPPED` (padded to 7), the label on the forks, the open question's event, the last event, and the waiting stores and fetches (5 digits each) |
| `STOCK article` | `STOCK article free ordered locked incoming`, with counts of 5 digits. Ordered pallets have an open fetch, and incoming ones an open store. Each pallet counts once |
| `WATCH event` | `OK`, and then this connection gets every event after that one, old and new. `REFUSED UNKNOWN` if it hasn't happened |

### Events
Events have their own numbers, from 1 with no gaps. After reconnecting, `WATCH` the last that you saw.
A watcher that closes its sending side gets the events so far, and then the connection is closed.

| Event | Meaning |
|-|-|
| `STORED order label slot` | A store is done |
| `FETCHED order label trip` | A fetch is done. The trip was `PAIRED` with a store, or `SINGLE` |
| `FAILED order label reason` | The racks were `FULL` and the pallet was sent out, or it was `LOST`, or its bay was `LOCKED` |
| `PICKED order article asked delivered` | A pick has no pallet left waiting. The last two fields are counts |
| `MOVED label place` | A blocker has a new place |
| `STOPPED slot kind label pallet` | The slot is unexpectedly `FULL`, `EMPTY` or has the `WRONG` pallet (padded to 5). The label is what was expected, and the pallet is what was found, or `00000000` |
| `LOST label slot`, `BOOKED slot pallet`, `LOCKED bay` | What an answer did to the record |
| `RESUMED event` | That question is settled |

A stopped crane still accepts orders, and waits for one of these answers:
- `LOOK`: The record is right, so look again. If the slot still differs, that's a new question.
- `BOOK`: The slot is right. What's missing is written off, and what was found is recorded.
  This is refused as `CHANGED` if the slot has changed since the question, and `LOOK` gets a new one.
- `LOCK`: Leave the record alone, and keep out of the bay until it's unlocked.

If `BOOK` answers `WRONG`, and the record has the pallet that was found in the other slot of the same
lane, the two change places in the record. The events are `BOOKED` for the slot that was asked about,
with the pallet as found, `BOOKED` for the other slot, with the expected pallet as recorded, and
`RESUMED`. Both keep their goods, orders and turns, and no pick chooses again. If the other slot isn't
so, the crane asks when it next notices. That's only within a lane: **of two pallets that changed
lanes, one is still written off.**

## What's proved, and what's tested
The *racks* are what really stands in the slots, and the *record* is what the crane believes. A
*receipt* is the saved copy of a command and its reply. The proofs are about what one command or move
does to these. Most assume a valid aisle, which is proved of a new one and of every change, but isn't
checked of the data that's read at startup.

The numbers are those of the rules in NOTES.md, and a search of src/ for `Rule 5` finds that rule's
claims. Each statement is proved unless it says otherwise. Random runs also test rules 1 to 15, with
pallets planted, stolen and exchanged, and compare picks, `STOCK` and `BOOK` with slow models.

1. No move changes a rear slot while the front one is occupied, whatever the record says.
2. No pallet in the racks is too tall or too heavy for its level, no bay carries more than the limit,
   and the layout doesn't change after the first command. The crane only goes for a slot that, by the
   record, is empty, reachable and has room. *Only tested:* the layout is the one in the options, and
   the best such slot is chosen.
3. Each command with a new number gets a receipt, which is never changed or removed. A used number
   changes nothing, and an exact repeat gets the first reply. `REFUSED` means that the aisle is
   unchanged, and `OK` that a `STORE`, `FETCH` or `PICK` opened an order. *Only tested:* which commands
   are accepted, the reasons for refusals, and all else that ties a reply to what was done. So it isn't
   proved that a `GOODS` which got `OK` was carried out.
4. A move to a slot ends in a stop exactly when that slot or the one in front isn't as recorded, or the
   real bay would be too heavy. The crane then touches nothing until an answer names its question. That
   tells truly of a slot that differs, and for an overload, of one in that bay that's heavier than
   recorded. No move makes a slot differ. *Only tested:* what an answer does and reports beyond rule
   15, and that the crane keeps out of a locked bay.
5. No label is really in two places, and the record has each pallet in one. A pallet leaves the record
   exactly when one event says so. It really comes only by `STORE` or `PLANT`, and goes only by `STEAL`
   or a move that reports it. *Only tested:* the record follows the other events.
6. An accepted `STORE` or `FETCH` is open or has exactly one event that ended it, and no other is
   either. A move's event names the right order, pallet and place. Events never change and have no
   gaps, and the crane is never idle with an order open. *Only tested:* every order does end, trips are
   paired, blockers are relocated and reported, and those on the stand go back first.
7. When the crane chooses a move at the station, with empty forks and a fetch waiting, it collects a
   pallet that has a slot if any new one has. Here and in rule 8, that means a lane in the record with
   its front free and room to spare, which isn't locked or the way to the oldest fetch. *Only tested:*
   a bay's weight counts no pallet twice there.
8. It never chooses a new pallet ahead of an older one that has a slot, or of any older one if no fetch
   is waiting. *Only tested:* orders get their turns as they arrive, and being passed causes no event.
9. No pallet is turned away while a fetch is waiting. *Only tested:* there really was no room for it.
10. A pick only reserves free pallets, and only delivers those that have its article in the record, and
    never more than were asked for. The record has room for just one order on a pallet.
11. A pick never reserves a pallet, even as a replacement, while one of an older lot is free. *Only
    tested:* which pallet of a lot it takes, and that a replacement takes over the turn.
12. An accepted pick has a pallet waiting or exactly one `PICKED`, with the true article and counts, and
    no other number has one. *Only tested:* a pick only falls short if no pallet is free, its pallets
    get their `FAILED`, and where `PICKED` comes among the events.
13. A pallet has the goods of the last `STORE` or `GOODS` that was carried out for it, and one that
    `BOOK` adds to the record has none.
14. `GOODS` changes no other goods, no pallet's place, weight, height or demand, and no move that has
    begun. It only takes an order or a turn from a pallet that leaves its pick's article. The aisle
    refuses it exactly when that pallet is being delivered, or the label is unknown. *Only tested:* it
    causes no event but `PICKED`.
15. Apart from the crane's moves, only `BOOK` takes a pallet out of the record, and only the one that's
    missing from the slot in question. If the other pallet of its lane stands there, the two change
    places instead, with just the three events above, and all goods, orders and turns are kept.
16. *Only tested:* `DATA_THERE=1` never starts a new aisle. The storage library makes that check.
17. Just the 80 bytes that begin with ten digits and a space, and end with a line feed, pass as a frame.
    *Only tested:* each gets its reply on a connection that stays open, and the exception for HTTP.

It's also proved that no move or command reaches a case that the code marks as `impossible`. An overflow
of an event's number, a turn or a travel time would still panic, as would fields that don't fit in a
frame, setting the layout of used racks, or a bug in the storage library. That library is trusted. On
every change, it checks that no label is in two bays, that the record has no two pallets in one slot or
on the forks, and that receipts are kept.

All the rest is only tested: reading, spelling and sending messages, the replies to queries, `WATCH`,
time limits and travel times. So is saving, which includes surviving crashes, power failures, a bad disk
and racing callers, and starting on aisles that three earlier builds saved. The crane's tests really
save each step, apart from those for `BUSY`.

## Speed
The scripts in slow/ time the largest aisle, of 11,880 slots. A move there takes about 3 ms, and 9,800
pallets with no slot add about 7 ms to a paired trip. When one lot fills it, `STOCK` takes under 0.1 ms,
a `PICK` of 1 about 5 ms, and a `PICK` of 99 or an answer that replaces 60 pallets about 10 ms. A
`GOODS` that replaces a reserved pallet takes about as long as a `PICK` of 1, and any other far less.
