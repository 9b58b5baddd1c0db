# Deep Rack Stacker Crane

A simulated warehouse crane for racks two pallets deep. Inventory software sends it fixed-length
messages over TCP. It chooses slots, moves blockers aside, pairs inbound with outbound trips, picks
goods by article with the oldest lot first, and stops to ask when a slot isn't as recorded. All of it
is saved, and goes on after a crash.

    stet build
    tmp/main --listen 127.0.0.1:7000 --speed 100

| Option | Default | |
|-|-|-|
| `--listen HOST:PORT` | | There's no sign-in, so anyone who can connect can give orders |
| `--data DIR` | `data` | Where the aisle is saved. The default is relative to where the server is started |
| `--speed N` | 1 | How many times faster than a real crane to run |
| `--bays N` | 20 | Bays on each side, up to 99 |
| `--level MM:KG` | 2000:1500, 1800:1200, twice 1500:1000, twice 1200:750 | The height and weight that a pallet may have. Give it once for each level, from the floor up, to at most 30 |
| `--bay-limit KG` | 9000 | What all the pallets in a bay may weigh together |

**After the first start, set `DATA_THERE=1` in the environment.** If the data folder has no saved
aisle, the server then exits with code 2, and creates nothing. Without it, a mistyped `--data`, or a
start from another directory, begins an empty aisle with only a warning in the log. That aisle knows
no pallets and no message numbers, so it would carry out a resent `STORE` again. Remove a folder that
was made by such a mistake, since `DATA_THERE=1` would accept it too.

Once an aisle has had a command, it only starts with the same layout.

A journal that was cut short can't be told from a crash, and is only logged. So a data folder that's
been copied in part or cut short forgets the later commands, and they would run again if resent.

## Try it
In bash, with a new data folder. This stores a pallet, removes it in secret, and then asks for it.

    exec 3<>/dev/tcp/127.0.0.1/7000
    cat <&3 &
    send() { printf '%-79s\n' "$1" >&3; sleep 1; }
    send '0000000001 WATCH   0000000000'
    send '0000000002 STORE   00000007 0800 1900 A'
    send '0000000003 STEAL   L0101R'
    send '0000000004 FETCH   00000007'
    send '0000000005 ANSWER  0000000002 BOOK'
    kill $!

It prints:

    0000000001 OK
    0000000002 OK
    0000000001 STORED  0000000002 00000007 L0101R
    0000000003 OK
    0000000004 OK
    0000000002 STOPPED L0101R EMPTY 00000007 00000000
    0000000005 OK
    0000000003 LOST    00000007 L0101R
    0000000004 FAILED  0000000004 00000007 LOST
    0000000005 RESUMED 0000000002

## Messages
Every message, in either direction, is 80 ASCII bytes: a number of 10 digits, a space, a type padded
to 7 characters, a space, the fields with one space between them, spaces to fill, and a line feed.

| Field | Form |
|-|-|
| label | 8 digits. All zeros means none |
| pallet | A label, kilograms (4 digits), millimeters of height (4 digits), and demand: `A` (most), `B` or `C` |
| goods | An article (8 digits, not all zeros) and a lot (8 digits). A lower lot is older |
| count | 2 digits |
| bay | Side and number, as in `L03` or `R12` |
| slot | A bay, a level and `F` (front) or `R` (rear), as in `L0302R` |
| place | A slot, or `IN` (the inbound conveyor), `FORKS` or `STAND`, padded to 6 |
| order, event | A message's or an event's number, of 10 digits |

### Commands
Give each a new number, from 1 up, in any order. The reply has the same number, and is `OK`,
`REFUSED reason` or `RETRY`. **After `RETRY` or no reply, send the same message again.** A repeat
gets the first `OK` or `REFUSED`, and does nothing else.

| Command | Meaning | Refused as |
|-|-|-|
| `STORE pallet`, `STORE pallet goods` | The pallet is on the inbound conveyor, so store it | `DUPLICATE` label, `MISFIT` for every level, `BUSY` |
| `FETCH label` | Bring the pallet out | `UNKNOWN`, `PENDING` if it has an open order, `LOCKED`, `BUSY` |
| `PICK article count` | Bring out that many pallets of the article, from `01` to `99` | `SHORT` if too few are free, or else `BUSY` |
| `GOODS label goods`, `GOODS label` | The pallet has those goods from now on, or none | `UNKNOWN`, `PENDING` as below |
| `ANSWER event choice` | Answers a `STOPPED` event, as below | `STALE` question, `CHANGED` slot |
| `UNLOCK bay` | Use the bay again | `NOWHERE` |
| `PLANT slot pallet` | For testing: someone puts a pallet there, and tells nobody | `NOWHERE`, `DUPLICATE`, `OCCUPIED`, `MISFIT` |
| `STEAL slot` | For testing: someone takes the pallet, and tells nobody | `NOWHERE`, `EMPTY` |

`BUSY` means that more than 10,000 stores, or fetches, would be waiting. Any command is refused as
`REUSED` if its number was used for another, or as `SYNTAX` if its number is 0. Any message is
refused as `SYNTAX` if its type or a field is wrong, and the connection stays open. Bytes that aren't
a frame get `0000000000 REFUSED FRAME`, and the connection is closed.

Stores are done in the order that they came. But while any fetch is waiting, a pallet with no slot
is passed by later ones that have one. It keeps its turn, and is only turned away as `FULL` once no
fetch is waiting.

A pallet is *free* if it has no open order and isn't in a locked bay. A pick reserves free pallets at
once, oldest lot first, and NOTES.md says how ties are broken. Each becomes a fetch with the pick's
number, and gets its own `FETCHED` or `FAILED`. One that fails is replaced, if another is free. A plain
`FETCH` is never replaced.

`GOODS` is for any pallet in the record, at any time, and a `STORE` or `FETCH` of it keeps its turn.
If a pick has reserved the pallet and the new goods aren't of its article, the pick lets it go with no
`FAILED`, and takes another if one is free. But once the crane is carrying it out for the pick, such
a `GOODS` is refused as `PENDING`.

### Queries
These don't use up their numbers, and may have the number 0.

| Query | Reply |
|-|-|
| `FIND label`, `SLOT slot` | `PALLET place pallet` and any goods, by the record. Or `REFUSED` as `UNKNOWN`, `EMPTY` or `NOWHERE` |
| `STATUS` | `STATUS`, then `IDLE`, `MOVING` or `STOPPED` (padded to 7), the label on the forks, the open question's event, the last event, and the waiting stores and fetches (5 digits each) |
| `STOCK article` | `STOCK article free ordered locked incoming`, with counts of 5 digits. Ordered pallets have an open fetch, and incoming ones an open store. Each pallet counts once |
| `WATCH event` | `OK`, and then this connection gets every event after that one, old and new. `REFUSED UNKNOWN` if it hasn't happened |

### Events
Events have their own numbers, from 1 with no gaps. After reconnecting, `WATCH` the last that you saw.
A watcher that closes its sending side gets the events so far, and then the connection is closed.

| Event | Meaning |
|-|-|
| `STORED order label slot` | A store is done |
| `FETCHED order label trip` | A fetch is done. The trip was `PAIRED` with a store, or `SINGLE` |
| `FAILED order label reason` | The racks were `FULL` and the pallet was sent out, or it was `LOST`, or its bay was `LOCKED` |
| `PICKED order article asked delivered` | A pick has no pallet left waiting. The last two fields are counts |
| `MOVED label place` | A blocker has a new place |
| `STOPPED slot kind label pallet` | The slot is unexpectedly `FULL`, `EMPTY` or has the `WRONG` pallet (padded to 5). The label is what was expected, and the pallet is what was found, or `00000000` |
| `LOST label slot`, `BOOKED slot pallet`, `LOCKED bay` | What an answer did to the record |
| `RESUMED event` | That question is settled |

A stopped crane still accepts orders, and waits for one of these answers:
- `LOOK`: The record is right, so look again. If the slot still differs, that's a new question.
- `BOOK`: The slot is right. What's missing is written off, and what was found becomes stock.
  This is refused as `CHANGED` if the slot has changed since the question, and `LOOK` gets a new one.
- `LOCK`: Leave the record alone, and keep out of the bay until it's unlocked.

If `BOOK` answers `WRONG`, and the record has the pallet that was found in the other slot of the same
lane, the two change places in the record. The events are `BOOKED` for the slot that was asked about,
with the pallet as found, `BOOKED` for the other slot, with the expected pallet as recorded, and
`RESUMED`. Both keep their goods, orders and turns, and no pick chooses again. If the other slot isn't
so, the crane asks when it next notices. That's only within a lane: **of two pallets that changed
lanes, one is still written off.**

## What's proved, and what's tested
Here the *racks* are what really stands in the slots, and the *record* is what the crane believes.
A *receipt* is the saved copy of a command and its reply.

The proofs are about what one command or move does to the aisle. They share these gaps:
- Reading and sending messages, and saving to disk, are only tested. So is surviving a crash. The
  storage library is trusted to do what it says.
- Most assume that the aisle is in a consistent state. That's proved of a new aisle and of every
  change to it, but isn't checked of the data that's read at startup.
- An `OK` is proved to mean that a `STORE`, `FETCH` or `PICK` opened an order, and a `REFUSED` that
  the aisle is unchanged. Beyond that, it's only tested that a new command is carried out as it was
  sent, and that its reply tells the outcome. So it's not proved that a `GOODS` which got `OK` was
  carried out.

Proved, in the order of the rules in NOTES.md:
1. No move of the crane changes a rear slot while the front one is occupied, whatever the record
   says.
2. Every bay has the layout's limits. No pallet in the racks is too tall or too heavy for its level,
   and no bay carries more than the limit. The layout doesn't change after the first command. That
   it's the one given in the options is only tested.
3. A command whose number has been used changes nothing, and an exact repeat gets the first reply.
   Each command with a new number gets a receipt, and no receipt is changed or removed.
4. A move to a slot ends in a stop exactly when that slot or the one in front of it isn't as
   recorded, or the load would make the real bay too heavy. The racks and the record are then
   untouched. The question and its event name a slot that really differs, with what was expected and
   found there, and for an overload it's one in that bay that's heavier than recorded. The crane then
   does nothing until an answer names its question. No move makes a slot differ that was as recorded.
5. No label is in two real slots, or in one and also on the conveyor, the forks or the stand. The
   record has each pallet in one place, and never two in one slot or on the forks. A pallet leaves
   the record exactly when one event says that it's gone. It really enters the aisle only by `STORE`
   or `PLANT`, and really leaves only by `STEAL`, or by a move whose event says so.
6. A `STORE` or `FETCH` that was accepted is either open, or has exactly one event that ended it. No
   order is open or reported that wasn't accepted. Events are never changed or removed, and their
   numbers have no gaps. When a move ends an order, its event names that order and its pallet, and a
   pallet that's `STORED` or `MOVED` is where the event says. The crane is never idle while an order
   is open. That every order does end is only tested.
7. Whenever the crane chooses a move at the station, with empty forks and a fetch waiting, and any
   new pallet has a slot, it collects a pallet that has one, from the conveyor or the stand.
8. It never chooses to collect or turn away a new pallet ahead of an older one that has a slot, or
   ahead of any older one if no fetch is waiting.
9. No pallet is turned away as `FULL` while a fetch is waiting. That the racks really had no room
   for it is only tested.
10. Each pallet that's `FETCHED` for a pick has its article in the record, and there are never more
    of them than were asked for. A pick only reserves a pallet that's free. The record has room for
    just one order on a pallet.
11. When a pick reserves a pallet, at first or as a replacement, none of that article from an older
    lot is free.
12. A pick that was accepted is either open, with a pallet waiting, or has exactly one `PICKED`, and
    no other number has one. That event gives the article and the count that were asked for, and the
    number of the pick's `FETCHED` events. That a pick only falls short when no pallet is free is
    only tested.
13. When a `STORE` or `GOODS` is carried out, its pallet has the goods that it gave, or none. Nothing
    else changes a pallet's goods. A pallet that `BOOK` adds to the record starts with none.
14. `GOODS` changes no other pallet's goods, no pallet's place, weight, height or demand, and no move
    that has begun. Each pallet keeps its order and its turn, unless `GOODS` takes it out of the
    article that a pick reserved it for. The aisle refuses `GOODS` exactly when the label is unknown,
    or it would do that to a pallet that the crane is already delivering. That it causes no event but
    a pick's `PICKED` is only tested.
15. Apart from the crane's moves, only `BOOK` takes a pallet out of the record. It takes out just the
    one that's missing from the slot in question, and not even that if the other pallet of its lane
    stands there. Those two then change places in the record, with just the three events above, and
    every pallet keeps its goods, its order and its turn.

In 7 and 8, a pallet has a slot if the record has a lane with its front free and the height and
weight to spare, that isn't in a locked bay or the way to the oldest fetch. Two things there are
only tested: that a bay's weight counts no pallet twice, and that orders get their turns as they
arrive.

Also proved:
- No move or command reaches a case that the aisle's code marks as `impossible`, where it would
  panic. That doesn't cover panics in the storage library, or the overflows below.
- The crane only takes a pallet to a slot that, by the record, is empty, reachable and has room for
  it. That the best such slot is chosen is only tested.
- Any 80 bytes that begin with ten digits and a space, and end with a line feed, pass the check for a
  frame, and no others do. That each then gets a reply with its number, on a connection that stays
  open, is only tested. That's rule 17, and NOTES.md has an exception for bytes that read as HTTP.

Checked as it runs:
- On every change, the storage library checks that the record doesn't have two pallets in one slot or
  on the forks, that no label is in two bays, and that receipts are kept.
- An overflow of an event's number, an order's turn or a travel time would panic. So would fields
  that don't fit in a frame, or setting the layout of racks that have been used.

Only tested:
- That every order does end, that the crane keeps out of a locked bay, and that the record follows
  the events. Random runs of commands check these and rules 1 to 15, with pallets planted, stolen
  and exchanged. They really save each step, as the crane's other tests do, apart from those for
  `BUSY`.
- Which pallet of a lot is reserved, that a replacement takes over the turn, that a pick's pallet
  gets its `FAILED`, where `PICKED` comes among the events, and the counts in `STOCK`. The random
  runs compare these with a slow model.
- That receipts, orders, picks, goods and questions survive crashes, power failures, a bad disk and
  racing callers.
- That an aisle which was saved before there were goods, before `GOODS`, or before `BOOK` could swap
  two pallets still starts, by test/upgrade.py.
- Rule 16, that `DATA_THERE=1` never starts a new aisle, by test/data_there.py. The storage library
  makes that check.
- Which commands are accepted, and the reason that's given for a refusal.
- That `WATCH` sends the saved events, even to a caller who has closed its sending side.
- The replies to queries, a frame's time limit, travel times and the spelling of messages.
- That pallets on the stand go back first, and that a pallet that's passed gets no event.
- Relocation and that each one is reported, pairing, and what an answer does and reports, beyond
  what 4 and 15 say.

slow/largest.sh fills and empties the largest aisle, of 11,880 slots, at about 3 ms a move.
test/passing.py times a paired trip there behind 9,800 pallets with no slot, which adds about 7 ms.
slow/passing.sh goes on until they've all been turned away.
slow/picks.sh fills that aisle with one lot. `STOCK` then takes under 0.1 ms, a `PICK` of 1 about
5 ms, and a `PICK` of 99 or an answer that replaces 60 pallets about 10 ms. A `GOODS` that replaces a
reserved pallet takes about as long as a `PICK` of 1, and any other far less.
