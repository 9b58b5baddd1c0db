# Notes

## Open questions about the spec
- Is it a whole frame under rule 17 if it also reads as an HTTP request line, as `0000000001`, 59
  letters and `HTTP/1.1` do? For now it isn't. A connection that begins as HTTP, TLS or STUN is closed
  with no reply, and no message that README.md lists looks like that. The other way is `http: true` in
  talk.stet, but that would change what such strangers get, and the ticket says to leave that.

## Rules that must always hold
1. The forks never reach a rear slot through an occupied front one, even if the record is wrong.
2. No pallet goes where it's too tall or too heavy, and no bay carries more than its limit.
3. A message that I send again never causes a second move, even after a crash.
4. When a slot isn't as recorded, the crane stops, and nothing moves until I've answered.
5. No pallet is lost or doubled. The record has each in one place, until it's delivered or I'm
   told that it's gone.
6. Each order that was accepted ends, and I'm told how, once.
7. While a fetch is waiting, a pallet with no slot never holds up one that has a slot.
8. The crane never chooses a new pallet ahead of an older one that has a slot.
9. No pallet is turned away while a fetch is waiting.
10. A pick delivers only its article, and never more than was asked. No pallet is promised to two
    orders.
11. A pick never reserves a pallet while one of that article from an older lot is free.
12. Each accepted pick ends with exactly one `PICKED`, whose counts are true, even after a crash or
    a repeated message.
13. A pallet in the record has the goods that it was last given, even after a crash or a repeated
    message.
14. `GOODS` changes no other pallet's goods, and no pallet's place, weight, height or demand.
15. `BOOK` never writes off a pallet when it finds the other pallet of that lane in its place. Both
    keep their goods and their orders.
16. With `DATA_THERE=1`, the server never starts a new aisle.
17. A whole frame gets a reply with its own number, and never closes the connection.

## Other rules
- The program's own layout of 80 ASCII characters, which README.md describes, is the message layout.
- All connections share one set of message numbers, and a number is remembered for good. So two
  programs that call one crane have to use different ranges.
- There are two weight limits: one for a pallet on each level, and one for all that stands in a bay.
  Both hold of the real rack, so the bays weigh their load, and the crane stops rather than overload
  one.
- `PLANT` and `STEAL` are open to anyone who can connect, since this is a simulator.
- A slot is chosen by these, for a blocker too, each breaking the ties of those before it: it doesn't
  block a pallet that's ordered; it has the lowest ceiling; it's in front of a pallet of the same
  article and lot; it's nearest to the third of the aisle for the pallet's demand, with A by the
  station; it blocks nothing, or at least nothing in more demand; its level is the weakest; and it
  makes the shortest trip to the next fetch. Two pallets with no goods don't count as the same.
- A lane is filled from the rear, and no slot is chosen in front of the next pallet to be fetched.
- A pallet that's on its way to a slot isn't recalled. So a `FETCH` that comes just then may find
  its pallet blocked, which costs one more relocation.
- Fetches are done in the order that they came, apart from a blocker that has been ordered too,
  which goes straight out. So are stores, apart from a pallet that's passed.
- While both kinds wait, the crane alternates. With no work, it stays where it is.
- A blocker with no other slot waits on a stand at the station, so full racks can't stop a fetch.
  The stand has no limit. Its pallets can be fetched, and go back ahead of new ones once they fit.
- A blocker on the stand keeps no share of its bay's weight limit. A new pallet may use that share
  first, and the blocker then stays until a later fetch makes room.
- While any fetch is waiting, a new pallet that has no slot is passed, whatever the reason, and the
  crane takes the oldest store that has one. That choice stands, even if an `UNLOCK` gives the older
  pallet a slot while the crane is collecting the other.
- A pallet that's passed keeps its order and its turn, and is considered again at each choice of a
  store. It gets no event, is still `IN`, and counts in `STATUS` and toward `BUSY`. Nothing is kept
  back for it, so a pallet that passes may use weight that it would have needed.
- A pallet that's passed has no limit on its wait. Its order ends at the latest when the fetches run
  out and its turn comes.
- With no fetch waiting, the oldest store is dealt with first. If it has no slot it's turned away,
  even if a locked bay has room. A `FETCH` or `UNLOCK` counts until the pallet has left.
- Thousands of pallets with no slot don't make the crane slow to choose a move or to reply, even in
  the largest aisle.
- The crane only notices a wrong record where it works: in the lane as far as the slot that it came
  for, or when a bay is too heavy for its load. It then asks about the slot with the extra weight.
- Booking a pallet that's recorded in another slot moves its entry, and keeps its order.
- Goods stay with a label while it's in the record, even if `BOOK` moves or resizes it. A booked
  pallet that the record didn't have has none until `GOODS` names it, even if it had some before it
  was written off.
- `GOODS` is for any pallet in the record, wherever it is and whatever the crane is doing. A `STORE`
  or `FETCH` that named the label keeps its turn. It has no event of its own, changes no move that has
  begun, and moves no pallet to sort the lanes.
- A pallet is free if it has no open order and isn't in a locked bay. So a blocker on the forks or
  the stand is free, and a pick ranks it as it does a rear pallet with nothing in front.
- A pick reserves its pallets at once, one after another. Each of these breaks the ties of those
  before it: the oldest lot; not behind a pallet that has no order, where one just reserved has one;
  not in a front slot; and the lowest label. Each is then a fetch like any other, in that order. A
  reservation stands even if an older lot arrives, or `GOODS` changes a lot.
- A reserved pallet that fails as `LOST` or `LOCKED` is replaced by the best that's free once the
  answer has changed the record, earliest turn first. The replacement takes over its turn, with no
  event. If none is free, the pick stays one short, whatever comes free later. A plain `FETCH` is
  never replaced.
- A reserved pallet that `GOODS` gives another article, or none, loses its order and is replaced in
  the same way, but gets no `FAILED`. If the crane is on its way to it, it's lifted and put back in a
  slot, like a blocker. If the move that delivers it has begun, that `GOODS` is refused as `PENDING`.
- `PICKED` comes right after a pick's last `FETCHED`, at a `GOODS` that leaves it no pallet, or just
  before `RESUMED`. There the oldest pick is first, by when it came and not by its number.
- `PICK` and `STOCK` stay quick when one article fills the largest aisle.
- An aisle that an earlier build saved still starts, with any goods, its orders and its message
  numbers.
- `BOOK` is refused as `CHANGED` if the slot has changed since the question. `LOOK` gets a new one.
- A refused command uses up its number, even for `BUSY`. A message refused as `SYNTAX` doesn't.
- A label is a duplicate if the pallet really stands in the racks, even if the record doesn't know.
- The crane drives at 3 m/s and lifts at 0.8 m/s, both at once, and takes 2 s to start and stop. A
  bay is 1.4 m wide and a beam 0.2 m high. The forks take 5 s, or 8 s for a rear slot.
- No time passes while the server is down, and a move that was interrupted starts over.
- Receipts and events are kept on disk for good.
- A journal that has been cut short is taken for a crash, and is only logged. The aisle starts from
  what's left, and has forgotten the later commands and their numbers.
- `DATA_THERE=1` only asks that the folder has a saved aisle. One that has had no commands counts,
  and its layout can still be changed.
- A connection may be silent for any time, but a frame that has begun has 30 s to arrive.
