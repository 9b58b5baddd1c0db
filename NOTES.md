# Notes

## Rules that must always hold
1. The forks never reach a rear slot through an occupied front one, even if the record is wrong.
2. No pallet goes where it's too tall or too heavy, and no bay carries more than its limit.
3. A message that I send again never causes a second move, even after a crash.
4. When a slot isn't as recorded, the crane stops, and nothing moves until I've answered.
5. No pallet is lost or doubled. The record has each in one place, until it's delivered or I'm
   told that it's gone.
6. Each order that was accepted ends, and I'm told how, once.
7. While a fetch is waiting, a pallet with no slot never holds up one that has a slot.
8. The crane never chooses a new pallet ahead of an older one that has a slot.
9. No pallet is turned away while a fetch is waiting.
10. A pick delivers only its article, and never more than was asked. No pallet is promised to two
    orders.
11. A pick never reserves a pallet while one of that article from an older lot is free.
12. Each accepted pick ends with exactly one `PICKED`, whose counts are true, even after a crash or
    a repeated message.
13. A pallet in the record has the goods that it was last given, even after a crash or a repeated
    message.
14. `GOODS` changes no other pallet's goods, and no pallet's place, weight, height or demand.
15. `BOOK` never writes off a pallet when it finds the other pallet of that lane in its place. Both
    keep their goods and their orders.
16. With `DATA_THERE=1`, the server never starts a new aisle.
17. A whole frame gets a reply with its own number, and never closes the connection. The exception is
    a connection that begins as HTTP, TLS or STUN. That's closed with no reply, even if its first 80
    bytes have a frame's shape.

## Other rules
### Messages and restarts
- All connections share one set of message numbers, so two programs that call one crane have to use
  different ranges. A refused command uses up its number, even for `BUSY`, but one refused as `SYNTAX`
  doesn't. Numbers and events are kept for good.
- A connection may be silent for any time, but a frame that has begun has 30 s to arrive.
- A label is a duplicate if the pallet really stands in the racks, even if the record doesn't know.
- No time passes while the server is down, and a move that was interrupted starts over.
- An aisle that an earlier build saved still starts, with its orders, goods and message numbers.
- An aisle that has had no commands counts as saved for `DATA_THERE=1`, and its layout can still be
  changed.

### Slots and moves
- A slot is chosen by these, for a blocker too, each breaking the ties of those before it: it doesn't
  block a pallet that's ordered; it has the lowest ceiling; it's in front of a pallet of the same
  article and lot; it's nearest to the third of the aisle for the pallet's demand, with A by the
  station; it blocks nothing, or at least nothing in more demand; its level is the weakest; and it
  makes the shortest trip to the next fetch. Two pallets with no goods don't count as the same.
- A lane is filled from the rear, and no slot is chosen in front of the next pallet to be fetched. No
  pallet is moved just to sort the lanes, even if it's booked in front of an empty slot.
- A move that has begun isn't recalled. So a pallet may be set down in front of one that has just been
  ordered, which costs one more relocation, or be collected ahead of an older one that an `UNLOCK` has
  just given a slot.
- Fetches are done in the order that they came, apart from a blocker that has been ordered too, which
  goes straight out. While stores wait as well, the crane alternates. With no work, it stays where it
  is.
- A blocker with no other slot waits on a stand at the station, so full racks can't stop a fetch. The
  stand has no limit. Its pallets can be fetched, and go back ahead of new ones once they fit. They
  keep no share of a bay's weight limit, so a new pallet may use that first.
- A new pallet is passed whatever its reason for having no slot, and is considered again at each choice
  of a store, for as long as fetches keep coming. It gets no event, is still `IN`, and counts in
  `STATUS` and toward `BUSY`. Nothing is kept back for it, so a pallet that passes may use weight that
  it would have needed. Once no fetch is waiting and it's the oldest, it's turned away even if a locked
  bay has room. A `FETCH` or `UNLOCK` counts until the pallet has left.
- The crane drives at 3 m/s and lifts at 0.8 m/s, both at once, and takes 2 s to start and stop. A
  bay is 1.4 m wide and a beam 0.2 m high. The forks take 5 s, or 8 s for a rear slot.
- Even in the largest aisle, moves and replies stay quick with thousands of pallets that have no slot,
  and `PICK` and `STOCK` stay quick when one article fills it.

### Questions
- The crane only notices a wrong record where it works: in the lane as far as the slot that it came
  for, or when its load would make the real bay too heavy. It then asks about the slot with the extra
  weight.
- If `BOOK` finds a pallet that the record has, in another slot or with another size, that pallet keeps
  its order and its goods. Any other has no goods until `GOODS` names it, even if it had some before it
  was written off.

### Picks
- A pick reserves its pallets one after another. Each of these breaks the ties of those before it: the
  oldest lot; not behind a pallet that has no order, where one just reserved has one; not in a front
  slot; and the lowest label. A blocker on the forks or the stand is free, and ranks as a rear pallet
  with nothing in front. The pallets are fetched in that order, and a reservation stands even if an
  older lot arrives, or `GOODS` changes a lot.
- A reserved pallet that's `LOST`, `LOCKED` or taken out of its article by `GOODS` is replaced by the
  best that's free once the record has changed, earliest turn first. The replacement takes over its
  turn, with no event. If none is free, the pick stays one short, whatever comes free later. If the
  crane is on its way to a pallet that `GOODS` takes out, that's lifted and put back in a slot, like a
  blocker.
- `PICKED` comes right after a pick's last `FETCHED`, at a `GOODS` that leaves it no pallet, or just
  before `RESUMED`. There the oldest pick is first, by when it came and not by its number. It's the
  only event that `GOODS` causes.
