# Notes

## Open questions about the spec
- **The department's message layout isn't given.** The program has one of its own, of 80 ASCII
  characters, which README.md describes.
- **Whose number is "the same number"?** All connections share one set of numbers, and a number is
  remembered for good. So two programs that call one crane have to use different ranges.
- **What is "the rack's weight limit"?** It's taken as two limits: one for a pallet on each level,
  and one for all that stands in a bay.
- **Does that limit hold when the record is wrong?** It's taken to hold of the real rack. So the
  simulated bays weigh their load, and the crane stops rather than overload one.
- **How does a slot come to differ from the record?** The caller arranges it, by two messages that
  stand for a person who adds or removes a pallet and tells nobody. Anyone who can connect can
  send them, and no option turns them off.
- **Should a new order recall a pallet that's on its way to a slot?** It doesn't, so a `FETCH` that
  comes just then may find its pallet blocked, which costs one more relocation.
- **Should a blocker on the stand keep its share of its bay's weight limit?** It doesn't. A new
  pallet may use that share first, and the blocker then stays until a later fetch makes room.
- **Should a pallet with no slot hold up those behind it that have one?** It does, for as long as
  fetches keep coming, even if none of them will make room for it. It could be turned away sooner.

## Rules that must always hold
1. The forks never reach a rear slot through an occupied front one, even if the record is wrong.
2. No pallet goes where it's too tall or too heavy, and no bay carries more than its limit.
3. A message that I send again never causes a second move, even after a crash.
4. When a slot isn't as recorded, the crane stops, and nothing moves until I've answered.
5. No pallet is lost or doubled. The record has each in one place, until it's delivered or I'm
   told that it's gone.
6. Each order that was accepted ends, and I'm told how, once.

## Other rules
- A slot is chosen by these, each breaking the ties of those before it: it doesn't block a pallet
  that's ordered; it has the lowest ceiling; it's nearest to the third of the aisle for the pallet's
  demand, with A by the station; it blocks nothing, or at least nothing in more demand; its level
  is the weakest; and it makes the shortest trip to the next fetch.
- A lane is filled from the rear, and no slot is chosen in front of the next pallet to be fetched.
  A pallet that's on its way to a slot still goes there, whatever is ordered meanwhile.
- Stores are done in the order that they came, and so are fetches. The exception is a blocker that
  has been ordered too, which goes straight out.
- While both kinds wait, the crane alternates. With no work, it stays where it is.
- A blocker with no other slot waits on a stand at the station, so full racks can't stop a fetch.
  The stand has no limit. Its pallets can be fetched, and go back ahead of new ones once they fit.
- A new pallet with no slot holds up the inbound conveyor while any fetch is waiting, since that
  may make room. After that it's turned away, even if a locked bay has room. A `FETCH` or `UNLOCK`
  counts until the pallet has left.
- The crane only notices a wrong record where it works: in the lane as far as the slot that it came
  for, or when a bay is too heavy for its load. It then asks about the slot with the extra weight.
- Booking a pallet that's recorded in another slot moves its entry, and keeps its order.
- `BOOK` is refused as `CHANGED` if the slot has changed since the question. `LOOK` gets a new one.
- A refused command uses up its number, even for `BUSY`. A message refused as `SYNTAX` doesn't.
- A label is a duplicate if the pallet really stands in the racks, even if the record doesn't know.
- The crane drives at 3 m/s and lifts at 0.8 m/s, both at once, and takes 2 s to start and stop. A
  bay is 1.4 m wide and a beam 0.2 m high. The forks take 5 s, or 8 s for a rear slot.
- No time passes while the server is down, and a move that was interrupted starts over.
- Receipts and events are kept on disk for good.
- A journal that has been cut short is taken for a crash, and is only logged. The aisle starts from
  what's left, and has forgotten the later commands and their numbers.
- A connection may be silent for any time, but a frame that has begun has 30 s to arrive.
