# Reviews

## 2027-01-08, at 8031df2
**No bug found.** All of this was tried over TCP, against the program from `stet build`:
- 341 random runs of 250 commands in small, crowded aisles, with every command, the crane moving,
  repeats, and kills in mid-command. The events, `FIND` and `STOCK` were checked against a separate
  record of places, goods, orders and picks.
- Fields at and past their limits, odd text, HTTP, half frames, frames split for 70 s on end, silent
  watchers, and two million queries on one connection.
- The largest aisle full of one article: a restart, 900 callers picking at once, the edge of `BUSY`,
  and `GOODS` for every pallet while 10,000 were reserved, which took 8 s.
- A second server on the same data, data reached through a link or replaced while in use, another
  layout, a limit on file sizes, and each saved file removed, halved or with a bit flipped. Each time
  it either had all its data, refused to start, or replied `RETRY`.

A `PICK` of 1 in slow/picks.sh took 15 ms here, and a move about 8 ms. That's about three times
README.md's figures, which may come from another machine.

### For the owner to decide
README.md or NOTES.md describes each of these, and I saw each happen. The worst is first.
1. **A journal that's cut short forgets commands, and only the log says so.** I stored and fetched a
   pallet, killed the server, and cut the journal inside the fetch. The server started, `FIND` had
   the delivered pallet in L0101R, and the same `FETCH` message moved it a second time.
2. **Anyone who can connect can do anything,** including `STEAL`, `GOODS` and answering a question.
3. **A damaged pallet can't be held back once the crane is carrying it out for a pick.** `GOODS
   00000001` was refused as `PENDING`, and the pallet was `FETCHED`. The ticket allows `GOODS` on the
   forks. This is the open question in NOTES.md.
4. **Correcting a reserved pallet's lot doesn't make the pick choose again.** With 1 of 41/1 and 2 of
   41/2, I sent a pick of one, and gave 1 the goods 41/9 before it was lifted. Lot 9 was delivered,
   and lot 2 stayed.
5. **A mistyped `GOODS` can cut a pick short for good.** I took the goods off a pick's only pallet and
   gave them straight back. The pick had already ended as `PICKED` 0 of 1.
6. **A blocker can lose its place to new pallets.** One of 900 kg went to the stand, two new ones of
   400 kg used its bay's weight, and it was still on the stand when the crane came to rest.
7. **A pallet is turned away as `FULL` though a locked bay has room,** and isn't held for an `UNLOCK`.
8. **A pallet can be stored in front of a missing one with no question.** After `STEAL L0101R`, the
   next pallet of that lot went to L0101F, and `STOCK` still counted both as free.
