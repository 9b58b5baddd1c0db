# Reviews

## 2027-01-08, at 8031df2
**No bug found.** All of this was tried over TCP, against the program from `stet build`:
- 341 random runs of 250 commands in small, crowded aisles, with every command, the crane moving,
  repeats, and kills in mid-command. The events, `FIND` and `STOCK` were checked against a separate
  record of places, goods, orders and picks.
- Fields at and past their limits, odd text, HTTP, half frames, frames split for 70 s on end, silent
  watchers, and two million queries on one connection.
- The largest aisle full of one article: a restart, 900 callers picking at once, the edge of `BUSY`,
  and `GOODS` for every pallet while 10,000 were reserved, which took 8 s.
- A second server on the same data, data reached through a link or replaced while in use, another
  layout, a limit on file sizes, and each saved file removed, halved or with a bit flipped. Each time
  it either had all its data, refused to start, or replied `RETRY`.

A `PICK` of 1 in slow/picks.sh took 15 ms here, and a move about 8 ms. That's about three times
README.md's figures, which may come from another machine.

### For the owner to decide
README.md or NOTES.md describes each of these, and I saw each happen. The worst is first.
1. **A journal that's cut short forgets commands, and only the log says so.** I stored and fetched a
   pallet, killed the server, and cut the journal inside the fetch. The server started, `FIND` had
   the delivered pallet in L0101R, and the same `FETCH` message moved it a second time.
2. **Anyone who can connect can do anything,** including `STEAL`, `GOODS` and answering a question.
3. **A damaged pallet can't be held back once the crane is carrying it out for a pick.** `GOODS
   00000001` was refused as `PENDING`, and the pallet was `FETCHED`. The ticket allows `GOODS` on the
   forks. This is the open question in NOTES.md.
4. **Correcting a reserved pallet's lot doesn't make the pick choose again.** With 1 of 41/1 and 2 of
   41/2, I sent a pick of one, and gave 1 the goods 41/9 before it was lifted. Lot 9 was delivered,
   and lot 2 stayed.
5. **A mistyped `GOODS` can cut a pick short for good.** I took the goods off a pick's only pallet and
   gave them straight back. The pick had already ended as `PICKED` 0 of 1.
6. **A blocker can lose its place to new pallets.** One of 900 kg went to the stand, two new ones of
   400 kg used its bay's weight, and it was still on the stand when the crane came to rest.
7. **A pallet is turned away as `FULL` though a locked bay has room,** and isn't held for an `UNLOCK`.
8. **A pallet can be stored in front of a missing one with no question.** After `STEAL L0101R`, the
   next pallet of that lot went to L0101F, and `STOCK` still counted both as free.

## 2027-01-08, at 4c77c20
**No bug found.** This review looked where the one above didn't, also over TCP:
- **The crane's choices.** 883 random runs, of 325,000 commands in all, matched an exact model in
  every reply and event, including the slot chosen, the order of moves, `PAIRED`, replacements and
  each question. I wrote the model after reading the code, so it may share the code's reading of a rule.
- **Upgrades.** About half of those runs began on the build from before goods (d75e913) or before
  `GOODS` (3c6c3bf), and changed to a later one at a random moment, by SIGKILL or SIGTERM. Both old
  builds refused an aisle that had had a `GOODS`, and today's still started on it afterwards.
- **A long life.** 1.5 million commands with scattered numbers from 400 callers, with 15 kills. Each
  order ended once, and 20,000 repeats got their first replies. A restart took under 0.4 s, and
  memory stayed under 70 MB.
- **Watchers.** 800 at once, 20,000 that came and went, and slow readers of 101,000 events who sent a
  query or half a frame, or closed their sending side. None missed an event. One that read nothing
  for 60 s was disconnected, which is the server library's way.
- **The largest aisle with mixed goods:** 30 different levels, 60 articles, 300 stolen pallets and
  1,774 picks. Each `PICKED` had the true count, and none of 209 answers took over 8 ms.
- **Saved data.** Twelve copies taken while it was busy each started, and knew the 500 earlier numbers
  that I tried. A journal and a store folder from different copies either did the same, or were
  refused. Writes that failed for a while got `RETRY`, and each resent `STORE` was then done once.
- Options at and past their limits, odd data paths, a bad frame behind 500 good ones, a pause of 65 s
  in mid-move, and the time of a store and a fetch against the speeds in NOTES.md.

### For the owner to decide
These add to the eight above. None breaks a written rule, and I saw each happen. The worst is first.

9. **A mistyped `--data` starts an empty aisle, and only the log says so.** It knows no pallets and no
   message numbers, and still replies `OK`. The default folder is relative, so starting from another
   directory has the same risk. With `DATA_THERE=1` in the environment it refuses to start instead,
   but README.md doesn't mention that.
10. **`BOOK` writes off a pallet that only changed places in its lane.** I swapped 1 and 2, both of
    41/1, between L0101R and L0101F, picked both, and answered `BOOK`. Pallet 2 was `LOST`, and the pick
    ended 1 of 2. It still stood in L0101R, but `FIND` and `GOODS` of it were refused as `UNKNOWN`,
    and `STORE` as `DUPLICATE`. No command asks the crane to look at a slot.
11. **Even a short `LOCK` changes a pick for good.** The pick's pallet of lot 1 was locked in, and lot
    9 was delivered in its place. With no other pallet, the pick ended 0 of 1, though my next message
    was the `UNLOCK`.
12. **A pallet that `BOOK` resizes keeps its goods, and goes straight to the customer.** A pick's pallet
    of 500 kg was found to weigh 50 kg. It was the next thing `FETCHED`, and the pick ended 1 of 1.
13. **A pallet booked into a front slot can waste the empty slot behind it.** The crane doesn't move it
    back, so a new pallet was turned away as `FULL` while L0101R was empty.
14. **A query with the number 0 closes the connection,** with `REFUSED FRAME`. README.md only says of
    commands that their numbers start at 1.

### What the owner decided
Points 10 and 14 have been mended, and for point 9 README.md now gives `DATA_THERE=1`. The other
eleven are accepted as they stand, so `GOODS` for a reserved pallet (point 3) is a rule in NOTES.md.
