# Notes

## Open questions about the spec
- **The department's message layout isn't given.** The program has one of its own, of 80 ASCII
  characters, which README.md describes.
- **Whose number is "the same number"?** All connections share one set of numbers, and a number is
  remembered for good. So two programs that call one crane have to use different ranges.
- **What is "the rack's weight limit"?** It's taken as two limits: one for a pallet on each level,
  and one for all that stands in a bay.
- **Does that limit hold when the record is wrong?** It's taken to hold of the real rack. So the
  simulated bays weigh their load, and the crane stops rather than overload one.
- **How does a slot come to differ from the record?** The caller arranges it, by two messages that
  stand for a person who adds or removes a pallet and tells nobody.

## Rules that must always hold
1. The forks never reach a rear slot through an occupied front one, even if the record is wrong.
2. No pallet goes where it's too tall or too heavy, and no bay carries more than its limit.
3. A message that I send again never causes a second move, even after a crash.
4. When a slot isn't as recorded, the crane stops, and nothing moves until I've answered.
5. No pallet is lost or doubled. The record has each in one place, until it's delivered or I'm
   told that it's gone.
6. Each order that was accepted ends, and I'm told how, once.
