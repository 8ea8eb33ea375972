# Notes

## Open questions for the owner

1. **What are the real bands?** SPEC.md gives no pressure brackets and no limits. The ones here are
   stand-ins of a plausible size, and aren't from a standard. A chemist has to confirm or replace
   them before a plant relies on a flag.
2. **Is a value exactly on a band's limit inside it?** Here it is.
3. **What about a sample with no phosphate?** It has no ratio. It may be a failed dosing pump, so
   here it's stored and flagged.
4. **Should a flagged sample that's entered after its day's mail be mailed?** Read strictly, SPEC.md
   would never mail it. Here it goes in the next mail, under its own heading.
5. **May a sample be corrected?** SPEC.md doesn't say, so here none can be changed or deleted.

## Rules that must always hold

1. My sample is flagged exactly when its ratio or its pH is outside its band.
2. The ratio that's judged is the exact fraction. Rounding only changes what I'm shown.
3. My sample's band is that of the bracket its drum pressure is in, and on a boundary it's the
   higher bracket's. More pressure never gives a wider band.
4. As a chemist, I never see, count or add another plant's samples, and no other plant's chemist
   sees mine. Corporate staff see every plant.
5. Each flagged sample of my plant reaches me in one daily mail, even after an outage, and nobody
   outside the plant is mailed it.
6. A sample that was accepted is kept as I entered it, and a retry with the same idempotency key
   doesn't store it twice.
