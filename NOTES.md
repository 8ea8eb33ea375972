# Notes

## Open questions for the owner

None.

## Rules that must always hold

1. My sample is flagged exactly when its ratio or its pH is outside its band.
2. The ratio that's judged, filtered by or sorted by is the exact fraction. Rounding only changes
   what I'm shown.
3. My sample's band is that of the bracket its drum pressure is in, and on a boundary it's the
   higher bracket's. Under any accepted table, more pressure never gives a wider band, and a ratio
   over 3 or a pH of 7 or less is flagged.
4. As a chemist, I never see, count or add another plant's samples, and no other plant's chemist
   sees mine. Corporate staff see every plant.
5. Each flagged sample of my plant is listed or counted in exactly one day's mail, even after an
   outage or if it's entered as that mail falls due. That mail is never given up until the relay has
   taken it for one of my plant's chemists. Nobody outside the plant is mailed it.
6. A sample that was accepted is kept as I entered it, and a retry with the same idempotency key
   doesn't store it twice.
7. A search with an unknown parameter or level is refused, and never answered as if I'd asked
   something else.
8. My sample's band comes from the table in force at my plant when it was taken, and never changes,
   even if a table is being set or removed as I enter it.
9. As a chemist, I can't change any bands, or see another plant's.
10. When I page through a search, I get each matching sample once, in order, and as many as its
    count says, or I'm refused.
11. A sample that an earlier build stored is found and sorted by its ratio just like a new one.
12. A mail that nobody has got is offered to each of my plant's chemists by the next morning.

## Other rules

- The stand-in bands are of a plausible size, and aren't from a standard. A plant should have its
  own table before it relies on a flag.
- `effective_from` is written like `taken_at`, and can be any time from 1900 to the end of 9999.
  Two starts are the same if they're the same instant, whatever their offsets.
- A table's `reason` follows the rules for a name.
- A table whose start is taken gets that 409, even if samples are in its way too.
- A removed table leaves no record, and the one before it stays in force for longer.
- A chemist who tries to set or remove a table gets 403, whichever plant they name.
- A trial compares the brackets with each sample's stored flag, whichever table gave it that. Its
  filter is applied to the stored values too, and it takes no parameters in its query.
- A value that's exactly on a band's limit is inside it.
- A sample with no phosphate has no ratio. It may be a failed dosing pump, so it's stored and
  flagged.
- A sample can't be corrected or deleted.
- Concentrations are 0 to 1,000,000,000 µg/L, and pressure is a whole number of kPa up to 100,000.
- pH is 0 to 14. One with more than two decimal places is refused, and never rounded.
- `taken_at` needs an offset from UTC, and can't be before 1900 or over five minutes ahead. It's
  kept to the microsecond.
- For a day, an idempotency key can't be used for a different sample. After that it can, but the
  same chemist's key with the same values is always a retry, however its JSON is written.
- A plant doesn't list its boilers. A boiler is just a name on a sample, so a typo makes a new one.
- A request with a name that's no longer accepted gets 400, even as the retry of a sample that an
  earlier build stored.
- A plant's id is up to 40 lower-case letters, digits or hyphens. A plant can't be changed or
  removed.
- Nor can an account be changed, so remove it and add another. Its samples stay.
- An engineer gets a chemist's account or a corporate one. There's no read-only account for a single
  plant.
- Another plant's sample, or someone else's saved search, gets 404.
- A sample's id is the millisecond that it was entered and three random digits, so ids rise with
  time and say nothing of other plants' samples. One that an earlier build numbered keeps its
  number, since mails have quoted it, so the gaps in those show how many samples other plants
  entered then.
- A chemist may guess how busy other plants are. A search can take longer when they have more
  samples, and the ids of accounts, saved searches and tables of bands count everyone's.
- In a filter, a plain date that's compared with `taken_at` means midnight UTC. `date` is the
  plant's.
- A search that compares a level or `date` wrongly can't be saved. One that an earlier build saved
  gets 400 when it's run, and can still be listed and deleted. An unknown plant or boiler just
  matches nothing.
- A number that's compared with `ratio` isn't rounded either, however many places it has. A numeric
  field is any that a sample's reply shows as a number, including the ids and `ratio` itself.
- A filter that misuses both `ratio` and a level, as `ratio > ratio_level` does, gets the 400 for
  `ratio`. One that can't be read at all, such as `ratio > null`, gets the 400 that says why.
  The 400 for `date` comes after all of those.
- Samples that a sort order leaves tied go by id, in the direction of its last field.
- A search's `next` is tied to its sort order as it was asked for, so `taken_at` and `taken_at,id`
  count as different orders. It isn't tied to its filter. One from an earlier build is refused.
- A page has up to 200 samples, or 100 of anything else.
- Each copy of the server runs eight pages, counts or trials of samples at once, and four for one
  account. The rest wait their turn, and get 429 after 20 seconds. One that takes over 30 seconds in
  all gets 504.
- An account may save 200 searches, each with its own name and a filter of up to 4,000 bytes.
- `/healthz` says that the server is up, even while the database isn't.
- A plant's first mail is the morning after it's added. One that's overdue when the server starts is
  sent at once.
- A mail goes within a minute of 06:00, whoever is entering samples, and entries are accepted
  meanwhile. A backlog delays its own plant's mail. On four cores, 600,000 flagged samples take 25
  to 45 seconds, and two such backlogs in a table of 1.8 million take nearly the whole minute. A
  larger load can make that one mail later than the minute.
- Each copy of the server makes four plants' mails at once, so it takes four backlogs on one morning
  to keep another plant's mail waiting.
- Each of a plant's chemists gets their own copy, unless they're removed before it's sent. While a
  plant has no chemist, its flagged samples wait for the next one.
- A flagged sample that's entered after its day's mail goes in the next one, under its own heading.
- A mail lists up to 1,000 samples, with the latest dates first, and says how many more there are.
- A copy is retried every few minutes if the relay is down, defers it or won't let us sign in, or
  gives a 5xx whose code says that the trouble isn't the mail's, such as `550 5.4.5` for a spent
  quota. One that may be about the mail, such as `550 5.1.1` or a plain 554, refuses the copy. That's
  logged, and the copy isn't tried again that day.
- A mail is sent once the relay has taken any chemist's copy. It's then never offered again, even to
  a chemist whose copy was refused.
- Each morning, a mail that the relay has taken for nobody goes to each of the plant's chemists who
  has no copy of it waiting. It keeps its own date and samples, and goes beside that morning's new
  mail. One that an earlier build gave up isn't sent.
- A copy that's waiting is still retried once another chemist has got theirs.
- A crash just after the relay takes or refuses a copy can have that copy offered again.
- After an upgrade from the first build, a retry of a sample that it stored can be stored twice,
  despite rule 6, and a mail that it delivered can be sent again.
