# Notes

## Open questions for the owner

None.

## Rules that must always hold

1. My sample is flagged exactly when its ratio or its pH is outside its band, or it has no ratio. A
   value that's exactly on a limit is inside.
2. The ratio that's judged, filtered by or sorted by is the exact fraction, whichever build stored
   the sample. Rounding only changes what I'm shown.
3. My sample's band comes from the table in force at my plant when it was taken, and never changes,
   even if a table is being set or removed as I enter it. It's the band of the bracket that its drum
   pressure is in, and on a boundary it's the higher bracket's.
4. Under any accepted table, more pressure never gives a wider band, and a ratio over 3 or a pH of 7
   or less is flagged.
5. As a chemist, I never see, count or add another plant's samples, see its bands, or change any
   bands. Corporate staff see every plant.
6. A sample that was accepted is kept as I entered it, and a retry with the same idempotency key
   doesn't store it twice.
7. A search with an unknown parameter or level is refused, and never answered as if I'd asked
   something else.
8. When I page through a search, I get each matching sample once, in order, and as many as its count
   says, or I'm refused.
9. Each flagged sample of my plant is listed or counted in exactly one day's mail, even after an
   outage or if it's entered as that mail falls due. Until the relay has taken it for one of my
   plant's chemists, that mail is never given up, and each of them is offered it by the next
   morning. Nobody outside the plant is mailed it.

## Other rules

### Samples

- Concentrations are 0 to 1,000,000,000 µg/L, and pressure is a whole number of kPa up to 100,000.
  pH is 0 to 14, and one with more than two decimal places is refused, and never rounded.
- `taken_at` needs an offset from UTC, and can't be before 1900 or over five minutes ahead. It's
  kept to the microsecond.
- For a day, an idempotency key gets 409 `key_reused` with a different sample. After that it's free,
  but the same chemist's key with the same values is always a retry, however its JSON is written.
- A sample's id is the millisecond that it was entered and three random digits. One that an earlier
  build numbered keeps its number, since mails have quoted it.

### Names, plants and accounts

- A new name, or a table's `reason`, is one line of up to 100 characters, with no space at either
  end. It can't have the blank Braille cell (U+2800), a formatting character (category Cf), or any
  other that Unicode says to leave unseen. But the joiners (U+200C and U+200D), and the selectors
  that some scripts and emoji need, may follow any character that isn't ASCII.
- A stored name that would now be refused is still shown, found and mailed. A request to store it
  gets 400, even as a retry.
- A boiler is just a name on a sample, so a typo makes a new one. So does a name that only looks the
  same, as with a Cyrillic letter for a Latin one, or an accent that's typed separately.
- A plant's id is up to 40 lower-case letters, digits or hyphens. A plant can't be changed or
  removed. To change an account, remove it and add another. Its samples stay. An engineer gets a
  chemist's account or a corporate one, since there's no read-only account for a single plant.
- Another plant's sample, or someone else's saved search, gets 404. A chemist who tries to set or
  remove a table gets 403, whichever plant they name.
- A chemist may guess how busy other plants are. A search can take longer when they have more
  samples. The ids of accounts, saved searches and tables count everyone's, as do those of samples
  that an earlier build numbered.

### Tables of bands

- A table has 1 to 20 brackets. Ratio limits are above 0 and at most 3.00, and pH limits are above
  7.00 and at most 14.00, with up to two decimal places.
- `effective_from` is written like `taken_at`, and can be any time from 1900 to the end of 9999.
  Two starts are the same if they're the same instant, whatever their offsets.
- A removed table leaves no record, and the one before it stays in force for longer.
- A trial compares the brackets with each sample's stored flag, whichever table gave it that. Its
  filter is applied to the stored values too.

### Searches

- Like a search, a trial and `GET /bands` refuse a query parameter that isn't theirs, and name it.
  Other routes ignore one. A count ignores the `sort`, `limit` and `after` that it takes.
- A plain date that's compared with `taken_at` means midnight UTC. A number that's compared with
  `ratio` isn't rounded, however many places it has. An unknown plant or boiler matches nothing.
- A filter with several mistakes gets one 400, for the first of these: text that can't be read, such
  as `ratio > null`, then a misuse of `ratio`, of the leftmost level or of `date`, and then an
  unknown field.
- A search that couldn't be run can't be saved. One that an earlier build saved gets 400 when it's
  run, and can still be listed and deleted.
- Levels are sorted alphabetically. Samples that a sort order leaves tied go by id, in the direction
  of its last field.
- A `next` gets 400 if the sort order differs in any field or direction, even `taken_at,id` for
  `taken_at`, or if it's from a build that didn't check that. It isn't tied to its filter.
- A page has up to 200 samples, or 100 of anything else. An account may save 200 searches, each with
  its own name and a filter of up to 4,000 bytes.
- Each copy of the server runs eight pages, counts or trials at once, and four for one account, so
  two accounts can take every turn. The rest wait, and get 429 after 20 seconds. One that takes over
  30 seconds in all gets 504.

### The daily mail

- A mail goes within a minute of 06:00, whoever is entering samples, and entries are accepted
  meanwhile. A plant's first is the morning after it's added, and one that's overdue when the server
  starts is sent at once.
- A backlog delays its own plant's mail. On four cores, 600,000 flagged samples take 25 to 45
  seconds, and two such backlogs in a table of 1.8 million take nearly the whole minute. A larger
  load can take longer. Each copy of the server makes four plants' mails at once, so it takes four
  backlogs on one morning to keep another plant's mail waiting.
- A mail lists up to 1,000 samples, with the latest dates first, and says how many more there are. A
  flagged sample that's entered after its day's mail goes in the next one.
- Each of a plant's chemists gets their own copy, unless they're removed before it's sent. While a
  plant has no chemist, its flagged samples wait for the next one.
- A copy is retried every few minutes if the relay is down, defers it or won't let us sign in, or
  gives a 5xx whose code says that the trouble isn't the mail's, such as `550 5.4.5` for a spent
  quota. A 5xx that may be about the mail, such as `550 5.1.1` or a plain 554, refuses the copy.
  That's logged, and the copy isn't tried again that day.
- Each morning, a mail that the relay has taken for nobody goes to each chemist who has no copy of
  it waiting. It keeps its own date and samples, and goes beside that morning's new mail.
- Once the relay has taken any copy, the mail is never offered again, even to a chemist whose copy
  was refused. A copy that's already waiting is still retried.
- A crash just after the relay takes or refuses a copy can have that copy offered again.

### Running the server

- `/healthz` says that the server is up, even while the database isn't.
- After an upgrade from the first build, a retry of a sample that it stored can be stored twice,
  despite rule 6, and a mail that it delivered can be sent again. A mail that any earlier build gave
  up isn't sent.
