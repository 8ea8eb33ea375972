# Reviews

## 7 January 2027, at 2b4d6f9

Two bugs were found, and neither is in searching by ratio. No sample was lost, wrongly flagged or
shown to another plant.

### What was tried

All of it was on the running server, with Postgres 15.

- 1,500 drawn filters and sort orders, paged and counted, against exact fractions. They had ties,
  the closest ratios, no phosphate and numbers of up to 60 places. All agreed.
- Odd filters, parameters, numbers, times, names and time zones, and tables that start a microsecond
  from a sample. Also a database that isn't in UTC.
- Strangers, a removed account, and a chemist asking for another plant's samples and bands.
- 64 callers entering samples and setting tables at once, racing retries, and `kill -9` in the
  middle of 1,500 keyed entries. After a restart and retries, each was stored once.
- Searches, a trial and the mail on two million samples.
- Mail through a local TLS relay that took, deferred, refused, stalled on and dropped copies.

A mail was made due by setting its plant's `digest_due_at` to now. Offering a refused mail again the
next morning wasn't tried, and nor was a database from an earlier build.

### Bugs

**1. A plant that's loading old records gets no daily mail until the loading stops.**

- Input: a chemist enters 120,000 old flagged samples by `POST /samples`, which took three minutes,
  and one flagged sample from yesterday. They go on entering one old sample a second while the
  plant's mail falls due.
- Right answer: the mail goes within seconds of 06:00, with yesterday's sample. README.md says that
  it goes at 06:00, and has plants load their old records. NOTES.md provides for such a backlog, by
  listing 1,000 samples and counting the rest.
- What it did: no mail went for the six minutes that the entries lasted. The log kept saying
  `plant.digest_due_at is stuck at a row`. The mail went six seconds after the last entry. So a load
  that runs all day would keep yesterday's upsets from the chemist all day. Meanwhile, 12 entries at
  another plant each took one to two seconds.
- It happened with 237,000 flagged samples too, for all five minutes of entries. With 39,000 the
  mail was 5 to 17 seconds late, and with 8,000 it was on time.

**2. A name can have a character that shows as nothing.** This one is minor.

- Input: `POST /samples` with the `boiler` `"B1\u2800"`, or just `"\u2800"`. That's the blank Braille
  cell. `"B1\ufff9"`, which ends in a formatting character, does the same.
- Right answer: 400. NOTES.md says that a name has no invisible character, apart from joiners and
  selectors.
- What it did: 201. The sample seems to be B1's, but `boiler = "B1"` doesn't find it, and it can't
  be corrected.

### For the owner to decide

Each of these was seen. They're documented, or could be what you want, but could hurt a user.

- **A mistyped table can't be undone once it has judged a sample.** With a `ph_max` of 13.90 in place
  of 9.90, a sample at pH 12 wasn't flagged. Removing the table got 409, and so did a corrected one
  that starts before that sample. A late entry from that period then passed at pH 12 as well.
- **A refused mail is only logged.** The server's log says so, but no route does, and nobody else is
  mailed. A plant whose only chemist has a mistyped address hears of no upsets.
- **A `next` is accepted with the opposite sort order.** One from `sort=ratio`, sent with
  `sort=-ratio`, gave 200 and a last page that repeated one sample and left out three. So does one
  from `sort=taken_at` if the client forgets to repeat `sort`. With another field, it gets 400.
- **Names that look the same can be different boilers.** `Süd` was accepted with `ü` as one
  character, as two, and with a joiner after it. `boiler = "Süd"` counted one of the three.
- **Some ordinary names are refused.** `ボイラー　1`, with the Japanese space, and a name with a
  no-break space are told that they "must be one line of 1 to 100 characters, with no space at either
  end", which they are.
- **Two accounts can take every turn to search.** With four of the largest filters each, on two
  million samples, a third account's small search got 429 after 20 seconds. The database was still
  running those statements 20 seconds after their 504s. Entering a sample stayed quick.
- **`ratio > null` gets a 400 that doesn't name `ratio` or list its four comparisons.** NOTES.md
  allows that, but the ticket asked for them on any other use.
- **Sorting by `ratio_level` is alphabetical:** `high`, `low`, `undefined`, `within`. A filter that
  relies on that order is refused, but a sort order isn't.
