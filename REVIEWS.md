# Reviews

## 7 January 2027, at 2b4d6f9

Two bugs were found, and neither is in searching by ratio. No sample was lost, wrongly flagged or
shown to another plant.

### What was tried

All of it was on the running server, with Postgres 15.

- 1,500 drawn filters and sort orders, paged and counted, against exact fractions. They had ties,
  the closest ratios, no phosphate and numbers of up to 60 places. All agreed.
- Odd filters, parameters, numbers, times, names and time zones, and tables that start a microsecond
  from a sample. Also a database that isn't in UTC.
- Strangers, a removed account, and a chemist asking for another plant's samples and bands.
- 64 callers entering samples and setting tables at once, racing retries, and `kill -9` in the
  middle of 1,500 keyed entries. After a restart and retries, each was stored once.
- Searches, a trial and the mail on two million samples.
- Mail through a local TLS relay that took, deferred, refused, stalled on and dropped copies.

A mail was made due by setting its plant's `digest_due_at` to now. Offering a refused mail again the
next morning wasn't tried, and nor was a database from an earlier build.

### Bugs

**1. A plant that's loading old records gets no daily mail until the loading stops.**

- Input: a chemist enters 120,000 old flagged samples by `POST /samples`, which took three minutes,
  and one flagged sample from yesterday. They go on entering one old sample a second while the
  plant's mail falls due.
- Right answer: the mail goes within seconds of 06:00, with yesterday's sample. README.md says that
  it goes at 06:00, and has plants load their old records. NOTES.md provides for such a backlog, by
  listing 1,000 samples and counting the rest.
- What it did: no mail went for the six minutes that the entries lasted. The log kept saying
  `plant.digest_due_at is stuck at a row`. The mail went six seconds after the last entry. So a load
  that runs all day would keep yesterday's upsets from the chemist all day. Meanwhile, 12 entries at
  another plant each took one to two seconds.
- It happened with 237,000 flagged samples too, for all five minutes of entries. With 39,000 the
  mail was 5 to 17 seconds late, and with 8,000 it was on time.

**2. A name can have a character that shows as nothing.** This one is minor.

- Input: `POST /samples` with the `boiler` `"B1\u2800"`, or just `"\u2800"`. That's the blank Braille
  cell. `"B1\ufff9"`, which ends in a formatting character, does the same.
- Right answer: 400. NOTES.md says that a name has no invisible character, apart from joiners and
  selectors.
- What it did: 201. The sample seems to be B1's, but `boiler = "B1"` doesn't find it, and it can't
  be corrected.

### For the owner to decide

Each of these was seen. They're documented, or could be what you want, but could hurt a user.

- **A mistyped table can't be undone once it has judged a sample.** With a `ph_max` of 13.90 in place
  of 9.90, a sample at pH 12 wasn't flagged. Removing the table got 409, and so did a corrected one
  that starts before that sample. A late entry from that period then passed at pH 12 as well.
- **A refused mail is only logged.** The server's log says so, but no route does, and nobody else is
  mailed. A plant whose only chemist has a mistyped address hears of no upsets.
- **A `next` is accepted with the opposite sort order.** One from `sort=ratio`, sent with
  `sort=-ratio`, gave 200 and a last page that repeated one sample and left out three. So does one
  from `sort=taken_at` if the client forgets to repeat `sort`. With another field, it gets 400.
- **Names that look the same can be different boilers.** `Süd` was accepted with `ü` as one
  character, as two, and with a joiner after it. `boiler = "Süd"` counted one of the three.
- **Some ordinary names are refused.** `ボイラー　1`, with the Japanese space, and a name with a
  no-break space are told that they "must be one line of 1 to 100 characters, with no space at either
  end", which they are.
- **Two accounts can take every turn to search.** With four of the largest filters each, on two
  million samples, a third account's small search got 429 after 20 seconds. The database was still
  running those statements 20 seconds after their 504s. Entering a sample stayed quick.
- **`ratio > null` gets a 400 that doesn't name `ratio` or list its four comparisons.** NOTES.md
  allows that, but the ticket asked for them on any other use.
- **Sorting by `ratio_level` is alphabetical:** `high`, `low`, `undefined`, `within`. A filter that
  relies on that order is refused, but a sort order isn't.

## 7 January 2027, a second review, at 1972dfd

The code is as it was, so both bugs above are still open. The first is wider than it seemed, and
there are three new ones, all minor. No sample was lost, wrongly flagged or shown to another plant.

### What was tried

All of it was on the running server, with Postgres 15 and a local TLS relay.

- Offering a refused mail again the next morning, with two copies of the server, a `kill -9` and a
  change of chemists. Each mail reached the right chemists, once.
- Databases left by the builds at 26cf6af, 15f4c37 and 3027c89, with sent, deferred and refused
  mails, saved searches and keyed samples. Replies and the order by ratio were right.
- Cutting the connection at one commit in ten, during 2,000 entries through two copies and the mail
  for 200 plants, and then 20 seconds with no database. Each accepted sample was stored and mailed
  once.
- Refusals at each stage of SMTP, 30 deferred addresses among 30 good ones, and odd names in a mail.
- Paging by every field in both directions, on tied and odd values. Dates at midnight in seven time
  zones. Retries written in other ways, racing for the 200th saved search, and racing for a token.

A mail was made due by setting `digest_due_at` to now, and the next morning came by moving the
plant's time zone across the date line. Postgres itself wasn't restarted, and two different builds
weren't run at once.

### Bugs

**3. A plant's backlog holds up its mail after the load has ended, while other plants enter
samples.** This widens bug 1, so a fix needs trying on both.

- Input: 63 plants share the server. One has 600,000 old flagged samples, which were put in by SQL,
  and one from yesterday. It enters nothing more. As its mail falls due, ten other plants enter one
  ordinary sample a second between them.
- Right answer: the mail goes within seconds of 06:00, as README.md says. Nothing that this plant
  could do would release it.
- What it did: no mail went for the six minutes of entries, and the log kept saying
  `plant.digest_due_at is stuck at a row`. It went 15 seconds after they stopped. Another plant's
  mail, of one sample, was due at the same time and went 13 seconds late.
- With 300,000, entered by `POST /samples`, it was 76 seconds late among 60 plants, but only 8 among
  11. With two plants, after an `analyze`, 120,000 held it for all two minutes of entries. A million
  held it for all 100 seconds, at an entry every five, and the other plant's mail for 50 seconds.

**4. `contains` ignores the case of a boiler's name, but only for A to Z.**

- Input: enter samples for the boilers `B1`, `b1` and `Котёл 1`. Search for `boiler contains "b1"`,
  and for `boiler contains "котёл"`.
- Right answer: just `b1`, and nothing. README.md says that a name "matches only as it was typed,
  including its case". If ignoring case is wanted, the second should find `Котёл 1`.
- What it did: the first found both `b1` and `B1`, and the second nothing. `starts_with` and `like`,
  which README.md doesn't list, ignore ASCII case too.

**5. A retry is stored twice if the first try went to the first build.** This one and the next only
matter if a database from that build is still to be upgraded. The two later builds were fine.

- Input: on the build at 26cf6af, `POST /samples` with `idempotency-key: k`. Start today's build on
  that database, and send the same request again, seconds later.
- Right answer: the same sample, and a count of 1, by rule 6 of NOTES.md. README.md says that such a
  sample has no request hash, but not that a retry within the day is stored again.
- What it did: 201 with a new id, and a count of 2. The next mail listed the second one.

**6. A mail that the first build had delivered is sent again.**

- Input: on the build at 26cf6af, a plant has two chemists. The relay takes Bea's copy, and defers
  Ann's with 451. Start today's build, remove Ann, and wait for the next morning.
- Right answer: nothing more. NOTES.md says that once any copy is taken, a mail is "never offered
  again".
- What it did: Bea got the same day's mail again, with another Message-ID.

### For the owner to decide

Each of these was seen.

- **An address that's always deferred keeps a mail from a new chemist.** The only chemist's mailbox
  was full (452), so the admin added a second. She got the next day's mail, but not the waiting one.
  It's never given up, so it waits until that mailbox has room or its chemist is removed.
- **`date` compared with a time can leave out a whole day.** At a plant in Chicago, with a sample
  from 08:00 on 1 March, `date >= 2026-03-01T00:00:00-06:00` counted 0, since the date is taken as
  midnight UTC. NOTES.md only gives that rule for a plain date compared with `taken_at`.
- **A mistyped sample stays in every search.** One with 50 for 5000 µg/L of phosphate has a ratio of
  297.430, and heads the month's highest ratios. Not even the admin can correct or withdraw it.
- **A fault in the relay's setup can cost every plant a day.** `554 Relay access denied`, or a 550
  for the sender, counts as a refusal, so the mail isn't tried again that day even if that's mended
  at 06:05. But `550 5.4.5`, for a spent quota, is retried in five minutes, though NOTES.md says that
  any other 5xx refuses the copy.
