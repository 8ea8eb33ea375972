# Phosphate Control Records

Power plants dose their drum boilers with phosphate. The water is safe only while its sodium-to-phosphate ratio and its pH are both inside a band, which narrows as the drum pressure rises.

This is an HTTP service on Postgres that keeps those water tests for many plants. A plant's chemist enters each sample, and the service flags it if it's out of band. Engineers search the samples to trace upsets, and each morning the chemists are mailed the previous day's flagged ones. A chemist sees only their own plant, while corporate staff and the admin see them all.

## Trying it

You need Stet, Postgres 14 or later, curl and openssl. Paste this into bash, in the project's folder. It builds the server and starts it on a new development database. It then adds a plant and its chemist Ann, who enters a sample.

```sh
export ADMIN_TOKEN=$(openssl rand -hex 16) SMTP=log MAIL_FROM=records@example.com
stet build
kit/bin/with-database tmp/main &
curl -s -o /dev/null --retry 60 --retry-delay 1 --retry-connrefused 127.0.0.1:8080/healthz

as() { curl -sS -H "Authorization: Bearer $1" "127.0.0.1:8080$2" "${@:3}"; echo; }
as $ADMIN_TOKEN /plants --json '{"id":"north","name":"North Station","time_zone":"America/Chicago"}'
as $ADMIN_TOKEN /accounts --json '{"role":"chemist","name":"Ann","plant":"north","email":"ann@example.com"}'
ANN=$(as $ADMIN_TOKEN /accounts/2/token -X POST | cut -d'"' -f4)

as $ANN /samples --json '{"boiler":"B1","taken_at":"2026-03-01T08:00:00-06:00",
  "sodium_ug_l":3600,"phosphate_ug_l":5000,"ph":9.4,"pressure_kpa":12000}'
```

The reply shows that the sample is flagged, because its ratio of 2.974 is above the limit of 2.80:

```json
{"id":1799355029929398,"plant":"north","boiler":"B1","taken_at":"2026-03-01T14:00:00.000Z",
 "date":"2026-03-01","entered_by":2,"sodium_ug_l":3600,"phosphate_ug_l":5000,"ph":9.40,
 "pressure_kpa":12000,"ratio":2.974,"band_table":0,"ratio_min":2.30,"ratio_max":2.80,
 "ph_min":9.10,"ph_max":9.90,"ratio_level":"high","ph_level":"within","out_of_band":true}
```

At 06:00 the next morning, by the plant's clocks, Ann is mailed it. With `SMTP=log`, the server prints the mail instead of sending it. For a sample entered on 7 January 2027, it reads:

```text
Subject: North Station, 2027-01-07: 1 sample out of band

These samples at North Station were out of band. Times are in America/Chicago.

Taken earlier, and not mailed before:
- Sample 1799355029929398, boiler B1, 2026-03-01 08:00, 12000 kPa: ratio 2.974 is HIGH (2.30 to 2.80), pH 9.40 is in band (9.10 to 9.90)
```

Samples that were taken on the mail's own date come first, under their own heading. A plant with nothing to report gets no mail.

The examples below go on from this one. When you're done, `kill $!` stops the server.

## Searching

These list the upsets since March, find that month's ten highest ratios, and save and count a search:

```sh
as $ANN /samples -G -d sort=boiler,-date --data-urlencode 'filter=out_of_band and date >= 2026-03-01'
as $ANN /samples -G -d sort=-ratio -d limit=10 \
  --data-urlencode 'filter=date >= 2026-03-01 and date < 2026-04-01 and ratio >= 0'
as $ANN /searches --json '{"name":"B1 upsets","filter":"out_of_band and boiler = \"B1\""}'
as $ANN /searches/1/count
```

A filter compares fields by `=`, `!=`, `<`, `<=`, `>`, `>=` or `in (…)`, and joins those with `and`, `or`, `not` and parentheses. A sort order is a list of fields, with a minus for descending, and is `-taken_at` by default. Both can use any field of a sample's reply. Some fields have rules of their own, and a filter that breaks one gets a 400 that says what's allowed.

- **`boiler` and `plant`** also take `contains`, `starts_with` and `like`, where `%` matches any text and `_` any one character. Those three ignore the case of A to Z, though not of other letters. `=` and `in` match a name only in its own case.
- **`ratio`** is rounded in a reply, but a search uses the exact fraction, as the flag does. So `ratio > 2.8` can find one that's shown as 2.800. It takes only `<`, `<=`, `>` and `>=`, with a number or a numeric field. A sample with no phosphate has a null ratio, which sorts last in both directions. Every comparison with it is false, so the example's `ratio >= 0` leaves those samples out, and `not (ratio >= 0)` finds them.
- **`ratio_level` and `ph_level`** are `"low"`, `"within"` or `"high"`, and `ratio_level` is `"undefined"` when there's no phosphate. They take only `=`, `!=` and `in`, with those values.
- **`date`** is the date at the plant. Compare it with a plain date such as `2026-03-01`, and not with a time or with `taken_at`.

A list has `items` and, unless it's the last page, a `next`. Send that back as `after`, with the same sort order, to get the next page. `limit` makes a page shorter.

## Setting a plant's bands

A sample is flagged if its ratio or its pH is outside the band for its drum pressure, or if it has no phosphate. The ratio is (sodium / 22.990) / (phosphate / 94.971), with phosphate measured as PO4.

Each plant has its own tables of bands. **Until its first one starts, these stand-ins apply. They aren't from a standard,** so set a table before you rely on a flag.

| Drum pressure, kPa gauge | Na:PO4 molar ratio | pH |
|-|-|-|
| under 6,000 | 2.20 to 3.00 | 9.00 to 10.50 |
| 6,000 to 9,999 | 2.30 to 2.90 | 9.10 to 10.20 |
| 10,000 to 13,999 | 2.30 to 2.80 | 9.10 to 9.90 |
| 14,000 to 17,999 | 2.40 to 2.70 | 9.10 to 9.70 |
| 18,000 and over | 2.40 to 2.60 | 9.20 to 9.50 |

This tries two pressure brackets on the plant's stored samples, and then sets them as a table:

```sh
BRACKETS='[
  {"from_kpa":0,"band":{"ratio_min":2.60,"ratio_max":3.00,"ph_min":9.80,"ph_max":10.60}},
  {"from_kpa":11000,"band":{"ratio_min":2.70,"ratio_max":3.00,"ph_min":9.20,"ph_max":9.80}}]'
as $ADMIN_TOKEN /plants/north/bands/trial --json '{"brackets":'"$BRACKETS"'}'
as $ADMIN_TOKEN /plants/north/bands --json '{"effective_from":"2026-04-01T00:00:00-05:00",
  "reason":"New treatment","brackets":'"$BRACKETS"'}'
as $ANN /bands
```

The first bracket is from 0 kPa, and each later one is from a higher pressure. A band may slide as the pressure rises, but neither of its ranges may get wider.

A table is in force from its `effective_from` until the plant's next one starts, and can't be edited. A sample is judged by the table in force when it was taken, and is never judged again. Its `band_table` is that table's id, or 0 for the stand-ins. So load a plant's old limits before its old records.

## The API

Every route but `GET /healthz` needs a bearer token.

| Route | Who | What it does |
|-|-|-|
| `POST /plants` | admin | Adds a plant, with an `id`, a `name` and a `time_zone`, which is UTC by default. |
| `GET /plants` | any account | Lists the plants. |
| `POST /accounts` | admin | Adds an account, with a `name` and a `role` of `corporate` or `chemist`. A chemist also has a `plant` and an `email`. |
| `GET /accounts`, `DELETE /accounts/:id` | admin | Lists the accounts, or removes one. |
| `POST /accounts/:id/token` | admin | Gives out a new token, which ends the last one. |
| `POST /samples` | chemist | Adds a sample to their plant. Send an `idempotency-key` header to make a retry safe. |
| `GET /samples`, `GET /samples/count` | any account | Lists or counts samples. Both take `filter`, `sort`, `limit` and `after`. |
| `GET /samples/:id` | any account | Shows one sample. |
| `POST /searches`, `GET /searches`, `DELETE /searches/:id` | any account | Saves, lists or deletes their own searches. Each has a `name`, a `filter` and an optional `sort`. |
| `GET /searches/:id/samples`, `GET /searches/:id/count` | its owner | Runs a saved search. Both take `limit` and `after`. |
| `GET /bands` | any account | Shows the brackets in force for `plant` and `at`, which default to a chemist's own plant and now. With no plant, it shows the stand-ins. |
| `GET /plants/:id/bands` | any account | Lists the plant's tables, earliest start first, with who set each and when. |
| `POST /plants/:id/bands/trial` | any account | Takes `brackets` and an optional `filter`. Counts the plant's `samples` that match, and how many would be `newly_flagged` and `newly_cleared`. |
| `POST /plants/:id/bands` | corporate, admin | Sets a table. It gets 409 `start_taken` if another starts then, or else 409 `samples_in_the_way` if it would be in force for stored samples, with the latest one's `taken_at`. |
| `DELETE /plants/:id/bands/:table` | corporate, admin | Removes a table. It gets 409 `table_in_use` if that has judged a sample. |

NOTES.md has the limits and the finer rules, including what happens when a mail can't be delivered.

## Settings

| Variable | What it is |
|-|-|
| `ADMIN_TOKEN` | The admin's bearer token, of at least 16 bytes |
| `DATABASE_URL` | The database, which several copies of the server may share. The server creates its tables |
| `SMTP`, `SMTP_LOGIN` | A TLS mail relay as `host:port`, and if it needs one, a login as `user:password@host` |
| `MAIL_FROM` | The address that mail comes from |
| `HOST`, `PORT`, `HOSTS` | Where it listens, which is 127.0.0.1:8080 by default, and the names that it answers to |

## What's proved, and what's only tested

`stet prove --thorough` checks the proofs, and `stet test --thorough --scripts` runs the tests.

### Proved

These hold for every reading and every table that the service accepts.

- **The flag is right.** A sample is flagged exactly when its exact ratio or its pH is outside its band, or it has no phosphate, and its levels say which way. A ratio over 3, or a pH of 7 or less, is always flagged. The ratio that's shown is the nearest thousandth, with a half rounded up. Judging never overflows or panics.
- **The band is right.** It's that of the bracket that the pressure is in, and on a boundary it's the higher one's. More pressure never widens it, and under the stand-ins it never clears a flag. Brackets whose count and limits are in range are accepted exactly when they start at 0 and rise, each minimum is below its maximum, and no range widens.
- **A sample is kept as it was entered.** The record that's handed to the database has the chemist's plant and account, the boiler, time and reading that they entered, and the verdict of the table that was looked up for it. Turning a record into a reply doesn't change it or judge it again.
- **Searching by ratio loses no precision.** A search goes by a ratio's first 18 decimal places. Those put any two ratios in their exact order, and compare with a numeric field as the exact ratio would.
- **A chemist's search asks only for their own plant's samples.** The function that looks up tables of bands refuses them any other plant's, and they never pass the check that's needed to set or remove a table.
- **Each copy of a mail goes to one address,** which was read from the database, and only that plant's chemists and samples are asked for. A copy counts as taken only if the relay took it, and as refused only if it was refused.

The proofs stop at SQL and at JSON. They show what the database is asked for, but not what it then does. Nor do they show that a valid request is accepted, or that a mail is ever sent.

### Checked at run time

The database refuses any program's write that would break one of these rules, though whoever owns the tables can still truncate them or drop a rule.

- A sample's flag and levels agree with its reading and its band, and a chemist of its own plant entered it.
- A sample has the band that was in force for its plant, time and pressure. A table is never edited, doesn't share its start with another of its plant's, and can't come or go under a stored sample. Writes that overlap have to be serializable for this, as the server's are.
- A sample is never changed or deleted, apart from being marked, once, with the mail that it's in.
- No two samples have the same hash of a request, which is what stops a retry being stored twice.

The server also checks that each sample that it shows to a chemist, or counts for one, is of their plant, and fails the request if it isn't. That check is proved to let no other plant's through, if the database reports each row's plant truly. The daily mail has no such check.

### Only tested

The rest is tested, and not proved:

- Sign-in, which requests and names are accepted, retries, a sample's `date`, and that a sample is read back as it was stored, including after an upgrade.
- That a chemist learns nothing of another plant's samples or bands from any route, even by an id, a count or a refusal. NOTES.md says what they can still guess.
- Filters, sorting, paging, counts, saved searches and trials, including the database's own arithmetic on ratios, and that a number in a filter is compared exactly. Tests compare searches by ratio and trials with exact fractions.
- Setting and removing tables, even as a sample is being entered.
- That slow searches don't hold up new samples, and that one account's don't hold up another's. It's proved only that each search waits for a turn.
- Which samples the daily mail has, whom it reaches and when, through crashes, outages, refusals and changes of chemists. The tests' relays are fakes.

Two checks take minutes, so they're run by hand, as their first lines show. slow/backlog.py times the mail with a backlog of 600,000 samples, and slow/relay.py checks which of a relay's refusals are retried.
