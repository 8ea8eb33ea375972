# Phosphate Control Records

An HTTP service on Postgres that stores boiler water tests for many plants. It flags each sample whose sodium-to-phosphate ratio or pH is outside the band for its drum pressure, answers filtered and sorted queries, and mails each plant's chemists the previous day's flagged samples.

Each plant has its own tables of bands. **Until its first one starts, these stand-ins apply,** and they aren't from a standard, so [set a table](#setting-a-plants-bands) before real use. NOTES.md has the other rules and limits.

| Drum pressure, kPa gauge | Na:PO4 molar ratio | pH |
|-|-|-|
| under 6,000 | 2.20 to 3.00 | 9.00 to 10.50 |
| 6,000 to 9,999 | 2.30 to 2.90 | 9.10 to 10.20 |
| 10,000 to 13,999 | 2.30 to 2.80 | 9.10 to 9.90 |
| 14,000 to 17,999 | 2.40 to 2.70 | 9.10 to 9.70 |
| 18,000 and over | 2.40 to 2.60 | 9.20 to 9.50 |

The ratio is (sodium / 22.990) / (phosphate / 94.971), with phosphate measured as PO4.

## Running it

Postgres 14 or later has to be installed. This builds the server, and runs it on a development database, with mail printed to the log:

    export ADMIN_TOKEN=$(openssl rand -hex 16) SMTP=log MAIL_FROM=records@example.com
    stet build
    kit/bin/with-database tmp/main &

| Setting | |
|-|-|
| `ADMIN_TOKEN` | The admin's bearer token, of at least 16 bytes |
| `DATABASE_URL` | The database, which several copies may share. The server creates its tables |
| `SMTP`, `SMTP_LOGIN` | A TLS mail relay as `host:port`, and if it needs one, a login as `user:password@host` |
| `MAIL_FROM` | The address that mail comes from |
| `HOST`, `PORT`, `HOSTS` | Where it listens, which is 127.0.0.1:8080 by default, and the names that it answers to |

Add a plant and its chemist, enter a sample, and look for upsets:

    as() { curl -sS -H "Authorization: Bearer $1" "127.0.0.1:8080$2" "${@:3}"; echo; }
    as $ADMIN_TOKEN /plants --json '{"id":"north","name":"North Station","time_zone":"America/Chicago"}'
    as $ADMIN_TOKEN /accounts --json '{"role":"chemist","name":"Ann","plant":"north","email":"ann@example.com"}'
    ANN=$(as $ADMIN_TOKEN /accounts/2/token -X POST | cut -d'"' -f4)

    as $ANN /samples --json '{"boiler":"B1","taken_at":"2026-03-01T08:00:00-06:00",
      "sodium_ug_l":3600,"phosphate_ug_l":5000,"ph":9.4,"pressure_kpa":12000}'
    as $ANN /samples -G -d sort=boiler,-date --data-urlencode 'filter=out_of_band and date >= 2026-03-01'
    as $ANN /searches --json '{"name":"B1 upsets","filter":"out_of_band and boiler = \"B1\""}'
    as $ANN /searches/1/count

Find a month's ten highest ratios. `ratio >= 0` leaves out samples that have none, which would otherwise fill up a short list:

    as $ANN /samples -G -d sort=-ratio -d limit=10 \
      --data-urlencode 'filter=date >= 2026-03-01 and date < 2026-04-01 and ratio >= 0'

## Setting a plant's bands

Try the brackets on the plant's stored samples, and then set them, as corporate staff or the admin:

    BRACKETS='[
      {"from_kpa":0,"band":{"ratio_min":2.60,"ratio_max":3.00,"ph_min":9.80,"ph_max":10.60}},
      {"from_kpa":11000,"band":{"ratio_min":2.70,"ratio_max":3.00,"ph_min":9.20,"ph_max":9.80}}]'
    as $ADMIN_TOKEN /plants/north/bands/trial --json '{"brackets":'"$BRACKETS"'}'
    as $ADMIN_TOKEN /plants/north/bands --json '{"effective_from":"2026-04-01T00:00:00-05:00",
      "reason":"New treatment","brackets":'"$BRACKETS"'}'
    as $ANN /bands

A table has 1 to 20 brackets. The first is from 0 kPa, and each later one is from a higher pressure. Ratio limits are above 0 and at most 3.00, and pH limits are above 7.00 and at most 14.00, with up to two decimal places. Each minimum is below its maximum. A band may slide, but neither range may be wider than in the bracket before.

A table is in force from its `effective_from`, which may be in the future, until the plant's next one starts. A sample is judged by the table in force when it was taken, and is never judged again. So load a plant's old limits before its old records. A table can't be edited, and these get 409:

| `code` | |
|-|-|
| `start_taken` | Setting a table that starts when another of the plant's does |
| `samples_in_the_way` | Setting one that would be in force for a stored sample. The reply has the latest one's `taken_at` |
| `table_in_use` | Removing one that has judged a sample |

## The API

| Route | Who | |
|-|-|-|
| `POST /plants` | admin | `id`, `name`, and a `time_zone`, which is UTC by default |
| `POST /accounts` | admin | `name`, and a `role` of `corporate` or `chemist`. A chemist has a `plant` and an `email` |
| `GET /accounts`, `DELETE /accounts/:id` | admin | |
| `POST /accounts/:id/token` | admin | A new token, which ends the last one |
| `POST /samples` | chemist | Adds a sample to their plant. Send an `idempotency-key` header to make a retry safe |
| `GET /samples`, `GET /samples/count` | any account | These take `filter`, `sort`, `limit` and `after` |
| `GET /samples/:id`, `GET /plants` | any account | |
| `POST /plants/:id/bands` | corporate, admin | `effective_from`, `reason` and `brackets`. The reply adds `id`, `set_by` and `set_at` |
| `DELETE /plants/:id/bands/:table` | corporate, admin | |
| `GET /plants/:id/bands` | any account | The plant's tables, earliest start first |
| `POST /plants/:id/bands/trial` | any account | `brackets` and an optional `filter`. Counts the plant's `samples` that match, and how many would be `newly_flagged` and `newly_cleared` |
| `GET /bands` | any account | The brackets in force. It takes only `plant` and `at`, which default to a chemist's own plant and now. Anyone else who names no plant gets the stand-ins |
| `POST /searches`, `GET /searches`, `DELETE /searches/:id` | any account | Their own saved searches, each with a `name`, a `filter` and an optional `sort` |
| `GET /searches/:id/samples`, `GET /searches/:id/count` | its owner | Runs a saved search. These take `limit` and `after` |
| `GET /healthz` | anyone | |

A chemist sees their own plant. Corporate staff and the admin see every plant. A list has `items` and, unless it's the last page, a `next` to send back as `after`. A search's `next` gets 400 with a sort order that differs in any field or direction, and leaving out `sort` is the same as `-taken_at`. `limit` makes a page shorter. A search with any other parameter gets a 400 that names it. A count ignores `sort`, `limit` and `after` where it takes them, so it can be given a list's query. Searches and trials take turns, and one that has waited 20 seconds gets 429.

A filter has `=`, `!=`, `<`, `<=`, `>`, `>=`, `in (…)`, `contains`, `and`, `or`, `not` and parentheses, as in `plant = "north" and (ph < 9 or ratio_level = "high")`. A sort order is a list of fields, with a minus for descending, and is `-taken_at` by default. Both can use these fields:

- `id`, `plant`, `boiler`, `taken_at`, `date` (at the plant) and `entered_by`
- `sodium_ug_l`, `phosphate_ug_l`, `ph`, `pressure_kpa` and `ratio`
- `ratio_min`, `ratio_max`, `ph_min` and `ph_max`, which are the sample's band
- `band_table`, which is the id of the table that judged it, or 0 for the stand-ins
- `out_of_band`, and `ratio_level` and `ph_level`, which are `low`, `within` or `high`. With no phosphate, `ratio_level` is `undefined` and `ratio` is null

A new name, or a table's `reason`, is one line of up to 100 characters, with no space at either end. It can't have the blank Braille cell (U+2800), any of Unicode's formatting characters (category Cf), or any other that Unicode says to leave unseen. The exceptions are the joiners (U+200C and U+200D) and the selectors that some scripts and emoji need, which may follow any character that isn't ASCII. Names that are already stored are still shown, found and mailed.

Other names can still look alike, as `B1` does with a Latin or a Cyrillic first letter. A boiler's name matches only as it was typed, including its case and how its accents were typed. So `é` as one character doesn't match `e` followed by a separate accent.

`date` can't be compared with a time or with `taken_at`, on either side or by `in`. That gets a 400, so compare it with a plain date such as `2026-03-01`, or use `taken_at`.

A level can only be compared by `=`, `!=` or `in`, with its own values in lower case. Any other comparison gets a 400 that lists them.

A sample's `ratio` is rounded for display, but filters and sort orders use the exact fraction, as the flag does. So one that's shown as 2.800 can be `high` for a limit of 2.80, and then `ratio > 2.8` finds it. `ratio` can only be compared by `<`, `<=`, `>` or `>=`, with a number or a numeric field, on either side. Any other use gets a 400 that lists those. For a sample with no ratio, every such comparison is false and `not` of one is true. Those samples sort after the rest, by both `ratio` and `-ratio`.

The mail goes out within a minute of 06:00 by the plant's clocks, if there's anything to report, even while old records are being loaded. NOTES.md says how large a backlog that allows. Until the relay has taken some chemist's copy, it goes out again each morning, to each of the plant's chemists who has no copy waiting.

## What's proved, and what's tested

### Proved

Of judging (src/chemistry.stet), for every reading and all brackets that the service accepts:

- A sample is flagged exactly when its exact ratio or its pH is outside its band, or it has no phosphate. Its levels say which way.
- Its band is that of the bracket that its pressure is in, and on a boundary it's the higher bracket's. Every pressure has a bracket.
- More pressure never makes either range wider. Under the stand-ins, water that's flagged at one pressure is also flagged at every higher one.
- A ratio over 3, or a pH of 7 or less, is always flagged.
- The ratio that's shown is the nearest thousandth, with a half rounded up.
- Judging never overflows or panics.
- A table's brackets are accepted, unchanged, exactly when they start at 0 and rise, each minimum is below its maximum, and no range is wider than the one before. Before that, a request is refused if it has a limit that's out of range, or too few or too many brackets, which is only tested.

Of storing and showing a sample (src/samples.stet):

- The record that's handed to the database has the boiler, time and reading that were entered, the band, levels and flag that judging gives them, and the chemist's own plant and account. Its `date` is only tested.
- A sample is judged by the table that was looked up for its plant and its time, and its `band_table` is that table's id. If none was found, it's judged by the stand-ins, and its `band_table` is 0. That the lookup finds the right table is checked at run time.
- Turning a record into a reply keeps its values, `band_table`, band, levels and flag, and doesn't judge it again. That each route and the mail show the stored record is only tested.

Of searching by ratio (src/ratio_keys.stet), for all concentrations that the service accepts:

- A search goes by a ratio's first 18 decimal places. Those put any two ratios in their exact order, and tie them only if they're equal.
- Comparing those places with a numeric field, such as `ratio_max`, gives the same answer as the exact ratio would.
- The rest is only tested: that the database works out those same places, that a number written in a filter is compared exactly, and what a search does with a sample that has no ratio.

Of keeping plants apart (src/access.stet, src/queries.stet and src/digests.stet):

- A chemist has access to just their account's plant, and any other account to every plant.
- A chemist's filters, pages and counts start from a query for their own plant's samples.
- The function that looks up tables of bands for a chemist asks for their own plant's, and refuses any other plant. That each route uses it is only tested.
- A chemist never passes the check for corporate staff, which is needed to set or remove a table.
- Each copy of a plant's mail goes to one address, which was read from the database. Only that plant's chemists and samples are asked for. That the address is one of those chemists', and that the mail lists those samples, are only tested.

Of sending a chemist's copy of the mail (src/digests.stet):

- A copy never counts as taken unless the relay took it, or as refused unless it was refused. That either outcome is recorded, so that the copy isn't sent over and over, is only tested. So is offering a mail again when nobody has got it.

**The proofs stop at SQL and at JSON.** They show what the database is asked for, but not what its SQL does. So they don't show that the query for a plant's samples picks out just that plant, that a token finds the right account, or that a record is written and read back unchanged. Nor do they show that a valid request is accepted, or that a mail is ever sent. They cover the functions that are there today, so a new function in src/access.stet could hand out any plant's data.

### Checked at run time

The database refuses a write, from any route, job or other program, unless these hold (src/database.stet):

- A sample's flag and both of its levels agree with its stored reading and band.
- A new sample has the id of the table in force at its plant when it was taken, or else 0, and that table's or the stand-ins' band for its pressure.
- A table is never edited, and isn't added or deleted if it's in force for a stored sample. If two writes overlap, this check and the one above only hold when both are serializable transactions, as all of the server's are.
- No two of a plant's tables share a start.
- A sample was entered by a chemist of its own plant.
- A sample is never changed or deleted, apart from being marked, once, with the daily mail that it's in. Whoever owns the tables can still truncate them or drop a rule.
- No two samples have the same request hash, which is what stops a retry being stored twice. That the hash is made from the chemist, the idempotency key and the values is only tested. A sample has none if it was entered without a key, or by a build from before hashes were kept.

On every request, the server checks that each sample that a reply shows to a chemist, or counts for one, is of their plant. If one isn't, the request fails. It's proved that those checks let no other plant's sample into a page, a count, a trial or a single sample's reply, provided that the database reports each row's plant truly. The daily mail has no such check.

### Only tested

- That a chemist can't tell whether another plant has entered samples, by an id, a count, a cursor or a refusal. One test plays a scene with and without those samples, and compares every reply. Another tries every route on another plant's data. Neither looks at how long a reply takes. The ids of accounts, of saved searches and of tables of bands are each one series, so their gaps do show how many of those were added.
- That valid samples are accepted and read back as they were entered, and that one keeps its band and flag once the brackets differ.
- That a chemist can't see another plant's bands, by the same two kinds of test.
- Setting, listing and removing tables, and which brackets `GET /bands` gives. One test compares them with a model, and others set or remove a table as a sample is being entered.
- A trial's counts. The database works them out, and tests compare them with the proved judging and with exact fractions.
- That the database's copy of the stand-ins is the same as the code's, and that each of its rules refuses a bad write.
- That slow searches don't hold up new samples, and that one account's don't hold up another's, though two accounts together can take every turn. It's proved only that each page, count or trial waits for a turn.
- That a search with an unknown parameter or level, or a wrong use of `ratio` or `date`, is refused.
- That a `next` gives the rest of its own sort order, and is refused with any other.
- That a search by ratio gives each matching sample once, in order, and as many as its count says, including samples that an earlier build stored. Tests compare it with a model and with exact fractions.
- Which names are accepted. One test tries every character.
- Sign-in, filters, sorting, paging, the totals that counts give, saved searches and retries.
- The daily mail: which samples it has, whom it reaches and when, including through crashes, outages, refusals, full mailboxes and a change of chemists. One test compares it with a model, on generated runs of days. It's tested against a fake relay, and not a real one.
- That up to three plants' backlogs delay only their own mail, and that entries delay none. slow/backlog.py times that with 600,000 samples. It takes minutes, so it's run by hand, as its first lines show.
