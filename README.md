# Finch sightings and survival

This HTTP service tells a field team how many finches live on their island, and how many survive from
one season to the next. Banders post each bird that they catch, with its colored leg bands. Observers
post the bands that they see, even if they couldn't read them all. The service works out which bird each
sighting is of, and builds a seen-or-unseen history for each bird. From those it makes its estimates by
the Jolly-Seber method, which allows for birds that were alive but missed.

It stores only what people report, and works out the rest on each read. So a late or corrected record
counts at once, and the estimates for past seasons change as missed birds reappear.

The matching of sightings, the histories and the formulas are proved. Reading requests, writing replies,
logins and surviving a crash are only tested. [What's checked](#whats-checked) has the details.

## A first study

Run these commands in bash, from the project's folder. They need curl. First build the service, and start
it on an empty data folder, with Rosemary as its first coordinator:

    stet build
    DATA=$(mktemp -d) COORDINATOR_NAME=rosemary COORDINATOR_PASSWORD='a long password' \
      tmp/main 2> tmp/server.log &
    curl -s --retry 5 --retry-connrefused -o /dev/null 127.0.0.1:8080/healthz

Log in, and set three field seasons. A season gets estimates only if there's one on each side of it.

    TOKEN=$(curl -s 127.0.0.1:8080/login --json '{"name": "rosemary", "password": "a long password"}' |
      sed 's/.*"token":"\([^"]*\)".*/\1/')
    api() { curl -s -w '\n' -H "Authorization: Bearer $TOKEN" "127.0.0.1:8080$@"; }

    api /seasons/2020 -X PUT --json '{"first_day": "2020-01-01", "last_day": "2020-04-30"}'
    api /seasons/2021 -X PUT --json '{"first_day": "2021-01-01", "last_day": "2021-04-30"}'
    api /seasons/2022 -X PUT --json '{"first_day": "2022-01-01", "last_day": "2022-04-30"}'

An estimate needs at least ten resightings, so these helpers post many records at once. Each takes a
date and some birds' numbers, and gives each bird its own combination of four bands.

    colors=(black blue brown gray green orange pink purple red white)
    bands() {
      printf '["%s", "%s", "metal", "%s"]' ${colors[$1 / 100]} ${colors[$1 / 10 % 10]} ${colors[$1 % 10]}
    }
    capture() {
      for bird in "${@:2}"; do
        api /captures --json '{"bird": "'$bird'", "date": "'$1'", "bands": '"$(bands $bird)"'}'
      done > /dev/null
    }
    sight() {
      for bird in "${@:2}"; do
        api /sightings --json '{"date": "'$1'", "bands": '"$(bands $bird)"'}'
      done > /dev/null
    }

Band 100 birds in 2020 and 40 more in 2021, and meet some of them again. Then ask about the middle season:

    capture 2020-01-10 {1..100}
    capture 2021-01-10 {1..20} {51..70} {101..140}
    sight 2021-03-01 {1..50}
    capture 2022-01-10 {1..10} {21..35} {51..60} {71..85} {101..120}
    sight 2022-03-01 {1..50}
    api /estimates/2021

The reply comes on one line, and is spread out here:

    {
      "season": "2021",
      "status": "estimated",
      "counts": {"seen": 110, "resighted": 70, "released": 110, "seen_again": 80, "missed": 15,
        "caught": 80, "recaught": 40},
      "population": 181,
      "population_low": 146,
      "population_high": 216,
      "population_from_all_records": 142,
      "survival_from_previous": 0.906
    }

So 110 birds were seen in 2021, and the population is estimated at 181, with a 95% range of 146 to 216.
Survival from 2020 is estimated at 91%. `api /estimates` gives every season, and `api /histories` gives
every bird's history. The examples below go on from here. When you're done, `kill $!` stops the service.

## The estimates

Every season has `counts`, in which "seen" means caught or sighted:

| Count | | Birds that were |
|-|-|-|
| `seen` | n | seen in this season |
| `resighted` | m | seen in this season and an earlier one |
| `released` | R | seen in this season, less those with a death from capture dated in it |
| `seen_again` | r | released in this season, and seen in a later one |
| `missed` | z | seen earlier and later, but not in this season |
| `caught` | c | caught in this season |
| `recaught` | k | caught in this season, and seen in an earlier one |

If m or r is under `MIN_RESIGHTINGS`, as it always is in the first season and the latest, the `status`
is `too_few_resightings`, with a `reason` and no estimates. Otherwise it's `estimated` if it has all
three of these, and else `partly_estimated`, with a `reason`. M = m + Rz/r is the banded birds alive.

- **`population`**, cM/k, or n + z if that's more. It needs banders to post every recapture, and
  **every banded bird must be equally likely to be sighted and identified.** If those near camp are
  sighted more often, or many wear only metal, sightings make it and survival run low. If k is under the
  minimum, it's left out.
- **`population_from_all_records`**, nM/m. It runs low when many records are sightings, since those
  reach only banded birds, so it's no substitute for a `population` that's left out.
- **`survival_from_previous`**, M/(M′ − m′ + R′), where ′ is the season before. It covers the whole
  gap between the two, counts a bird that left for good as dead, and can pass 1 by chance. It leaves
  out the birds that were seen in the earlier season and died from capture in it. If r′ is under the
  minimum, it's left out.

### The population's range

A season that has `population` also has `population_low` and `population_high`, the smallest and the
largest population that the records make likely, at 95%. They come from Jolly's variance, with captures
as the sample, where P is the `population` that's shown, and M isn't rounded:

    V = P (P − c) [ (M − m + R) / M × (1/r − 1/R) + 1/k − 1/c ]

The margin is 1.96 times the square root of V, to the nearest bird. `population_high` is P plus the
margin. `population_low` is P less the margin, or n + z if that's more, since that many birds are known
to have been alive. They play no part in `status` or `reason`, and the other two estimates have no range.

**The range allows only for chance in which birds were caught and seen,** and not for bands that were
misread or lost.

### Comparing with captures alone

The records can't show whether sightings were fair, so compare:

    api /estimates/2021
    api '/estimates/2021?records=captures'

With `?records=captures`, both routes answer exactly as they would if no sighting were stored, counts
and `status` included. Deaths count either way. If `records` is left out, empty or `all`, every record
counts, and any other value gets 400. In the first study above, the net caught all birds alike, but only
half of the first season's were ever sighted:

| `records` | `seen` | `population` | Its range | `survival_from_previous` |
|-|-|-|-|-|
| `all` | 110 | 181 | 146 to 216 | 0.906 |
| `captures` | 80 | 200 | 147 to 253 | 1.000 |

Captures alone are fewer records, so their range is usually wider, and more seasons have too few
resightings.

If the plain `population` is the lower one season after season, the sightings may be uneven. **But a
lower plain figure isn't always the sightings' fault.** Poor first-year survival raises `population`, and
can raise it more from captures alone. On ten simulated islands of 1,000 birds, where 30% survived their
first year and 70% each later one, it averaged 1,098, and 1,378 from captures alone.

## When a band is lost or replaced

A capture's `bands` is what the bird wore when it was caught, or what was put on if it had none. Here
5110 is banded, and is later sighted by someone who couldn't read its second band:

    api /captures --json '{"bird": "5110", "date": "2025-02-10", "bands": ["red", "blue", "metal", "green"]}'
    api /sightings --json '{"date": "2026-03-02", "bands": ["red", null, "metal", "green"]}'

If a bird is let go in anything but its `bands`, add `released_with`. Here 5110 has lost its red band,
and gets another:

    api /captures --json '{"bird": "5110", "date": "2026-03-10", "bands": ["bare", "blue", "metal", "green"],
      "released_with": ["red", "blue", "metal", "green"]}'

Here it's given a new combination:

    api /captures --json '{"bird": "5110", "date": "2026-03-20", "bands": ["red", "blue", "metal", "green"],
      "released_with": ["white", "yellow", "metal", "green"]}'

A later capture *follows on* from an earlier one if its `bands` or its `released_with` is the earlier
one's `released_with`. If a bird has captures, a new one has to follow on from the one just before it by
date, or the one just after it has to follow on from it. Otherwise its id may be mistyped, so it gets
409 `other_bands`. Check the id, and then add `bands_changed`. Here 5110 has lost its white band, and is
let go without one:

    api /captures --json '{"bird": "5110", "date": "2026-04-01", "bands": ["bare", "yellow", "metal", "green"],
      "bands_changed": true}'

**A mistyped id can't be noticed while both birds wear the same bands,** as two chicks in metal alone do.

A bird has one capture a day, so to correct its bands, withdraw it and post it again. A sighting has to
fit one whole combination that the bird could have been wearing:

| On | It could have been wearing |
|-|-|
| The day of a capture | That capture's `bands` or its `released_with` |
| A day between two captures | The earlier one's `released_with` or the later one's `bands` |
| A day after its last capture | That capture's `released_with` |

So posting or withdrawing a capture can change whom an old sighting is credited to. This lists the
sightings that 5110 could have given:

    api '/sightings?bird=5110'

**A loss goes unnoticed until the bird is caught again.** Until then, sightings of what it now wears
aren't credited to it, so survival can still run low. They can even be credited to another bird that
wears those bands.

## The API

`bands` lists four places: upper left, lower left, upper right and lower right. Each is black, blue,
brown, gray, green, orange, pink, purple, red, white, yellow, metal, or `bare` for no band. In a
sighting, `null` is a place that couldn't be read.

Anyone may join, and is a `visitor`, with no access, until a coordinator makes them an `observer`, a
`bander` or a `coordinator`. Each role includes the ones before it.

| Route | Role | What it does |
|-|-|-|
| `POST /join`, `POST /login` | | Takes `name` and `password`, and returns a `token` |
| `POST /logout` | visitor | Ends the session |
| `POST /password` | visitor | Takes `old_password` and `new_password`, ends all your sessions, and returns a new `token` |
| `GET /team`, `PUT /team/:name` | coordinator | Lists the team, or sets someone's `role` |
| `GET /seasons` | observer | Lists the seasons, earliest first |
| `PUT`, `DELETE /seasons/:name` | coordinator | Sets a season's `first_day` and `last_day`, or removes it. A name of over 64 bytes gets 400 when it's set |
| `POST /captures` | bander | Records a banding or a recapture: `bird`, `date` and `bands`, and optionally `released_with` and `bands_changed`. Replies with the `bird`, and in `same_bands_as`, the others with a capture that names its `released_with` |
| `DELETE /birds/:id/captures/:date` | bander | Withdraws a capture. The bird's death, if it has one, stays |
| `PUT`, `DELETE /birds/:id/death` | bander | Records the `date` of a death, with `"from_capture": true` if handling caused it, or withdraws it |
| `GET /birds`, `GET /birds/:id` | observer | Shows the `bands` that it was released with at its latest capture by date, `caught_on`, `captures` (each with `date`, `bands` and `released_with`), `died_on` and `died_from_capture` |
| `POST /sightings` | observer | Records a `date` and `bands`, and replies as the next route does |
| `GET /sightings/:id` | observer | Shows its `status` (`credited`, `ambiguous` or `unmatched`), its `bird` and its `candidates` |
| `GET /sightings` | observer | Lists them, last posted first. `?status=` filters them, and `?bird=` keeps those that the bird is a candidate for |
| `DELETE /sightings/:id` | observer | Withdraws your own. A coordinator may withdraw anyone's |
| `GET /histories`, `GET /histories/:id` | observer | Shows every bird's history, such as `"1011"`, or one bird's by season |
| `GET /estimates`, `GET /estimates/:season` | observer | Shows the counts and estimates. `?records=captures` leaves out the sightings |
| `GET /healthz` | | Says that the service is up |

A capture, sighting, death or season with a date before 1900-01-01 gets 400 `early_date`, since its year
must be mistyped. Any that an earlier release stored still count, and can be withdrawn.

A death from capture counts only in the season that has its date, so one that's dated the morning after a
season ends isn't taken out of that season's `released`. A second report of a death replaces both its
date and its `from_capture` mark, so **a second report without the mark clears it.** Deaths that were
stored before there were marks are unmarked.

A bird stops being a candidate for sightings after the 20th calendar year from its last capture. That
limit holds even when a later death is recorded.

`/birds` and `/sightings` come in pages: pass `?limit=` (up to 1,000), and a reply's `next` as
`?from=`. A short page may not be the last, so follow `next` until it's null.

A record's write is safe to retry for a day under an `Idempotency-Key` header. A retry's reply shows the
birds that the record fits by then. An error is `{"error": code, "message": text}`.

## Operating the service

`COORDINATOR_NAME` and `COORDINATOR_PASSWORD` make the first coordinator. The other settings are `HOST`
(127.0.0.1), `PORT` (8080), `HOSTS` (the names that it answers to), `DATA` (its folder, data/),
`MIN_RESIGHTINGS` (10) and `DEMOTE` (below).

Results slow down when many birds look alike. They take about 3 seconds after 40 seasons that each band
500 chicks in metal alone.

### Backups

Withdrawn records aren't kept, so only a backup can show what was erased by mistake. Take backups, by
stopping the service and copying its data folder. **Stop the service before restoring one,** or it may
acknowledge records that are gone after its next start.

### Removing a coordinator

Coordinators can't change each other's roles, or their own. To remove one, first check `GET /team` for
anyone whom they promoted, who could promote them again. Then stop the service, and start it with all
of the names, with `/` between them. **Copy the names from `GET /team`,** since two can look alike.

    DEMOTE=peter/spare tmp/main

Before it serves any request, it makes them all visitors and ends all their sessions. Their records
stay, in their names. This works on any account. If nobody has one of the names, the service says which,
demotes nobody, and doesn't start. Then take the setting away, or every start will demote them again.
They stay visitors until a coordinator gives them a role.

Their passwords still log in. **After a stolen password, the only safe course is a new name,** since the
thief can change the password too. Leave that account a visitor, and have its owner join again.

### When no coordinator is left

Start the service with a name that no account has, and a password:

    COORDINATOR_NAME=david COORDINATOR_PASSWORD='another long password' tmp/main

That adds a coordinator, who can give the others their roles back. `COORDINATOR_NAME` never gives the
role to an account that already exists, even the first coordinator's.

## What's checked

**Proved of the results,** from the stored records to the values that the replies are written from:
- A bird could have been alive from the day that it's banded, through the day that it dies or the 20th
  calendar year after its last capture, whichever is first, and at no other time.
- A sighting's candidates are the stored birds that, on its day, could have been alive and wearing a
  combination that it fits, as the table of what a bird could have been wearing says. None is listed
  twice. It's credited to a bird exactly when that's the only one. That's so whether it's shown alone,
  listed, or counted in a history.
- `?bird=` lists no sighting that the bird isn't a candidate for. That it misses none is only tested.
- Every stored bird has one history. It has a season exactly when the bird was caught, or credited with
  a sighting, from that season's first day through its last.
- No history has a season that ended before the bird's banding or began after its death.
- A history depends only on which records are stored now, and not on their order or their repeats.
  Order can still decide what gets stored: of two records that conflict, the second is refused, and a
  second report of a death replaces the first.
- No two seasons overlap. `/estimates` has every season, by date, and all seven counts are those of the
  table above.
- With `?records=captures`, the results are those of the same seasons and birds with no sightings, so
  "seen" means caught, and no sighting changes any of them.
- A death that capture didn't cause changes no count, and so no estimate, except by changing which
  sightings are credited.
- A season's result says `too_few_resightings`, and has no estimates, exactly when m or r is under the
  minimum. Otherwise each estimate is given exactly when "The estimates" says, and follows its formula,
  to the nearest bird, or for survival the nearest thousandth.
- A season's result says `estimated` exactly when it has all three estimates, and has a `reason` exactly
  when it doesn't. The reason's words are only tested.
- A season's result has both ends of the range exactly when it has `population`, which is never outside
  them. They follow the formula, to the nearest bird. Its square root isn't proved, but is checked on
  every call.
- Neither population, nor either end of the range, is ever less than n + z, the birds whose histories
  show that they were alive. All four can be less than the birds that a later death, or a record from
  outside every season, shows to have been alive.
- Where `population` is given, it's the true number if the sample was perfectly fair. That means that
  the net caught the same share of the birds from earlier seasons as of all birds, and that the missed
  birds reappeared at the same rate as the released ones. Nothing checks that a real sample is fair.

**Proved of the changes:**
- Posting or withdrawing a capture or a death changes that record and no other.
- Once a request's role, date and bands have been checked, a bird's records refuse it in just these cases:
  - A capture comes after the bird's death, or differs from its capture on that day.
  - A capture lacks `bands_changed`, and is on a new day for a bird that has captures. It doesn't follow
    on from the one just before it, and the one just after doesn't follow on from it.
  - A death comes before one of the bird's captures.
  - A death or a withdrawal names a bird that isn't there, or a withdrawal names a capture that isn't.
- A bird that was stored before bands could change keeps its death and the days of its captures, and
  each capture has its bands in both fields.
- No route, including one that's added later, can drop two of a bird's records at once, edit a
  sighting, change two tables (seasons, birds and sightings) at once, or let anyone but its
  observer or a coordinator withdraw a sighting. That doesn't stop a new route from withdrawing many
  sightings at once, or one record from each of many birds.
- No route, including one that's added later, can add a capture, sighting, death or season that's dated
  before 1900.
- Saving a record never keeps other writers waiting while the birds are gathered to match a sighting.
  The same for finding a capture's `same_bands_as` is only tested.

The proofs assume that the store's tables and indexes work, and don't rule out a request that crashes
or runs out of time.

**Checked on every change, and not proved:** The store refuses a change whose author lacks the role for
it, and a sighting that isn't in its author's name.

**Only tested:**
- Requests are read and checked correctly, and reach the proved functions along with `?records=` and
  `MIN_RESIGHTINGS`. The JSON shows what those functions return.
- The routes for sightings and seasons save or remove just the one that was asked for, and the reply to
  `POST /sightings` has the right candidates.
- `/birds`, `/seasons` and `same_bands_as` show what's stored. The right sightings are on each page and
  pass `?status=`, and the right season is picked out of `/estimates`.
- Each route refuses the roles that it isn't for. Requests that race keep the rules, and acknowledged
  records survive crashes and disk faults.
- `DEMOTE` demotes everyone that it names or nobody, and no earlier token works after it or
  `POST /password`. The compiler does check that no route uses the operator's power over every account.
- The estimates find the truth on simulated islands, where each bird is given its own combination, and
  survival stays within 0.02 of it when 5% of banded birds lose a band each year.
- The range holds the true population about 95% of the time. On those islands, with no bands lost, it
  does in 112 of 120 seasons.
- `?records=captures` still finds the truth on islands where some birds are sighted far more often.

To run the proofs and the tests, use `stet prove` and `stet test --scripts`. The test in
src/scenes/records_model.tests posts and withdraws drawn records, moves seasons and crashes the server,
and after each step compares what it serves with the plain model in src/notebook.tests. The one in
src/scenes/access_model.tests does the same for logins, roles, demotions and passwords. test/run.stet
takes 40 seasons and 20,000 birds through the built server.
