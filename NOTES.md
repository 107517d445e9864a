# Notes

## Rules that must always hold
1. A bird counts once per season, however often it's seen. However often its bands change, it has one
   history, and is never listed twice or taken for its own rival.
2. A bird is a candidate for a sighting exactly when, on that day, it could have been alive and wearing
   a combination that the sighting fits. A sighting with one candidate is credited to that bird, and one
   with several is credited to none of them.
3. No bird is seen before it was banded, or after it died.
4. A season with too few resightings says so, and gives only its counts. A season says `estimated`
   exactly when it gives all three estimates.
5. The estimates are Jolly-Seber's. A season has `population_low` and `population_high` exactly when it
   has `population`, which is never outside them. Neither population, nor `population_low`, is ever less
   than the birds that were seen in its season, or in seasons on both sides of it (`seen` plus `missed`).
6. What's credited and counted depends only on the records that are stored now, and not on the order
   in which they were posted, or on any that was withdrawn.
7. A death that capture didn't cause changes the counts and estimates only by changing which
   sightings are credited.
8. No sighting, posted or withdrawn, changes any answer under `?records=captures`.
9. A record that was acknowledged is never lost, and only someone with the right role changes it.
   A change to one record leaves the others alone.
10. Without `bands_changed`, a bird that has captures gains one only if it follows on from the one
    before it, or the one after follows on from it.
11. No capture, sighting, death or season is added with a date before 1900-01-01.
12. `DEMOTE` demotes everyone that it names, or nobody. Once someone is demoted by it or changes their
    password, none of their earlier tokens works, even after a restart.

## Other rules

### Dates
- A record from a day outside every season is kept, and counts in none. A bird banded then is still a
  candidate for sightings, and counts as new in the first season that it's seen.
- A capture, sighting or death can't be dated after today in UTC, though a season can.
- `early_date` comes ahead of any 409, even `key_reused`. So an early record that's already stored gets
  it too, if it's posted again or retried.

### Captures
- A bird's id has 1 to 32 capital letters, digits and hyphens. Its earliest capture is its banding.
- Each of a capture's combinations has to name at least one band.
- A null for `released_with` or `bands_changed` gets 400. `bands_changed` isn't stored.
- A second capture of a bird on one day adds nothing if both its combinations are as in the first.
  Otherwise it gets 409 `other_bands`, even with `bands_changed`.
- A capture that has other bands and also comes after its bird's death gets `other_bands`.
- Two birds may wear one combination. `same_bands_as` includes dead birds, and looks at both of each
  capture's combinations.

### Deaths
- Being found dead isn't being seen.
- A death's `from_capture` mark is the bander's word: it needs no capture on that day, and stays if a
  capture is withdrawn.
- A bird stays until its captures and its death have all been withdrawn. While it has only a death, its
  `bands` are null, it fits no sighting, and its next capture may name any bands.

### Sightings
- A sighting has to name at least one band, so up to three of its places may be unreadable.
- A sighting that fits no bird is kept, since its bird's capture may be posted later.
- `GET /sightings?bird=ID` shows each sighting with all its candidates. An id that no bird has gets 404.
  An empty `bird` or `status` filters nothing.

### Accounts
- A name that someone joins under can't have an @, since the service can't confirm an address.
- Strangers can make 600 accounts an hour from each address. The team's posts aren't limited.
- `POST /password` gives 403 for a wrong old password, and 400 for a new one that `/join` would refuse,
  or if both are so. Neither changes anything. After five wrong tries, further ones wait or get 429.
- `DEMOTE` takes names in any case, and a repeated one counts once. An empty one, as in `peter/`, is a
  name that nobody has. If `COORDINATOR_NAME` is among them, they end up a visitor.
