# Notes

## Open questions for the owner
None.

## Rules that must always hold
1. A bird counts once per season, however often it's seen. However often its bands change, it has one
   history, and is never listed twice or taken for its own rival.
2. A sighting that fits several birds is credited to none of them. One that fits just one bird is
   credited to that bird.
3. No bird is seen before it was banded, or after it died.
4. A season with too few resightings says so, and gives only its counts.
5. The estimates are Jolly-Seber's, and neither population is ever less than the birds that were seen
   in its season, or in seasons on both sides of it (`seen` plus `missed`). Nor is `population_low`.
6. What's credited and counted depends only on the records that are stored now, and not on the order
   in which they were posted, or on any that was withdrawn.
7. A record that was acknowledged is never lost, and only someone with the right role changes it.
   A change to one record leaves the others alone.
8. A death that capture didn't cause changes the counts and estimates only by changing which
   sightings are credited.
9. A season says `estimated` exactly when it gives all three estimates.
10. Once someone is demoted by `DEMOTE` or changes their password, none of their earlier tokens works,
    even after a restart.
11. A bird is a candidate for a sighting exactly when, on that day, it could have been alive and wearing
    a combination that the sighting fits.
12. A season has `population_low` and `population_high` exactly when it has `population`, which is
    never outside them. They play no part in its `status` or `reason`.
13. No sighting, posted or withdrawn, changes any answer under `?records=captures`.
14. Without `bands_changed`, a bird that has captures gains one only if it follows on from the one
    before it, or the one after follows on from it.
15. `DEMOTE` demotes everyone that it names, or nobody.
16. No capture, sighting, death or season is added with a date before 1900-01-01.

## Other rules
- A season is a range of days, and no day is in two.
- A record from a day outside every season is kept, and counts in none. A bird banded then is still a
  candidate for sightings, and counts as new in the first season that it's seen.
- A capture, sighting or death can't be dated after today in UTC.
- `early_date` comes ahead of any 409, even `key_reused`. So an early record that's already stored gets
  it too, if it's posted again or retried.
- A bird's id has 1 to 32 capital letters, digits and hyphens. Its earliest capture is its banding.
- A capture has the `bands` that the bird was caught in, and those that it was `released_with`, which
  are the same if that's left out. A null for `released_with` or `bands_changed` gets 400.
- `bands_changed` only lets a capture in, and isn't stored.
- A second capture of a bird on one day adds nothing if both its combinations are as in the first.
  Otherwise it gets 409 `other_bands`, even with `bands_changed`.
- A capture that has other bands and also comes after its bird's death gets `other_bands`.
- Withdrawing a capture takes both its combinations, and is never refused for the bands that remain.
- On a capture's day, a bird could be wearing either of its combinations. Until the next capture, it
  could be wearing the one that it was released with, or the one that it's next caught in. After its
  last, it wears the one that it was released with. A mixture of two doesn't count.
- A bird's own `bands` are those that it was released with at its latest capture by date.
- A bird stays until its captures and its death have all been withdrawn. While it has only a death, its
  `bands` are null, it fits no sighting, and its next capture may name any bands.
- A second report of a bird's death replaces both its date and its `from_capture` mark, so a report
  with only a date clears the mark. Deaths that were stored before there were marks are unmarked.
- A mark is the bander's word: it needs no capture on that day, and stays if a capture is withdrawn.
- Two birds may wear one combination, and while both could be alive and wearing it, even a full
  sighting is credited to neither. A capture's `same_bands_as` lists the other birds, living or dead,
  with any capture that names its `released_with`, in either field.
- A sighting, and each of a capture's combinations, has to name at least one band. Up to three of a
  sighting's places may be unreadable.
- `GET /sightings?bird=ID` lists those for which that bird is a candidate, each with all its candidates.
  An id that no bird has gets 404. An empty `bird` filters nothing, like an empty `status`.
- A sighting that fits no bird is kept, since its bird's capture may be posted later.
- A bird can be seen on the day that it's banded and on the day that it dies. Being found dead isn't
  being seen. Of a death and a later capture, whichever is posted second is refused.
- Estimates for past seasons change as missed birds reappear.
- `DEMOTE` takes names in any case, and a repeated one counts once. An empty one, as in `peter/`, is a
  name that nobody has. If `COORDINATOR_NAME` is among them, they end up a visitor.
- `POST /password` gives 403 for a wrong old password, and 400 for a new one that `/join` would refuse,
  or if both are so. Neither changes anything. After five wrong tries, further ones wait or get 429.
- Nobody's posts are limited, since a coordinator chooses the team. Strangers can make 600 accounts an
  hour from each address.
- A name that someone joins under can't have an @, since the service can't confirm an address.
