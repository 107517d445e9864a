# Notes

## Open questions for the owner
1. **Is an unbanded bird as likely to be recorded as a banded one?** Jolly-Seber assumes so. But a
   banded bird can be caught or sighted, and an unbanded one can only be caught. The more that
   sightings outnumber captures, the further the population estimate falls short of the whole
   population, toward the number of banded birds. Survival isn't affected. The service uses the
   method as SPEC.md names it, on histories that count captures and sightings alike.
2. **How few resightings are too few?** Taken as fewer than 10, a common rule of thumb. It's a
   setting.
3. **Which birds "could have been alive"?** Taken as those that had been banded by that day, hadn't
   been reported dead before it, and were last caught no more than 20 calendar years earlier.
4. **Do birds lose bands, or get new ones?** Taken as no. A recapture with other bands is refused.

## Rules that must always hold
1. A bird counts once per season, however often it's seen.
2. A sighting that fits several birds is credited to none of them. One that fits just one bird is
   credited to that bird.
3. No bird is seen before it was banded, or after it died.
4. A season with too few resightings says so, and gives only its counts.
5. The estimates are Jolly-Seber's, and a population is never less than the birds known to be alive.
6. The results depend on what was recorded, and not on the order in which it was posted.
7. A record that was acknowledged is never lost, and only someone with the right role changes it.
