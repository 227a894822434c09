# Reviews

## 2027-01-09, at faddb98

I called a release build from C, with the simulated telescope in hosts/c.

**What I tried, and found sound.** Units from 1e-30 to 1e20, different ones in the two pictures, and pictures with no sky. The same picture twice. Watched places at the mask's edge, far outside the picture, near bad pixels, on steady stars and compact galaxies, beside single changes, and with stars 1.2 to 5 pixels wide. 40,000 hot pixels on 4096 × 4096, which took 17 s. Also 8,000 small random jobs with odd shapes, options and pixels, of which about 3,300 were accepted. None panicked, hung or listed a flux that wasn't finite.

**The field for all that follows** is `field_a()` of hosts/c/trial.c: 512 × 512, with 49 stars at (46 + 70i, 46 + 70j), each of flux 20,000 but for 500,000 at (116, 116). The reference is nine frames of width 2.8, and the exposure is one frame of the width that's given. Options are the defaults. Each job has new noise, and was accepted unless I say otherwise.

### Bugs, worst first

1. **A trail that brightens along its length is listed as dozens of new stars.** It runs from (20, 221) to (490, 221), in 47 pieces of 10 pixels whose light rises smoothly from 2,000 to 6,000 for each pixel, as a turning satellite's may.
   - *Right:* one trail and no stars, by rule 15, which doesn't ask for an even streak.
   - *Seen:* at width 5, 9 jobs of 10 have no trail, and 39 to 50 stars of up to 130 sigma. The other has a trail and 18 stars. At width 3.8, 9 of 10 have the trail and 3 to 11 stars of up to 125 sigma. As stars, they'd go out as discoveries. A rise to 4,000 is listed rightly.

2. **So are two trails that cross at a shallow angle.** They run from (20, 211) to (490, 231) and from (20, 231) to (490, 211), which is 5 degrees, each with 2,000 for each pixel. The width is 5.
   - *Right:* two trails and no stars, by rule 15. The first one alone is listed rightly.
   - *Seen:* all 10 jobs have 49 to 76 stars of up to 96 sigma, and 8 of them have no trail. At half that angle, width 3.8 gives three or four trails and 3 to 9 stars. Parallel trails 9 to 11 pixels apart also lost one of the two to a row of stars, in 5 jobs of 48.

3. **One wild pixel beside a fitted star drops the whole watch list, and spoils fluxes across the field.** The exposure's pixel (266, 256) is -1e29 and isn't masked. That's under the 1e30 at which a pixel is bad. There's a new star of 20,000 at (431, 431), and I watch (431, 431) and (81, 431).
   - *Right:* a refusal, or two watched spots and a star of about 20,000, by rules 16 and 20. Both places are over 240 pixels from that pixel. Without it, the star has 20,002 ± 640.
   - *Seen:* all 20 jobs, at widths 3.8 and 5, have no watched spot, and nothing says why. The star has 16,639 ± 217 on average at width 3.8, and 15,953 ± 251 at width 5, which is over 15 errors low. A column of 18 pixels of -1e20 does the same in some places. Values from 0 to -1e12 didn't.

4. **One bad pixel puts a watched flux off beside a new star that saturates.** The width is 5. There's a new star of 3 million at (291, 291), I watch the empty place (311, 291), and the exposure's mask has the one pixel (326, 291).
   - *Right:* 0 on average, and nine in ten within two errors, by rule 19. README.md says that a change which saturates is taken off. Without the bad pixel, the mean is -24 and 96 of 100 are within two errors.
   - *Seen:* a mean of +653 with errors of 431, and 71 of 100 within two errors. None is flagged as near the mask. With a star of 10 million, the place (307, 291) and the bad pixel (318, 291), the mean is -4,548 with errors of 618, against +69 without that pixel. Those are flagged either way.

5. **A watched flux is off beside a saturated star that has vanished.** A star of 30 million at (291, 291) is in the reference only, as an old nova may be. I watch the empty place (315, 291).
   - *Right:* as in 4.
   - *Seen:* at width 5, a mean of -845 with errors of 413, and 51 of 100 within two errors. At width 3.8, +309 with errors of 208, and 66 of 100. None is flagged as near the mask.

6. **Two changes that are close both read low, by many errors.** There are new stars of 60,000 at (288, 291) and (295, 291), and I watch both. The width is 5, so they're 1.4 widths apart.
   - *Right:* about 60,000 each. Rule 16 makes no exception for a neighbor, and README.md says that places 1.3 widths apart take each other's light off.
   - *Seen:* 16 jobs of 20 list both stars, with a mean of 44,318 ± 1,440. The watched fluxes have a mean of 52,248 ± 1,658, and 9 of 40 are within two errors. At width 3.8 and 6 pixels, the stars have 52,336 ± 1,458, and 4 of 40 watched fluxes are within two errors. From about 1.8 widths apart they're right.

7. **Faint places in a grid lose a third of their light.** There are 25 new stars of 600, in a grid of 5 by 5 around (291, 291), and I watch them all.
   - *Right:* 540 or more on average, since README.md allows "up to a tenth low".
   - *Seen:* over 20 jobs at width 5, the means are 411, 385 and 384 for spacings of 7, 8 and 9 pixels. At width 3.8 they're 441, 500 and 580.

### Gaps that could hurt, for the owner to decide

README.md or NOTES.md names each of these, but for the last two. The width is 3.8 unless it's given.

- **A bright change beside a trail is lost, and spoils the places near it.** A new star of 200,000 that's 7 pixels from a trail's line isn't listed. An empty place 7 pixels further out then reads -16,665 ± 642, and one 10 pixels out reads -3,767 ± 391.
- **A watched object that saturates gets no spot.** A new star of 2 million left the list empty, so a light curve has the same gap for its brightest night as for a bad pixel. This is the open question in NOTES.md.
- **A change whose middle is masked misleads the places near it.** With one bad pixel 7 pixels from a new star of 200,000, that star is listed 2 pixels off, with 117,000 ± 3,200. Empty places 8 and 11 pixels from it read about +2,240, which is 6 to 7 errors, and aren't flagged.
- **A listed star under 3.5 pixels from a place counts as its own.** An empty place 3 pixels from a new star of 20,000 reads 7,894 ± 320, with no flag.
- **Fitted stars that change together are taken for cloud.** When the 25 bright stars of the ticket's field all gain 2%, their watched fluxes show 44% of that.
- **A trail in the reference** gives about 50 stars of up to 55 sigma. One job of four was refused as `patchy_cloud`.
- **A trail along the mask's edge** gives about 70 stars, if it runs along row 10 with 10,000 for each pixel. At width 5, so does one along row 13, with about 60 stars in 9 jobs of 10.
- **A high `spot_threshold` leaves trails in the watched fluxes.** At 100, an empty place on a trail of 2,000 reads 4,269 ± 376, against 40 ± 591 by default.
- **A dead pixel that nobody masked is a fading star.** One that reads 0 on a sky of 500 is listed as a star, at 26 to 30 sigma.
