# Reviews

## 2027-01-09, at faddb98

I called a release build from C, with the simulated telescope in hosts/c.

**What I tried, and found sound.** Units from 1e-30 to 1e20, different ones in the two pictures, and pictures with no sky. The same picture twice. Watched places at the mask's edge, far outside the picture, near bad pixels, on steady stars and compact galaxies, beside single changes, and with stars 1.2 to 5 pixels wide. 40,000 hot pixels on 4096 × 4096, which took 17 s. Also 8,000 small random jobs with odd shapes, options and pixels, of which about 3,300 were accepted. None panicked, hung or listed a flux that wasn't finite.

**The field for all that follows** is `field_a()` of hosts/c/trial.c: 512 × 512, with 49 stars at (46 + 70i, 46 + 70j), each of flux 20,000 but for 500,000 at (116, 116). The reference is nine frames of width 2.8, and the exposure is one frame of the width that's given. Options are the defaults. Each job has new noise, and was accepted unless I say otherwise.

### Bugs, worst first

1. **A trail that brightens along its length is listed as dozens of new stars.** It runs from (20, 221) to (490, 221), in 47 pieces of 10 pixels whose light rises smoothly from 2,000 to 6,000 for each pixel, as a turning satellite's may.
   - *Right:* one trail and no stars, by rule 15, which doesn't ask for an even streak.
   - *Seen:* at width 5, 9 jobs of 10 have no trail, and 39 to 50 stars of up to 130 sigma. The other has a trail and 18 stars. At width 3.8, 9 of 10 have the trail and 3 to 11 stars of up to 125 sigma. As stars, they'd go out as discoveries. A rise to 4,000 is listed rightly.

2. **So are two trails that cross at a shallow angle.** They run from (20, 211) to (490, 231) and from (20, 231) to (490, 211), which is 5 degrees, each with 2,000 for each pixel. The width is 5.
   - *Right:* two trails and no stars, by rule 15. The first one alone is listed rightly.
   - *Seen:* all 10 jobs have 49 to 76 stars of up to 96 sigma, and 8 of them have no trail. At half that angle, width 3.8 gives three or four trails and 3 to 9 stars. Parallel trails 9 to 11 pixels apart also lost one of the two to a row of stars, in 5 jobs of 48.

3. **One wild pixel beside a fitted star drops the whole watch list, and spoils fluxes across the field.** The exposure's pixel (266, 256) is -1e29 and isn't masked. That's under the 1e30 at which a pixel is bad. There's a new star of 20,000 at (431, 431), and I watch (431, 431) and (81, 431).
   - *Right:* a refusal, or two watched spots and a star of about 20,000, by rules 16 and 20. Both places are over 240 pixels from that pixel. Without it, the star has 20,002 ± 640.
   - *Seen:* all 20 jobs, at widths 3.8 and 5, have no watched spot, and nothing says why. The star has 16,639 ± 217 on average at width 3.8, and 15,953 ± 251 at width 5, which is over 15 errors low. A column of 18 pixels of -1e20 does the same in some places. Values from 0 to -1e12 didn't.

4. **One bad pixel puts a watched flux off beside a new star that saturates.** The width is 5. There's a new star of 3 million at (291, 291), I watch the empty place (311, 291), and the exposure's mask has the one pixel (326, 291).
   - *Right:* 0 on average, and nine in ten within two errors, by rule 19. README.md says that a change which saturates is taken off. Without the bad pixel, the mean is -24 and 96 of 100 are within two errors.
   - *Seen:* a mean of +653 with errors of 431, and 71 of 100 within two errors. None is flagged as near the mask. With a star of 10 million, the place (307, 291) and the bad pixel (318, 291), the mean is -4,548 with errors of 618, against +69 without that pixel. Those are flagged either way.

5. **A watched flux is off beside a saturated star that has vanished.** A star of 30 million at (291, 291) is in the reference only, as an old nova may be. I watch the empty place (315, 291).
   - *Right:* as in 4.
   - *Seen:* at width 5, a mean of -845 with errors of 413, and 51 of 100 within two errors. At width 3.8, +309 with errors of 208, and 66 of 100. None is flagged as near the mask.

6. **Two changes that are close both read low, by many errors.** There are new stars of 60,000 at (288, 291) and (295, 291), and I watch both. The width is 5, so they're 1.4 widths apart.
   - *Right:* about 60,000 each. Rule 16 makes no exception for a neighbor, and README.md says that places 1.3 widths apart take each other's light off.
   - *Seen:* 16 jobs of 20 list both stars, with a mean of 44,318 ± 1,440. The watched fluxes have a mean of 52,248 ± 1,658, and 9 of 40 are within two errors. At width 3.8 and 6 pixels, the stars have 52,336 ± 1,458, and 4 of 40 watched fluxes are within two errors. From about 1.8 widths apart they're right.

7. **Faint places in a grid lose a third of their light.** There are 25 new stars of 600, in a grid of 5 by 5 around (291, 291), and I watch them all.
   - *Right:* 540 or more on average, since README.md allows "up to a tenth low".
   - *Seen:* over 20 jobs at width 5, the means are 411, 385 and 384 for spacings of 7, 8 and 9 pixels. At width 3.8 they're 441, 500 and 580.

### Gaps that could hurt, for the owner to decide

README.md or NOTES.md names each of these, but for the last two. The width is 3.8 unless it's given.

- **A bright change beside a trail is lost, and spoils the places near it.** A new star of 200,000 that's 7 pixels from a trail's line isn't listed. An empty place 7 pixels further out then reads -16,665 ± 642, and one 10 pixels out reads -3,767 ± 391.
- **A watched object that saturates gets no spot.** A new star of 2 million left the list empty, so a light curve has the same gap for its brightest night as for a bad pixel. This is the open question in NOTES.md.
- **A change whose middle is masked misleads the places near it.** With one bad pixel 7 pixels from a new star of 200,000, that star is listed 2 pixels off, with 117,000 ± 3,200. Empty places 8 and 11 pixels from it read about +2,240, which is 6 to 7 errors, and aren't flagged.
- **A listed star under 3.5 pixels from a place counts as its own.** An empty place 3 pixels from a new star of 20,000 reads 7,894 ± 320, with no flag.
- **Fitted stars that change together are taken for cloud.** When the 25 bright stars of the ticket's field all gain 2%, their watched fluxes show 44% of that.
- **A trail in the reference** gives about 50 stars of up to 55 sigma. One job of four was refused as `patchy_cloud`.
- **A trail along the mask's edge** gives about 70 stars, if it runs along row 10 with 10,000 for each pixel. At width 5, so does one along row 13, with about 60 stars in 9 jobs of 10.
- **A high `spot_threshold` leaves trails in the watched fluxes.** At 100, an empty place on a trail of 2,000 reads 4,269 ± 376, against 40 ± 591 by default.
- **A dead pixel that nobody masked is a fading star.** One that reads 0 on a sky of 500 is listed as a star, at 26 to 30 sigma.

## 2027-01-09, a second review, at ea87e43

I called a release build from C, and looked where the review above didn't: at other options and shapes of field, at faults of the camera and the telescope, and at trails that meet masks. None of the bugs below is one of those above.

**What I tried, and found sound.**

- *Options.* Degrees 0 to 2, tolerances from 0 to 0.3, thresholds down to 1, radii up to the largest `int`, and stars up to 14 pixels wide with radii to suit.
- *Fields.* Strips down to 64 × 4096, a chip of 10,560 × 10,560 (32 s), round and mostly masked fields, thousands of scattered bad pixels, shallow stripes, nebulae and clusters. Exposures from 0.03 to 10 times as bright as the reference, or shifted by up to 1.6 pixels.
- *Changes.* New stars, variables and watched places among up to 10,000 stars. Up to 15 of 49 stars varying at once, in 3,600 jobs. Dense grids of empty watched places.
- *Trails and spikes.* Trails that are very bright, or that cross galaxies, saturated stars and even cloud. Hot columns and curved tracks.
- *Calls.* A thread with 96 KB of stack, another floating-point mode, and 60 calls in a row with no leak. Nothing panicked or hung.

The field is `field_a()`, as above, and the width is 3.8, unless I say otherwise. *The ticket's field* is `deep_field_b()`. Counts of stars leave out those under 6 sigma, except in bug 4.

### Bugs, worst first

1. **A bright new star is lost if a trail ends on the other side of a mask.** A trail runs from (100, 221) to (250, 221), with 2,000 for each pixel. The exposure's columns 255 to 354 are masked, as for a gap between chips. There's a new star of 100,000 at (365, 221), which is 115 pixels past the trail's end.
   - *Right:* a star, and a trail that ends near x = 247, by rules 12 and 15. With the mask and no trail, such a star is listed at over 200 sigma. So is one 10 pixels past the end of a trail with no mask.
   - *Seen:* none of 20 jobs lists the star. The one spot is a trail of 210 sigma, centered on the star, with an end at (370, 221), and `stars_only` takes it off. The star is also lost in all 20 jobs at (365, 226), where the trail's ends are right, and with only column 255 masked and the star at (266, 221).

2. **Under patchy cloud, a steady watched star fades by many errors, and the job is accepted.** In the ticket's field, give every star 100,000. Dim each by 4% times exp(-r² / 7200), where r is its distance from (587, 587), and watch the star there.
   - *Right:* a refusal, or a flux within two errors of 0, by rule 19. README.md says that a steady star may seem to change by about 0.2%.
   - *Seen:* all 20 jobs are accepted, with a mean of -4,036 and errors of 550. None is within two errors. With the ticket's own fluxes and a cloud of 10%, 14 of 20 are accepted, with -916 ± 257. At 15%, the bright field is always refused by default, but always accepted with a `spot_threshold` of 20, and then reads -14,932 ± 638.

3. **A trail with short breaks is listed as dozens of new stars.** Seven dashes lie along row 221 from x = 20, as a flashing satellite's may. Each is 60 pixels long and even, with 2,000 for each pixel, and the breaks are 10 pixels.
   - *Right:* one trail or seven, and no stars. Each dash meets rule 15 by itself.
   - *Seen:* all 30 jobs, at widths 2.8, 3.8 and 5, have no trail, and 47 to 74 stars of up to 56 sigma. At width 5, just two dashes give 12 to 16 stars. Breaks of 4 or 15 pixels are listed rightly.

4. **Faint fringes on an empty sky are listed as hundreds of stars.** Nothing changes. The exposure's night has `wave` 15, `wavelength` 30 and `wave_angle` 0.5. That's 3% of the sky and two thirds of a pixel's noise, as a red filter may leave.
   - *Right:* a refusal, or no more spots than noise gives, by rule 6. NOTES.md says that such a sky is partly left in the difference, but README.md's limits for the camera don't let it be listed.
   - *Seen:* all 10 jobs are accepted, with 242 to 325 stars, of which 22 to 56 are over 6 sigma. A `wave` of 10 gives about 55. A field of 4096 × 4096 gave 19,509 stars and five trails.

5. **If the telescope jumps during the exposure, every star gives a discovery.** Nothing changes, but in the exposure a tenth of each star's light lies 12 pixels to its right.
   - *Right:* a refusal, or no spots, by rule 6, since every star is steady.
   - *Seen:* all 10 jobs are accepted, with a misfit of about 1, and 48 or 49 stars of up to 101 sigma. A jump that's inside the kernel does it too. With 800 stars from `scatter_stars` on 1024 × 1024, 8% of the light at 6 pixels gives 26 to 43 stars of up to 13 sigma, or 53 to 83 at width 2.8.

6. **A watched star that has moved a little seems to fade, on a sharp night.** The width is 2.8. A steady star of 100,000 is at (291, 291) in the reference, and at (291.5, 291) in the exposure, as a nearby star may be after some years. I watch the place halfway between.
   - *Right:* 0, by rule 19, since its light is the same, and the gain on one side mirrors the loss on the other. At width 3.8 it reads -400 ± 719.
   - *Seen:* a mean of -6,070 with errors of 702, and none of 20 is within two errors. Its old and new places read -9,477 and -2,890. A move of one pixel gives -14,416 ± 794.

### Gaps that could hurt, for the owner to decide

- **A ray whose light is shared between neighboring pixels is often a star,** even in a picture that wasn't resampled. I drew a track of 12 steps at any angle, and split each step's 1,000 among its four nearest pixels. It gave a star of up to 48 sigma in 6 jobs of 20, or 11 of 20 at width 2.8.
- **A trail that's wider than a star is a row of stars,** as a low satellite's is when it's out of focus. One with 2,700 for each pixel, spread over 8 more pixels, gives about 45 stars of up to 43 sigma. At width 2.8, 5 more pixels give about 60.
- **A huge noise hides a change that a mask wouldn't.** One reference pixel with a noise of 1e6, as a weight near 0 gives, lies 8 pixels from a new star of 20,000. None of 10 jobs lists the star, and its watched error is 161,000. With that pixel masked instead, all 10 list it.
- **Pictures that are slightly out of line are refused as `patchy_cloud`.** In the ticket's field at width 2.8, a turn that moves the edges by one pixel did so in all 8 jobs. That reason won't lead the archive to align them again.

## Since those reviews

These have been fixed, each with its tests: the first review's bug 1, the second's bugs 1, 2, 3 and 5, and its gap about rays that share their light. The rest weren't worked on.
