# skydiff

A library for C programs that subtracts a reference star field from a new exposure, and lists what has changed.

It picks bright, isolated stars, drops those that the others show to have changed, and fits a small kernel that blurs the reference to match the exposure and varies across the field. Then it subtracts the blurred reference and the difference between the two skies, and searches what's left with a filter shaped like a star. Where a galaxy or a bright star leaves a glow, it fits that too, and looks for stars that stand clear of it. It opens no files, and its positions are pixels, counted from 0.

## Building it

```sh
stet release skydiff.stet --lib c -o dist/c
cc -O2 -iquote dist/c hosts/c/demo.c hosts/c/telescope.c \
  dist/c/skydiff_rt.c dist/c/libskydiff.a -pthread -lm -o dist/demo
dist/demo dist/demo.pgm
```

The demo simulates two nights, between which one star fades and another appears. It saves both beside their difference, and prints:

```text
34 stars, flux scale 0.828, FWHM 4.4, misfit 0.98
(140.0, 379.9) flux -10525, 32.6 sigma
(300.2, 200.4) flux +2898, 15.4 sigma
```

## Calling it

Start from [hosts/c/demo.c](hosts/c/demo.c). The generated `skydiff.h` explains every field, option and refusal.

1. Describe each aligned picture in a `skydiff_Image`: its size, pixels, noise (one standard deviation for each pixel), mask (anything but 0 is bad) and saturation level.
2. Get `skydiff_default_options()`. They suit stars up to about 5 pixels wide (FWHM). For wider ones, raise `kernel_radius` and `star_radius`. A `star_radius` under `kernel_radius` is taken as `kernel_radius`.
3. Call `skydiff_subtract` with three buffers of your own, for the difference, its noise and its mask. They mustn't overlap each other or the inputs.
4. You get a report with the spots, which `skydiff_drop_Report` frees, or a refusal, which `skydiff_explain` puts in words.

Only the reference is blurred, so use the sharpest one that you have. If the exposure's stars are under 0.8 times as wide as the reference's, by the median over the isolated stars, the job is refused as `too_sharp`. If either picture's brightest fitted stars are over about 1.5 times as long as they're wide, it's refused as `too_stretched`.

A call keeps no state, so several threads may call at once. A pair of 4096 × 4096 pictures takes about 10 seconds on one core, or 30 if it's very crowded, and about 13 bytes of working memory for each pixel. Stretched stars add up to a quarter to that time. Overlapping buffers or a lack of memory abort the process, unless the call is inside `skydiff_TRY`.

## Its limits

These are for the default options, and stars that are up to 5 pixels wide and up to 1.3 times as long as they're wide. From there to 1.5, a job isn't refused, and nearly all are right. But a star of 100 million or more then gives a spot of 5 to about 6 sigma in about one field of 30, and a faint change very near bright light is missed about once in 15.

**On empty sky.** Clear of halos, glows and the mask, a new star's significance is its signal over that signal's true scatter, which includes its own shot noise. The median over many is right to 15%, however many bright stars, galaxies or other changes lie elsewhere. That allows for pictures that were resampled, and for noise that's stated up to a quarter too low or 1.8 times too high. It holds over many jobs. In about one very crowded field of a hundred, the median may be 15 to 20% off, if the field also has a turned picture, overstated noise or a curved sky.

**Near bright light.** A star that appears or vanishes is listed if it stands 12 sigma clear once the smooth light around it has been fitted and taken off, which takes about 16 sigma by the pictures' noise, and is:

- anywhere on a galaxy that's at least twice as wide as a star,
- 10 pixels or more from the middle of a bright, unsaturated star, or
- 10 pixels or more from the nearest pixel of a saturated star's mask, for a star up to about 400 times too bright.

Nearer than that it may take more, though nearly all such changes are still listed from 3 pixels outside a mask. Within about 6 pixels of a bright star, it can take a tenth of that star's light, or more on a soft night. On the core of a star, or of a galaxy that's about as sharp, a change has to be about five times `tolerance`.

**A new star that saturates** is masked, and no spot is centered on it. At most its wings are listed, so look in the output's mask for the brightest novae.

**Cloud.** A job is refused as `patchy_cloud` if a star of the reference would be listed, and neighboring stars have faded or brightened together by more than chance would arrange. They have to share a change of three times `tolerance` around that star, or half of that over the whole field. Cloud that the kernel follows doesn't count, such as any that thickens evenly. But it follows a wide, uneven cloud only roughly, above all in the corners, so the job is also refused if that could explain a listed star's change.

The limit is that a cloud which shows clearly in four stars or fewer can't be told from variables, and those stars may be listed. In a field of hundreds of stars, a cloud that takes a tenth from ten well-measured ones leaves the job clean or refused, but for a spot of about 6 sigma in one such field of 300. Scattered variables lie so close by chance as to be refused in under one field of a hundred.

**Rings.** Within 10 pixels of a steady star, no pixel of the difference is beyond five times its noise plus this much of the star's peak, or six times its noise if that's more:

| The exposure's stars, beside the reference's | A fitted star, or one among them | A star beyond them |
|-|-|-|
| At least a quarter wider | 1%, or 1.5% if the exposure is the deeper picture | 5% |
| As wide, up to a quarter wider | 5% | 5% |
| Sharper | 15% | 15% |

A star is beyond the fitted ones if it's outside the smallest convex outline that holds all of the report's `stars`. Stretched stars are compared in the direction where the exposure's are least wide beside the reference's. This is for a star that's no brighter than the brightest fitted one, and is clear of brighter stars' halos. No job is refused for its rings.

**The camera.** Mask any seam where the sky steps by more than a pixel's noise, as between two amplifiers, or it may be listed as a row of faint spots. Masking one column is enough for a step of up to four times that noise. Pixels that were rounded to whole counts need a noise of at least one count. A picture that was turned to align it has sharper stars in some stripes than in others, which the kernel can't follow. With a turn of about a degree, a bright star gives a spot of 5 to 7 sigma in about one field of a hundred.

## What's proved

For every call that returns:

- A refusal leaves all three output buffers as they were.
- A job that succeeds reports at least `min_stars` stars. None of them has a bad pixel, in either picture, within a stamp's reach, which is `kernel_radius` plus the larger of the two radii. No two are within that reach of each other, so none is counted twice.
- The difference and its noise are exactly what a fit to just the reported stars gives, so a star that was dropped has no say in the kernel. That fit sees only their stamps, and every pixel that's read for a stamp is good.
- An output pixel is masked exactly when its kernel touches a bad pixel of either picture, or leaves the field. A pixel is bad exactly when it's masked, saturated or no measurement, as NOTES.md lists, so an ordinary one never counts as bad.
- The difference and its noise are finite, which is checked on every call, and are 0 under the mask.
- No listed spot is centered on a masked pixel, and each one's significance is at least `spot_threshold`.

These proofs stop short in three places:

- Apart from the first, they're about jobs that succeed. Code that refused every job would meet them.
- The fit to just the reported stars shares the library's own arithmetic. So the proof says which stars were used, and not that the kernel is right. It also supposes that this fit gives an answer.
- The claim about a stamp's pixels covers the two functions that read them today, `Image.pixel_at` and `Image.variance_at`.

## What's only tested

All of the tests use simulated skies. None uses real telescope data.

- That good pictures are accepted, and which reason a refusal gives.
- That what a bad pixel holds changes nothing in the rest of the work. A test overwrites the bad pixels, and expects the same output.
- That a fit to just the reported stars gives an answer.
- All of the numerical work: which stars are isolated and steady, the kernel, the sky, the noise, and the spots' positions, fluxes and significances.
- That what has changed is listed and isn't fitted, and that steady stars, steady galaxies and empty sky give no more spots than noise. About 1,500 fields are drawn, with bright variables, sharp nights, cloud, crowds, any share of galaxies, saturated stars, stretched stars, curved skies, resampled pictures and radii from 1 to 12. `stet test --scripts` runs about 500 of them, and `sh slow/spots.sh` runs them all.
- The significances on empty sky, against the scatter in a nearly empty field on the same nights. `sh slow/ratings.sh` draws about 300 fields, and `stet test --scripts` runs about 80 of them.
- The limits above, for bright light, cloud and rings. Those for cloud are tested with round stars only. A masked seam is tested, and so is a new star that saturates. The limits for rounded pixels, and the rates for stars that are stretched past 1.3, were measured by hand.
- Calls from C: a whole 2048 × 4096 chip, several threads at once, and untouched output when memory runs out.
- That a call ends without a panic. Indexes and integer sums are checked at run time.
