# skydiff

A library for C programs that subtracts a reference star field from a new exposure, and lists what has changed.

It picks bright, isolated stars, drops those that the others show to have changed, and fits a small kernel that blurs the reference to match the exposure and varies across the field. Then it subtracts the blurred reference and the difference between the two skies, and searches what's left with a filter shaped like a star. Where a galaxy or a bright star leaves a glow, it fits that too, and looks for stars that stand clear of it. Each spot is then called a star, a spike or a trail, and each star's whole light is measured with a profile that's fitted to the same isolated stars. So is the light at any places that you ask it to watch. It opens no files, and its positions are pixels, counted from 0.

## Building it

```sh
stet release skydiff.stet --lib c -o dist/c
cc -O2 -iquote dist/c hosts/c/demo.c hosts/c/telescope.c \
  dist/c/skydiff_rt.c dist/c/libskydiff.a -pthread -lm -o dist/demo
dist/demo dist/demo.pgm
```

The demo simulates two nights, between which one star fades and another appears. The second also has a cosmic ray, a satellite and a supernova that's too faint to be found, whose place is watched. It saves both beside their difference, and prints:

```text
30 stars, flux scale 0.826, FWHM 4.3, misfit 0.98
(140.0, 379.9) flux -12600, error 665, 32.3 sigma
(296.8, 414.1) trail from (460, 320) to (200, 470), 23.3 sigma
(100.0, 120.0) spike, 21.7 sigma
(300.2, 200.4) flux +3733, error 275, 15.4 sigma
(380.4, 290.7) watched #0, flux +512, error 249, 2.1 sigma
```

## Calling it

Start from [hosts/c/demo.c](hosts/c/demo.c). The generated `skydiff.h` explains every field, option and refusal.

1. Describe each aligned picture in a `skydiff_Image`: its size, pixels, noise (one standard deviation for each pixel), mask (anything but 0 is bad) and saturation level.
2. Get `skydiff_default_options()`. They suit stars up to about 5 pixels wide (FWHM). For wider ones, raise `kernel_radius` and `star_radius`. A `star_radius` under `kernel_radius` is taken as `kernel_radius`.
3. Call `skydiff_subtract` with three buffers of your own, for the difference, its noise and its mask. They mustn't overlap each other or the inputs.
4. You get a report with the spots, which `skydiff_drop_Report` frees, or a refusal, which `skydiff_explain` puts in words.

Each spot has a `kind`:

- A **spike** is light that's thinner than a star, in either picture: a hot pixel or a cosmic ray's track. A long track may give several.
- A **trail** is a straight streak in the exposure that's as wide as a star. It's listed once, on its line, with the significance of its strongest piece. Its `ends` are those of its unmasked part.
- A **watched** spot is a place on your watch list, and is no discovery.
- A **star** is anything else, and anything in doubt. Its `flux` is its total light, and `flux_error` is one standard deviation of that. For a spike or a trail, those two are only rough.

With the option `stars_only`, the spikes and the trails are left off the list. The report's `spike_count` and `trail_count` are the same either way.

To follow known objects, set the option `watch_list` to any number of places:

```c
skydiff_Place places[] = {{.x = 380.4, .y = 290.7}, {.x = 61.2, .y = 455.0}};
options.watch_list = (skydiff_PlaceSlice){places, 2};
```

Each gets a watched spot, however little has changed there, and whatever else is listed there. Those come after the other spots, in your order, and `watch_number.value` is the place's number in your list, counted from 0. Each is measured exactly at its place. Its `flux` and `flux_error` are like a star's, and its `significance` is the size of the one over the other. A place gets no spot if it isn't a number, or if its nearest pixel is outside the picture or masked, as it is when the object saturates. Nothing else about the job changes.

Only the reference is blurred, so use the sharpest one that you have. If the exposure's stars are under 0.8 times as wide as the reference's, by the median over the isolated stars, the job is refused as `too_sharp`. If either picture's brightest fitted stars are over about 1.5 times as long as they're wide, it's refused as `too_stretched`.

A call keeps no state, so several threads may call at once. A pair of 4096 × 4096 pictures takes about 10 seconds on one core, or 30 if it's very crowded, and about 13 bytes of working memory for each pixel. Stretched stars add up to a quarter to that time. Each spot takes about a millisecond, half of it for its kind and its light, and a millisecond or two more on a cosmic ray's track. A watched place takes half a millisecond to one, or three times that if others are within about 20 pixels. Overlapping buffers or a lack of memory abort the process, unless the call is inside `skydiff_TRY`.

## Its limits

These are for the default options, and stars that are up to 5 pixels wide and up to 1.3 times as long as they're wide. From there to 1.5, a job isn't refused, and nearly all are right. But a star of 100 million or more then gives a spot of 5 to about 6 sigma in about one field of 30, and a faint change very near bright light is missed about once in 15.

**On empty sky.** Clear of halos, glows and the mask, a new star's significance is its signal over that signal's true scatter, which includes its own shot noise. The median over many is right to 15%, however many bright stars, galaxies or other changes lie elsewhere. That allows for pictures that were resampled, and for noise that's stated up to a quarter too low or 1.8 times too high. It holds over many jobs. In about one very crowded field of a hundred, the median may be 15 to 20% off, if the field also has a turned picture, overstated noise or a curved sky.

**Near bright light.** A star that appears or vanishes is listed if it stands 12 sigma clear once the smooth light around it has been fitted and taken off, which takes about 16 sigma by the pictures' noise, and is:

- anywhere on a galaxy that's at least twice as wide as a star,
- 10 pixels or more from the middle of a bright, unsaturated star, or
- 10 pixels or more from the nearest pixel of a saturated star's mask, for a star up to about 400 times too bright.

Nearer than that it may take more, though nearly all such changes are still listed from 3 pixels outside a mask. Within about 6 pixels of a bright star, it can take a tenth of that star's light, or more on a soft night. On the core of a star, or of a galaxy that's about as sharp, a change has to be about five times `tolerance`.

**Light.** For stars of 10 sigma or more that are clear of masks, spikes and trails, the median flux is within 5% of the truth in each part of the field, or 10% on a galaxy or in a bright star's wings. Nine in ten are within two errors of it. That's for Gaussian stars, and Moffat ones with a beta of 2.5 or more. Light that lies further out than such a profile allows isn't counted. An error is never under 2.5% of its flux, for the profile's sake, and the stars of one exposure share most of that part.

**Watched places.** Wherever a star's flux holds, so does a watched one, however faint. Its mean is right to about a fifth of its error, and nine in ten are within two errors of the truth. The light of spikes, trails and other changes is taken off, but a listed star that's under 3.5 pixels from a place counts as that place's own.

- *On a fitted star.* A change that's too small to get the star dropped is partly taken up by the kernel. One such star among 50 loses about 3% of its change. If the stars that decide most of the kernel all change a little in the same way, that's taken for cloud, and much of it is lost. A steady, bright star may seem to change by up to about 0.2% of its light, or a third of its error.
- *Under patchy cloud* that isn't refused, whatever `spot_threshold` is, the stars around a place show how much steady light it has lost. That's put back, and half of it or more is added to the error. Nine in ten steady stars under such a cloud are then within two errors of 0. It takes five stars that show the cloud, of which the watched one may be one. A cloud that shows in four or fewer can't be told from variables, and five neighbors that really change together are taken for cloud. On a clear night, about one flux in a thousand is altered this way.
- *Close places* take each other's light off, if they're about 1.3 times a star's FWHM apart or more. Nearer ones share their light. In a grid of places under 10 pixels apart, a faint flux may be up to a tenth low.
- *What isn't taken off.* A change that's neither listed nor watched, such as one whose middle is masked, can put a flux within about 20 pixels off by a sixth of its light, or more if they overlap. One that saturates is taken off. A trail's light is followed as it rises and falls, but not in a flash that's under about 25 pixels long. A hot pixel under about seven times the noise may be taken for light, as it may in a star.

**Spikes.** One that's a pixel wide, and listed at 10 sigma or more, is called a spike if its picture wasn't resampled and has stars at least 2.5 pixels wide. That holds on a steady star too, and 6 pixels or more from the center of a real change, however bright. Noise leaves one in several thousand as a star. The worst case is a track that only just reaches 10 sigma on the core of a star 2.5 pixels wide in the reference, at about one in 500.

- *Tracks that share their light* between the pixels that they pass, as real ones do, are fitted as straight lines. Of those that are 10 pixels or longer, and listed at 10 sigma or more, over nineteen in twenty give only spikes. The table gives how many give a star, for 200 to 15,000 in each pixel of their length, on a sky whose noise is 23. Those are even tracks. If the light varies by half from pixel to pixel, about one long track in 50 gives a star, or one in eight of the brightest on a sharp night. Short ones do worst when they're faint: at 2 to 4 pixels and little over 10 sigma, about half give a star on a sharp night. A track through a steady star of the reference is in doubt more often, and about one in seven gives a star. A bright track can hide a change of about 10 sigma that it runs right through, which loses about one such change in several hundred.

  | The track's length | Stars 2.5 to 2.8 pixels wide | 3.8 to 5 pixels wide |
  |-|-|-|
  | 2 to 4 pixels | 1 in 8 | 1 in 150 |
  | 5 to 9 | 1 in 80 | under 1 in 1,000 |
  | 10 or more | 1 in 100 | under 1 in 1,000 |

- *Faint spikes.* A hot pixel that's listed at all is nearly always called a spike. A track needs about five times the noise in each pixel. At four times, half of them are called stars.
- *Resampled spikes.* Aligning spreads a spike over two pixels each way. A hot pixel is then usually still called a spike, but nothing is promised, and any of them may be called a star.
- *Sharp pictures.* Nothing in a picture is called a spike if its stars are under about 2 pixels wide. On a night that's sharper than the reference, a spike on a bright star also has to stand out from that star's rings.
- *A change that a ray has hit* is a star if the change itself is 10 sigma or more, even beside a brighter one. Under about 6 it's called a spike. The spot may be centered on the ray, but its flux leaves out the ray's light as far as that can be told apart. A ray of the opposite sign can cancel a faint change, so that nothing is listed there.
- *A ray that comes nearer than 6 pixels to a change* may give other spots too, and each of those may be called a spike or a star. Nearly all that are 6 pixels or more from the change are spikes. One that's within about 4 may list the change a second time.
- *A bright ray beside a faint change* may leave a single peak, on the ray. That spot is a spike, and the change is listed at its own place.

**Trails.** A trail is listed once if it's at least 30 pixels long and its ridge is three times a pixel's noise. That holds however its light rises and falls, whatever changes under it, and even where up to 50 pixels of it are masked. A spot that's under 8.5 pixels from the unmasked part of its line is taken for a piece of it. A change that's 10 pixels or more from all that can be seen of it is a star.

- *Faint trails.* The noise that counts is that of both pictures together. A trail of 30 pixels is found down to about twice that noise, and a long one down to about 1.4 times. A fainter one gives a broken row of stars of 5 to 7 sigma, or nothing.
- *Breaks.* One of over about 20 pixels splits it into two trails, and a star in a break is listed as one. A flash that's no longer than about three times a star's FWHM can't be told from a star, and may be listed as one if the trail can't be seen on both sides of it. So may flashes that outshine the rest of the trail about a hundred times.
- *Close stars in a row,* under about twice their FWHM apart, look like a streak that flickers, and may be listed as a trail if they run for over 20 pixels.
- *Beyond a mask,* a trail goes on only if more of it can be seen than a star would cover, which takes about twice a star's FWHM. A shorter stub may be listed as a star, and the trail then ends at the mask's near side.
- *Trails in the reference* aren't recognized. One gives a row of stars with negative fluxes, about 7 pixels apart, so mask it.
- *Too little to see.* About 22 pixels of a trail have to be unmasked, or 27 if it's uneven, and 14 to 18 of them clear of brighter changes and 6 pixels from the mask on both sides. Otherwise its pieces are listed as stars. A trail that saturates is masked, and at most its wings are listed.
- *On a steeply curved sky,* about one trail in ten leaves a star of 6 to 8 sigma within 15 pixels of its line.
- *In a crowd,* about one long trail in 60 leaves a star of up to about 10 sigma within 15 pixels of its line.
- Rays or a trail that lie on many of a sparse field's stars can still leave too few good ones, and get the job refused.

**Beside a mask.** A spot that's flagged as near the mask may be a poor answer. A change whose middle is masked can be listed 5 pixels from its place, with part of its light. Two watched changes that face each other across a masked column, each 8 pixels from it, read about half of their light.

**A new star that saturates** is masked, and no spot is centered on it. At most its wings are listed, so look in the output's mask for the brightest novae.

**Cloud.** A job is refused as `patchy_cloud` if a star of the reference would be listed, and neighboring stars have faded or brightened together by more than chance would arrange. They have to share a change of three times `tolerance` around that star, or half of that over the whole field. Cloud that the kernel follows doesn't count, such as any that thickens evenly. But it follows a wide, uneven cloud only roughly, above all in the corners, so the job is also refused if that could explain a listed star's change.

A spike in either picture and a trail in the exposure are no sign of cloud. A star that lies under one is judged with that light taken off, or is left out if too little of it can be measured. That takes a trail that's recognized, so a very faint one, or one in the reference, can still get a job refused.

The limit is that a cloud which shows clearly in four stars or fewer can't be told from variables, and those stars may be listed. In a field of hundreds of stars, a cloud that takes a tenth from ten well-measured ones leaves the job clean or refused, but for a spot of about 6 sigma in one such field of 300. Scattered variables lie so close by chance as to be refused in under one field of a hundred.

**A jump of the telescope** gives every star a copy. The job is refused as `doubled_stars` if most of the 100 brightest fitted stars have gained a share of their light at one offset, up to 20 pixels, and that accounts for about two fifths or more of a listed star. A jump that leaves no spots is accepted, and so are new stars that lie at one offset from under half of the stars.

- *The copies have to show together,* by about 6.5 sigma in all. So the copy of a star that outshines most of the fitted ones ten times or more may be listed. With one star of 500,000 among 48 of 20,000, that happens when under about 2% of the light has moved. If more has, it happens for about one jump in 20 of 5 to 8 pixels, which the kernel nearly matches.
- *Copies on both sides* of each star, if they're alike, are taken for a halo, and may be listed. So are those of a longer jump.
- *A short jump* is partly matched by the kernel. If it moves a tenth of the light or more, the job may be refused for another reason, such as `too_few_stars`.
- *A change that lies where a copy would be* is taken for one if it's under 2.5 times as bright, or if the star that it would be a copy of saturates.

**Rings.** Within 10 pixels of a steady star, no pixel of the difference is beyond five times its noise plus this much of the star's peak, or six times its noise if that's more:

| The exposure's stars, beside the reference's | A fitted star, or one among them | A star beyond them |
|-|-|-|
| At least a quarter wider | 1%, or 1.5% if the exposure is the deeper picture | 5% |
| As wide, up to a quarter wider | 5% | 5% |
| Sharper | 15% | 15% |

A star is beyond the fitted ones if it's outside the smallest convex outline that holds all of the report's `stars`. Stretched stars are compared in the direction where the exposure's are least wide beside the reference's. This is for a star that's no brighter than the brightest fitted one, and is clear of brighter stars' halos. No job is refused for its rings.

**The camera.** Mask any seam where the sky steps by more than a pixel's noise, as between two amplifiers, or it may be listed as a row of faint spots. Masking one column is enough for a step of up to four times that noise. Pixels that were rounded to whole counts need a noise of at least one count. A picture that was turned to align it has sharper stars in some stripes than in others, which the kernel can't follow. With a turn of about a degree, a bright star gives a spot of 5 to 7 sigma in about one field of a hundred.

## What's proved

For every call that returns:

- A refusal leaves all three output buffers as they were.
- `stars_only` and a watch list don't change whether a job is refused.

For every job that succeeds:

- **The fitted stars.** There are at least `min_stars` of them. Each one's *stamp*, the square that the fit reads around it, has no bad pixel in either picture. A stamp reaches `kernel_radius` plus the larger of the two radii each way. No fitted star is in another's stamp, so none is counted twice.
- **The kernel.** The difference and its noise are exactly what a fit to just those stars' stamps gives, so a star that was dropped has no say in the kernel.
- **The mask.** An output pixel is masked exactly when its kernel touches a bad pixel of either picture, or leaves the field. A pixel is bad exactly when it's masked, saturated or no measurement, as NOTES.md lists.
- **The outputs.** The difference and its noise are 0 under the mask. That they're finite is checked on every call.
- **The spots.** No spot's pixel (`x`, `y`) is masked, whatever its kind. Each one's significance is at least `spot_threshold`, unless it's watched.
- **`stars_only`** takes exactly the spikes and the trails off the list, and keeps the order. The three outputs and the rest of the report don't change, and the report counts the spikes and the trails either way.
- **A watch list** only adds spots of the kind `watched`, after all of the others. No other spot has that kind. The other spots, the three outputs and the rest of the report don't change.
- **A watched spot** is at the place whose number it gives. The numbers rise, so none comes twice. Its significance is the size of its flux over its error.

These proofs stop short in four places:

- They don't say that any job is accepted, or that anything is listed. Code that refused every job, or listed no spots, would meet them. So it's only tested that a change is found, and that each unmasked place on a watch list gets its spot. [REVIEWS.md](REVIEWS.md) has a job in which no place does.
- They don't say that a spot's kind, flux or error is right, that a change is listed at its true place, or that a watched flux was measured at its place.
- They say which stars the kernel was fitted to, and not that those are steady or that the kernel is right. They also suppose that a fit to just those stars gives an answer.
- That no bad pixel is read into a stamp is proved for the two functions that read them today, `Image.pixel_at` and `Image.variance_at`.

## What's only tested

All of the tests use simulated skies. None uses real telescope data.

- That good pictures are accepted, and which reason a refusal gives.
- That what a bad pixel holds changes nothing in the rest of the work. A test overwrites the bad pixels, and expects the same output.
- That a fit to just the reported stars gives an answer.
- All of the numerical work: which stars are isolated and steady, the kernel, the sky, the noise, and the spots' positions, kinds, fluxes, errors and significances.
- That what has changed is listed and isn't fitted, and that steady stars, steady galaxies and empty sky give no more spots than noise. About 1,500 fields are drawn, with bright variables, sharp nights, cloud, crowds, any share of galaxies, saturated stars, stretched stars, curved skies, resampled pictures and radii from 1 to 12. `stet test --scripts` runs about 500 of them, and `sh test/spots.sh --all` runs them all.
- The significances on empty sky, against the scatter in a nearly empty field on the same nights. `sh test/ratings.sh --all` draws about 300 fields, and `stet test --scripts` runs about 80 of them.
- That a real change is never called a spike or a trail. Every test of a change expects a star. `sh test/kinds.sh --all` also draws about 1,500 fields with cosmic rays, shared or not, alone or beside changes, or with the changes that look most like them, and `sh test/trails.sh --all` about 760 with trails or rows of stars. Those trails may be uneven or broken, and have masks and changes on and around them.
- The fluxes and their errors, for new, vanished and variable stars. `sh test/light.sh --all` draws about 250 fields, with several jobs in each. `stet test --scripts` runs the fixed cases of these three scripts, and a fifth of their other draws.
- The watched fluxes and their errors: on empty sky, on stars and galaxies, in bright wings, beside changes, rays and trails, in rows, under cloud and among variables. `sh slow/all.sh` draws about 400 fields, with several jobs in each, and `stet test --scripts` runs about 100 of them. The other limits on watched places were measured by hand.
- That spikes and trails neither pass for cloud nor hide it. `sh test/clouds.sh --all` draws about 560 clear and cloudy nights, and `stet test --scripts` runs about 130 of them.
- That a jump of the telescope gives a refusal or no discoveries, and that a steady night isn't taken for one. `sh test/jumps.sh --all` draws about 400 fields, and `stet test --scripts` runs about 90 of them. The limits for jumps were measured by hand.
- The limits above, for bright light, cloud and rings. Those for cloud are tested with round stars only. A masked seam is tested, and so is a new star that saturates. The limits for rounded pixels, for faint and resampled spikes, for short tracks that share their light, for rays nearer than 6 pixels to a change, for faint, short and saturated trails and for those in a crowd or in the reference were measured by hand. So were the rates for stars that are stretched past 1.3.
- Calls from C: a whole 2048 × 4096 chip, several threads at once, and untouched output when memory runs out.
- That a call ends without a panic. Indexes and integer sums are checked at run time.
