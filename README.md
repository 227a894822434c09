# skydiff

A library for C programs that subtracts a reference star field from a new exposure, and lists what has changed.

It picks bright, isolated stars, drops those that the others show to have changed, and fits a small kernel that blurs the reference to match the exposure and varies across the field. Then it subtracts the blurred reference and the difference between the two skies, and searches what's left with a filter shaped like a star. Where a galaxy or a bright star leaves a glow, it fits that too, and looks for stars that stand clear of it. Each spot is then called a star, a spike or a trail, and each star's whole light is measured with a profile that's fitted to the same isolated stars. So is the light at any places that you ask it to watch. It opens no files, and its positions are pixels, counted from 0.

## Building it

```sh
stet release skydiff.stet --lib c -o dist/c
cc -O2 -iquote dist/c hosts/c/demo.c hosts/c/telescope.c \
  dist/c/skydiff_rt.c dist/c/libskydiff.a -pthread -lm -o dist/demo
dist/demo dist/demo.pgm
```

The demo simulates two nights, between which one star fades and another appears. The second also has a cosmic ray, a satellite and a supernova that's too faint to be found, whose place is watched. It saves both beside their difference, and prints:

```text
30 stars, flux scale 0.826, FWHM 4.3, misfit 0.98
(140.0, 379.9) flux -12600, error 665, 32.3 sigma
(296.8, 414.1) trail from (460, 320) to (200, 470), 23.3 sigma
(100.0, 120.0) spike, 21.7 sigma
(300.2, 200.4) flux +3733, error 275, 15.4 sigma
(380.4, 290.7) watched #0, flux +512, error 249, 2.1 sigma
```

## Calling it

Start from [hosts/c/demo.c](hosts/c/demo.c). The generated `skydiff.h` explains every field, option and refusal.

1. Describe each aligned picture in a `skydiff_Image`: its size, pixels, noise (one standard deviation for each pixel), mask (anything but 0 is bad) and saturation level.
2. Get `skydiff_default_options()`. They suit stars up to about 5 pixels wide (FWHM). For wider ones, raise `kernel_radius` and `star_radius`. A `star_radius` under `kernel_radius` is taken as `kernel_radius`.
3. Call `skydiff_subtract` with three buffers of your own, for the difference, its noise and its mask. They mustn't overlap each other or the inputs.
4. You get a report with the spots, which `skydiff_drop_Report` frees, or a refusal, which `skydiff_explain` puts in words.

Each spot has a `kind`:

- A **spike** is light that's thinner than a star, in either picture: a hot pixel or a cosmic ray's track. A long track may give several.
- A **trail** is a straight streak in the exposure that's as wide as a star. It's listed once, on its line, with the significance of its strongest piece. Its `ends` are those of its unmasked part.
- A **watched** spot is a place on your watch list, and is no discovery.
- A **star** is anything else, and anything in doubt. Its `flux` is its total light, and `flux_error` is one standard deviation of that. For a spike or a trail, those two are only rough.

With the option `stars_only`, the spikes and the trails are left off the list. The report's `spike_count` and `trail_count` are the same either way.

To follow known objects, set the option `watch_list` to any number of places:

```c
skydiff_Place places[] = {{.x = 380.4, .y = 290.7}, {.x = 61.2, .y = 455.0}};
options.watch_list = (skydiff_PlaceSlice){places, 2};
```

Each gets a watched spot, however little has changed there, and whatever else is listed there. Those come after the other spots, in your order, and `watch_number.value` is the place's number in your list, counted from 0. Each is measured exactly at its place. Its `flux` and `flux_error` are like a star's, and its `significance` is the size of the one over the other. A place gets no spot if it isn't a number, or if its nearest pixel is outside the picture or masked, as it is when the object saturates. Nothing else about the job changes.

Only the reference is blurred, so use the sharpest one that you have. If the exposure's stars are under 0.8 times as wide as the reference's, by the median over the isolated stars, the job is refused as `too_sharp`. If either picture's brightest fitted stars are over about 1.5 times as long as they're wide, it's refused as `too_stretched`.

A call keeps no state, so several threads may call at once. A pair of 4096 × 4096 pictures takes about 10 seconds on one core, or 30 if it's very crowded, and about 13 bytes of working memory for each pixel. Stretched stars add up to a quarter to that time. Each spot takes about a millisecond, half of it for its kind and its light, and a millisecond or two more on a cosmic ray's track. A watched place takes half a millisecond to one, or three times that if others are within about 20 pixels. Overlapping buffers or a lack of memory abort the process, unless the call is inside `skydiff_TRY`.

## Its limits

[LIMITS.md](LIMITS.md) says how far each answer can be trusted.

## What's proved

For every call that returns:

- A refusal leaves all three output buffers as they were.
- `stars_only` and a watch list don't change whether a job is refused.

For every job that succeeds:

- **The fitted stars.** There are at least `min_stars` of them. Each one's *stamp*, the square that the fit reads around it, has no bad pixel in either picture. A stamp reaches `kernel_radius` plus the larger of the two radii each way. No fitted star is in another's stamp, so none is counted twice.
- **The kernel.** The difference and its noise are exactly what a fit to just those stars' stamps gives, so a star that was dropped has no say in the kernel.
- **The mask.** An output pixel is masked exactly when its kernel touches a bad pixel of either picture, or leaves the field. A pixel is bad exactly when it's masked, saturated or no measurement, as NOTES.md lists.
- **The outputs.** The difference and its noise are 0 under the mask. That they're finite is checked on every call.
- **The spots.** No spot's pixel (`x`, `y`) is masked, whatever its kind. Each one's significance is at least `spot_threshold`, unless it's watched.
- **`stars_only`** takes exactly the spikes and the trails off the list, and keeps the order. The three outputs and the rest of the report don't change, and the report counts the spikes and the trails either way.
- **A watch list** only adds spots of the kind `watched`, after all of the others. No other spot has that kind. The other spots, the three outputs and the rest of the report don't change.
- **A watched spot** is at the place whose number it gives. The numbers rise, so none comes twice. Its significance is the size of its flux over its error.

These proofs stop short in four places:

- They don't say that any job is accepted, or that anything is listed. Code that refused every job, or listed no spots, would meet them. So it's only tested that a change is found, and that each unmasked place on a watch list gets its spot. One wild pixel can leave every place without one.
- They don't say that a spot's kind, flux or error is right, that a change is listed at its true place, or that a watched flux was measured at its place.
- They say which stars the kernel was fitted to, and not that those are steady or that the kernel is right. They also suppose that a fit to just those stars gives an answer.
- That no bad pixel is read into a stamp is proved for the two functions that read them today, `Image.pixel_at` and `Image.variance_at`.

## What's only tested

All of the tests use simulated skies. None uses real telescope data.

- That good pictures are accepted, and which reason a refusal gives.
- That what a bad pixel holds changes nothing in the rest of the work. A test overwrites the bad pixels, and expects the same output.
- That a fit to just the reported stars gives an answer.
- All of the numerical work: which stars are isolated and steady, the kernel, the sky, the noise, and the spots' positions, kinds, fluxes, errors and significances.
- That what has changed is listed and isn't fitted, and that steady stars, steady galaxies and empty sky give no more spots than noise. About 1,500 fields are drawn, with bright variables, sharp nights, cloud, crowds, any share of galaxies, saturated stars, stretched stars, curved skies, resampled pictures and radii from 1 to 12. `stet test --scripts` runs about 500 of them, and `sh test/spots.sh --all` runs them all.
- The significances on empty sky, against the scatter in a nearly empty field on the same nights. `sh test/ratings.sh --all` draws about 300 fields, and `stet test --scripts` runs about 80 of them.
- That a real change is never called a spike or a trail. Every test of a change expects a star. `sh test/kinds.sh --all` also draws about 1,500 fields with cosmic rays, shared or not, alone or beside changes, or with the changes that look most like them, and `sh test/trails.sh --all` about 760 with trails or rows of stars. Those trails may be uneven or broken, and have masks and changes on and around them.
- The fluxes and their errors, for new, vanished and variable stars. `sh test/light.sh --all` draws about 250 fields, with several jobs in each. `stet test --scripts` runs the fixed cases of these three scripts, and a fifth of their other draws.
- The watched fluxes and their errors: on empty sky, on stars and galaxies, in bright wings, beside changes, rays and trails, in rows, under cloud and among variables. `sh slow/all.sh` draws about 400 fields, with several jobs in each, and `stet test --scripts` runs about 100 of them. The other limits on watched places were measured by hand.
- That spikes and trails neither pass for cloud nor hide it. `sh test/clouds.sh --all` draws about 560 clear and cloudy nights, and `stet test --scripts` runs about 130 of them.
- That a jump of the telescope gives a refusal or no discoveries, and that a steady night isn't taken for one. `sh test/jumps.sh --all` draws about 400 fields, and `stet test --scripts` runs about 90 of them. The limits for jumps were measured by hand.
- The limits for bright light, cloud and rings. Those for cloud are tested with round stars only. A masked seam is tested, and so is a new star that saturates. The limits for rounded pixels, for faint and resampled spikes, for short tracks that share their light, for rays nearer than 6 pixels to a change, for faint, short and saturated trails and for those in a crowd or in the reference were measured by hand. So were the rates for stars that are stretched past 1.3.
- Calls from C: a whole 2048 × 4096 chip, several threads at once, and untouched output when memory runs out.
- That a call ends without a panic. Indexes and integer sums are checked at run time.
