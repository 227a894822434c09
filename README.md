# skydiff

skydiff finds what has changed in the sky between two telescope pictures of the same field. It's a library for C programs, such as an observatory's archive job.

Stars look sharper on some nights than on others, so simply subtracting one picture from another leaves a ring around every star. skydiff first blurs the older picture, the *reference*, until its stars match those of the new one, the *exposure*. The blur is a small grid of weights, the *kernel*, which it fits to bright, isolated stars and lets vary across the field. Then it subtracts the two, and gives you their difference and a list of the significant *spots* in it. It tells real changes from cosmic rays and satellite trails, and measures how much light each has gained or lost. If the pictures aren't good enough for that, it refuses the job and says why.

You pass it two aligned pictures, each with its noise estimates and its mask of bad pixels. It opens no files, and knows nothing of sky coordinates. Its positions are pixels, counted from 0.

## Trying it

You need `stet` and a C compiler. Run these commands in this folder, to build the library and a small program that calls it:

```sh
stet release skydiff.stet --lib c -o dist/c
cc -O2 -iquote dist/c hosts/c/demo.c hosts/c/telescope.c \
  dist/c/skydiff_rt.c dist/c/libskydiff.a -pthread -lm -o dist/demo
dist/demo dist/demo.pgm
```

The demo simulates two nights, between which one star fades and another appears. The second night also has a cosmic ray and a satellite. It has a supernova too, which is too faint to be found, so the demo asks for its place to be watched. It saves both pictures beside their difference in dist/demo.pgm, and prints this:

```text
30 stars, flux scale 0.826, FWHM 4.3, misfit 0.98
(140.0, 379.9) flux -12600, error 665, 32.3 sigma
(296.9, 414.1) trail from (461, 320) to (199, 471), 23.3 sigma
(100.0, 120.0) spike, 21.7 sigma
(300.2, 200.4) flux +3733, error 275, 15.4 sigma
(380.4, 290.7) watched #0, flux +512, error 249, 2.1 sigma
```

The first line describes the stars that the kernel was fitted to. Their FWHM is their full width at half of their peak, in pixels, and a misfit near 1 means a good match. Each other line is a spot, with its place, the light that it has gained (its *flux*) or else its kind, and its significance in standard deviations (*sigma*).

## What's proved

The compiler proves the following for all inputs. For every call that returns:

- A refusal leaves all three output buffers as they were.
- `stars_only` and a watch list don't change whether a job is refused.

For every job that succeeds:

- **The fitted stars.** There are at least `min_stars` of them. Each one's *stamp*, the square that the fit reads around it, has no bad pixel in either picture. A stamp reaches `kernel_radius` plus the larger of the two radii each way. No fitted star is in another's stamp, so none is counted twice.
- **The kernel.** The difference and its noise are exactly what a fit to just those stars' stamps gives, so a star that was dropped has no say in the kernel.
- **The mask.** An output pixel is masked exactly when its kernel touches a bad pixel of either picture, or leaves the field. A pixel is bad exactly when it's masked, saturated or no measurement, as NOTES.md lists.
- **The outputs.** The difference and its noise are 0 under the mask. That they're finite is checked on every call.
- **The spots.** No spot's pixel (`x`, `y`) is masked, whatever its kind. Each one's significance is at least `spot_threshold`, unless it's watched.
- **`stars_only`** takes exactly the spikes and the trails off the list, and keeps the order. The three outputs and the rest of the report don't change, and the report counts the spikes and the trails either way.
- **A watch list** only adds spots of the kind `watched`, after all of the others. No other spot has that kind. The other spots, the three outputs and the rest of the report don't change.
- **A watched spot** is at the place whose number it gives. The numbers rise, so none comes twice. Its significance is the size of its flux over its error.

These proofs stop short in four places:

- They don't say that any job is accepted, or that anything is listed. Code that refused every job, or listed no spots, would meet them. So it's only tested that a change is found, and that each unmasked place on a watch list gets its spot. One wild pixel can leave every place without one.
- They don't say that a spot's kind, flux or error is right, that a change is listed at its true place, or that a watched flux was measured at its place.
- They say which stars the kernel was fitted to, and not that those are steady or that the kernel is right. They also suppose that a fit to just those stars gives an answer.
- That no bad pixel is read into a stamp is proved for the two functions that read them today, `Image.pixel_at` and `Image.variance_at`.

## What's only tested

Everything else is only tested, and that includes all of the numerical work. The tests use simulated skies, and none uses real telescope data. They check that:

- Good pictures are accepted, and a refusal gives the right reason.
- What has changed is listed and isn't fitted, while steady stars, steady galaxies and empty sky give no more spots than noise does.
- The kernel, the sky and the noise are right, and so are the spots' positions, significances, fluxes and errors, whether they were found or watched.
- Cosmic rays are called spikes, satellites are called trails, and a real change is called neither.
- Patchy cloud and a jump of the telescope give a refusal or no discoveries, and a clear, steady night is taken for neither.
- What a bad pixel holds changes nothing, and a fit to just the reported stars gives an answer.
- Calls from C work on a whole 2048 × 4096 chip and from several threads at once, and leave the output untouched when memory runs out.
- A call ends without a panic. Indexes and integer sums are checked at run time.

`stet prove` checks the proofs. `stet test --scripts` runs the tests, which draw about 1,500 fields in C. `sh slow/all.sh` draws about 5,600, and takes about 45 minutes on four cores.

The answers have limits, above all near bright stars, near masks and under cloud. Read [LIMITS.md](LIMITS.md) before you rely on them.

## Calling it from C

Start from [hosts/c/demo.c](hosts/c/demo.c). The generated `skydiff.h` explains every field, option and refusal.

1. Describe each aligned picture in a `skydiff_Image`: its size, pixels, noise (one standard deviation for each pixel), mask (anything but 0 is bad) and saturation level.
2. Get `skydiff_default_options()`. They suit stars up to about 5 pixels wide (FWHM). For wider ones, raise `kernel_radius` and `star_radius`. A `star_radius` under `kernel_radius` is taken as `kernel_radius`.
3. Call `skydiff_subtract` with three buffers of your own, for the difference, its noise and its mask. They mustn't overlap each other or the inputs.
4. You get a report with the spots, which `skydiff_drop_Report` frees, or a refusal, which `skydiff_explain` puts in words.

Each spot has a `kind`:

- A **spike** is light that's thinner than a star, in either picture: a hot pixel or a cosmic ray's track. A long track may give several.
- A **trail** is a straight streak in the exposure that's as wide as a star. It's listed once, on its line, with the significance of its strongest piece. Its `ends` are those of its unmasked part.
- A **watched** spot is a place on your watch list, and is no discovery.
- A **star** is anything else, and anything in doubt. Its `flux` is its total light, and `flux_error` is one standard deviation of that. For a spike or a trail, those two are only rough.

With the option `stars_only`, the spikes and the trails are left off the list. The report's `spike_count` and `trail_count` are the same either way.

To follow known objects, set the option `watch_list` to any number of places:

```c
skydiff_Place places[] = {{.x = 380.4, .y = 290.7}, {.x = 61.2, .y = 455.0}};
options.watch_list = (skydiff_PlaceSlice){places, 2};
```

Each gets a watched spot, however little has changed there, and whatever else is listed there. Those come after the other spots, in your order, and `watch_number.value` is the place's number in your list, counted from 0. Each is measured exactly at its place. Its `flux` and `flux_error` are like a star's, and its `significance` is the size of the one over the other. A place gets no spot if it isn't a number, or if its nearest pixel is outside the picture or masked, as it is when the object saturates. Nothing else about the job changes.

Only the reference is blurred, so use the sharpest one that you have. If the exposure's stars are under 0.8 times as wide as the reference's, by the median over the isolated stars, the job is refused as `too_sharp`. If either picture's brightest fitted stars are over about 1.5 times as long as they're wide, it's refused as `too_stretched`.

A call keeps no state, so several threads may call at once. A pair of 4096 × 4096 pictures takes about 10 seconds on one core, or 30 if it's very crowded, and about 13 bytes of working memory for each pixel. Stretched stars add up to a quarter to that time. Each spot takes about a millisecond, half of it for its kind and its light, and a millisecond or two more on a cosmic ray's track. A watched place takes half a millisecond to one, or three times that if others are within about 20 pixels. Overlapping buffers or a lack of memory abort the process, unless the call is inside `skydiff_TRY`.

## Working on it

[SPEC.md](SPEC.md) is the owner's brief, and [NOTES.md](NOTES.md) has the rules that must always hold. [skydiff.stet](skydiff.stet) has the interface and its claims, and its function `survey` does a job in these steps. Each file in src/ begins by saying what it's for.

| Step | Where it starts |
|-|-|
| Pick the stars, and fit the kernel | stars.stet, matching.stet |
| Subtract, and measure the noise | difference.stet, excess.stet, detector.stet |
| Find the spots | spots.stet |
| Find the trails | tracing.stet, with their rules in streak.stet |
| Tell spikes from stars, and measure the stars | catalog.stet, with the words for cosmic rays in hits.stet |
| Refuse a jump or a cloud | copies.stet, cloud.stet |

After that, watch.stet measures the watched places. The C tests are in hosts/c, and each file of them has a script in test/, which runs every draw if it's given `--all`.
