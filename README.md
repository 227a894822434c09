# skydiff

A library for C programs that subtracts a reference star field from a new exposure, and lists what has changed.

It picks bright, isolated stars, drops those that the others show to have changed, and fits a small kernel that blurs the reference to match the exposure and varies across the field. Then it subtracts the blurred reference and the difference between the two skies, and searches what's left with a filter shaped like a star. It opens no files, and its positions are pixels, counted from 0.

## Building it

```sh
stet release skydiff.stet --lib c -o dist/c
cc -O2 -iquote dist/c hosts/c/demo.c hosts/c/telescope.c \
  dist/c/skydiff_rt.c dist/c/libskydiff.a -pthread -lm -o dist/demo
dist/demo dist/demo.pgm
```

The demo simulates two nights, between which one star fades and another appears. It saves both beside their difference, and prints:

```text
34 stars, flux scale 0.826, FWHM 4.5, misfit 0.98
(140.0, 379.9) flux -10799, 32.5 sigma
(300.2, 200.4) flux +3232, 17.7 sigma
```

## Calling it

Start from [hosts/c/demo.c](hosts/c/demo.c). The generated `skydiff.h` explains every field, option and refusal.

1. Describe each aligned picture in a `skydiff_Image`: its size, pixels, noise (one standard deviation for each pixel), mask (anything but 0 is bad) and saturation level.
2. Get `skydiff_default_options()`. They suit stars up to about 5 pixels wide (FWHM). For wider ones, raise `kernel_radius` and `star_radius`.
3. Call `skydiff_subtract` with three buffers of your own, for the difference, its noise and its mask. They mustn't overlap each other or the inputs.
4. You get a report with the spots, which `skydiff_drop_Report` frees, or a refusal, which `skydiff_explain` puts in words.

Only the reference is blurred, so use the sharpest one that you have. If the exposure's stars are under 0.8 times as wide as the reference's, by the median over the isolated stars, the job is refused as `too_sharp`.

A call keeps no state, so several threads may call at once. A pair of 4096 × 4096 pictures takes about 6 seconds on one core, and about 13 bytes of working memory for each pixel. Overlapping buffers or a lack of memory abort the process, unless the call is inside `skydiff_TRY`.

## What's proved

For every call that returns:

- A refusal leaves all three output buffers as they were.
- A job that succeeds reports at least `min_stars` fitted stars. None of them has a masked or saturated pixel, in either picture, within `star_radius + kernel_radius` of it.
- An output pixel is masked exactly when its kernel touches a bad pixel of either picture, or leaves the field.
- No listed spot is centered on such a pixel, and each one's significance is at least `spot_threshold`.

## What's only tested

All of the tests use simulated skies. None uses real telescope data.

- That the reported stars are the ones that were fitted, and that the fit reads no farther from them than that. A test overwrites the bad pixels, and expects the same output.
- That an ordinary pixel never counts as bad, that good pictures are accepted, and which reason a refusal gives.
- All of the numerical work: which stars are isolated and steady, the kernel, the sky, the noise, and the spots' positions, fluxes and significances.
- That what has changed is listed and isn't fitted, and that steady stars and empty sky give no more spots than noise. About 200 fields are drawn, with bright variables, sharp nights, thin cloud, crowds and saturated stars.
- Calls from C: a whole 2048 × 4096 chip, several threads at once, and untouched output when memory runs out.
- That a call ends without a panic. Indexes and integer sums are checked at run time.
