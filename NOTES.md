# Notes

## Open questions
- **Should patchy cloud be refused?** Where the light or the seeing varies across the field faster than `degree` can follow, by several times `tolerance`, the job succeeds and lists steady stars, against rule 6. Today they're taken to have changed, and the remedy is a higher `tolerance`.

## Rules that must always hold
1. A saturated or masked star never helps fit the kernel.
2. With too few good stars, the job is refused.
3. A refusal leaves my output buffers exactly as they were.
4. Every output pixel whose kernel touches a bad pixel is masked, and no other is.
5. No listed spot is centered on a masked or bad pixel.
6. When a job succeeds, a star that hasn't changed leaves no ring beyond the kernel's own errors (see below), and steady stars and empty sky give no more spots than noise would.
7. A clear change in an unmasked star is listed, even if it's the brightest in the field, and that star isn't among the fitted ones.

## Other rules
- A pixel is also bad if it's saturated, if its noise isn't positive, or if its value or noise is NaN or at least 1e30 in size. So a new star that saturates is masked, and at most its wings are listed.
- A bad pixel in either picture masks the whole kernel square around it.
- A cosmic ray that nobody masked is listed.
- A border as wide as the kernel's radius is masked.
- A sharper exposure is matched best from a deep reference. From one that's far noisier than the exposure, it may be refused as a poor fit.
- A star is isolated if no significant peak near it has a tenth of its height. Its peaks in the two pictures have to be within a pixel of each other.
- The brightest stars are tried first, from each part of the field in turn. Those that have varied or don't match are dropped, and don't count toward `min_stars`. If over half are dropped, the job is refused.
- The kernel's brightness follows what most stars agree on, and no star counts for more than `tolerance` allows. It varies across the field, as under thin cloud, only as far as the stars show that it does.
- A star has varied if its light is about 3.5 standard deviations from what the others predict. So a star can be dropped for a change that's too small to list.
- A star that decides most of the kernel around it is also compared with a kernel from the others, and is dropped if it has moved or has something new beside it.
- The job is refused if the kernel's radius is under three times the Gaussian width of the blur that's needed.
- A change that's smooth over more than about 64 pixels is taken for sky, and removed. The sky isn't measured in bright stars' halos, where it follows the sky around them.
- Fading is listed as well as brightening, with a negative flux. By default a star has to change by about 5%, however bright it is.
- A spot near a much brighter star has to stand out from the halo that the star may leave, and from the rings that the kernel's own errors may leave. Those stay in the difference image, and aren't in its noise. The rings are worst around a star that far outshines the fitted ones, and from a noisy reference.
- A small change in a star that outshines all of the fitted ones a hundred times may be placed up to about two pixels off.
- Fluxes and the FWHM assume Gaussian stars. With realistic wings, a flux comes out about a tenth low.
- Noise alone reaches the default threshold about once in three million pixels.
