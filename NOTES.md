# Notes

## Open questions
None.

## Rules that must always hold
Rules 1 to 6 have no exceptions. The others hold within the limits in LIMITS.md, which also gives their figures.

1. A saturated or masked star never helps fit the kernel.
2. With too few good stars, the job is refused.
3. A refusal leaves my output buffers exactly as they were.
4. Every output pixel whose kernel touches a bad pixel is masked, and no other is.
5. No listed spot, of any kind, is centered on a masked or bad pixel.
6. Asking for stars only takes the spikes and the trails off the list, and a watch list only adds its own spots. Neither changes the other spots, the three outputs, whether the job is refused, or the rest of the report, which counts the spikes and the trails either way.
7. When a job succeeds, steady stars, steady galaxies and empty sky give no more spots than noise would, apart from watched ones.
8. A clear change in an unmasked star is listed, even if it's the brightest in the field, and that star isn't among the fitted ones. A star that appears or vanishes on a galaxy, or in a brighter star's unmasked wings, is listed if it stands clear of the smooth light around it.
9. The rings that a steady star leaves in the difference are no more than noise and a small share of its peak. No job is refused for its rings.
10. A new star on empty sky gets the significance that the noise there really allows, whatever lies elsewhere in the field.
11. A real change that's clear of trails and cosmic rays is never called a spike or a trail. Anything in doubt is a star. So are new stars in a row, 12 pixels or more apart, and a clear change that a cosmic ray has hit, even if a brighter change lies beside it.
12. Light that's one pixel wide, in either picture, is called a spike, even on a steady star or beside a real change, however bright. Nearly all long tracks that share their light between pixels give only spikes too.
13. A straight streak in the exposure that's as wide as a star is listed once, as a trail, however its light rises and falls, whatever changes under it, and even where part of it is masked. Its spot is centered on its line, has the significance of its strongest piece, and gives the ends of its unmasked part to 5 pixels. It goes on beyond a mask only if a streak can be seen there. A change that's clear of every part of it that can be seen is a star.
14. A star's flux is its total light, in the exposure's unit, and nine in ten are within two errors of the truth. On empty sky the error is at most 1.3 times the true scatter, plus 4% of the flux.
15. Each watched place that can be measured gets one spot of the kind `watched`, however low its significance, and whatever else is listed there. Those come after the other spots, in the watch list's order. Each gives its place's number, is measured exactly at that place, and has the size of its flux over its error as its significance.
16. Wherever a star's flux can be trusted, a watched flux can too, however faint. It's right on average, and nine in ten are within two errors of the truth. Where neighboring stars show a patch of cloud that isn't refused, it allows for that in its value and its error, whatever the spot threshold. Scattered variables on a clear night aren't taken for such a cloud.
17. Cloud that thickens evenly across the field is accepted, and so are many variables scattered over it. Spikes in either picture and trails in the exposure don't make a clear night count as cloudy, and don't let a cloud's stars onto the list, even where they lie on a star.
18. If the telescope jumped during the exposure, and the stars' copies would be listed, the job is refused as `doubled_stars`. A jump that leaves no spots is accepted, and a steady telescope isn't taken for one.

## Other rules
- A pixel is also bad if it's saturated, if its noise isn't positive, or if its value or noise is NaN or at least 1e30 in size. If the saturation level is NaN, every pixel is bad.
- The kernel is a square, so a bad pixel masks a whole square around it, and the field has a masked border as wide as the kernel's radius.
- A sharper exposure is matched best from a deep reference. From one that's far noisier than the exposure, it may be refused as a poor fit.
- A star is isolated if no peak near it has a tenth of its height and stands out from its own wings. Its peaks in the two pictures have to be within a pixel of each other.
- A source that's 1.5 times as wide as a star, in the reference, is a galaxy. It isn't fitted, and doesn't count toward `min_stars`, though it does toward `max_stars`. The stars are the narrowest group of sources, so if under about a twentieth are stars, the narrowest galaxies are taken for stars too.
- The brightest stars are tried first, from each part of the field in turn. Those that have varied or don't match are dropped, and don't count toward `min_stars`. If over half are dropped, the job is refused.
- The kernel's brightness follows what most stars agree on, and no star counts for more than `tolerance` allows. It varies across the field, as under thin cloud, only as far as the stars show that it does. So does each feature of its shape.
- A star has varied if its light is about 3.5 standard deviations from what the others predict. So a star can be dropped for a change that's too small to list.
- A star that decides most of the kernel around it is also compared with a kernel from the others, and is dropped if it has moved or has something new beside it.
- The job is refused if the kernel's radius is under three times the Gaussian width of the blur that's needed, or under twice that of the exposure's stars.
- A change that's smooth over much more than 64 pixels is taken for sky, and removed. A sky that curves faster is partly left in the difference. The sky isn't measured in bright stars' halos, where it follows the sky around them.
- Fading is listed as well as brightening, with a negative flux. By default a star has to change by about 5%, however bright it is, and so does a galaxy that's about as sharp as one.
- A spot on a galaxy or near a much brighter star has to stand out from the smooth glow that those leave, and from the rings that the kernel's own errors may leave. Where the glow is lumpy, as beside a trail, it has to stand out from the lumps too. Glows and rings stay in the difference image, and aren't in its noise. The rings are worst around a star that far outshines the fitted ones, and from a noisy reference.
- A spot's significance is measured above the level, slope and curve of the difference around it, if the level is beyond its noise, and is then 4% lower. A star's flux always is. So something new that's many times wider than a star, like a comet, is listed only if it's bright, and with a small part of its flux. When stars are stretched, it takes more near a bright star, and most at the edge of a saturated one's mask.
- A small change in a star that outshines all of the fitted ones a hundred times may be placed up to about two pixels off.
- The report's FWHM assumes Gaussian stars.
- A variable's error includes the scatter that the fitted stars show beyond their noise, which is `tolerance` at most. So a flux over its error isn't the spot's significance.
- A change that a ray has hit has the sign of its own light, whatever the ray's. One that a ray had swallowed has the significance that's left once the ray's light is taken off.
- A watched flux's error allows for what's left of the trails and the changes that were taken off it.
- A watched flux can depend a little on the rest of the watch list. Of two places that are too close to be told apart, each has some of the other's light unless that's listed.
- A cosmic ray that's near enough to a trail is taken for a piece of it, like any other spot. So is a spot that has little light of its own once the trail's is taken off, if it's a little further out or the line is masked there. A trail is flagged as near the mask if any of it is masked.
- Patchy seeing, or a cluster of stars that really change together, can also be refused as `patchy_cloud`. So can a small, real change near the edge, under cloud that thickens unevenly.
- A spot's error is set to match the scatter of the difference's own empty sky, among places with a like stated noise. It's lowered only if the noise is clearly overstated in every part of the field, and by half at most. The output's noise includes none of this. In a field under about 100 pixels each way, the stated noise is taken at its word.
- Noise alone reaches the default threshold about once in three million pixels.
