# Notes

## Open questions
None.

## Rules that must always hold
1. A saturated or masked star never helps fit the kernel.
2. With too few good stars, the job is refused.
3. A refusal leaves my output buffers exactly as they were.
4. Every output pixel whose kernel touches a bad pixel is masked, and no other is.
5. No listed spot, of any kind, is centered on a masked or bad pixel.
6. When a job succeeds, steady stars, steady galaxies and empty sky give no more spots than noise would, apart from watched ones, within README.md's limits for cloud, jumps and the camera.
7. A clear change in an unmasked star is listed, even if it's the brightest in the field, and that star isn't among the fitted ones.
8. When the exposure is at least a quarter wider than the reference, a steady star leaves no pixel, within 10 pixels of it, beyond five times that pixel's noise plus 1% of the star's peak. That's for the fitted stars and those among them, and it's 1.5% if the exposure is deeper than the reference. It's 5% for a star beyond them, which means outside the smallest convex outline that holds all of the fitted stars. It's 5% for any star on other nights that are no sharper than the reference, and 15% on sharper ones. For a faint star, that share counts as at least the pixel's noise. This is for a star that's no brighter than the brightest fitted one, and is clear of brighter stars' halos. Stretched stars are compared in the direction where the exposure's are least wide beside the reference's. No job is refused for its rings.
9. A star that appears or vanishes on a galaxy, or in a brighter star's unmasked wings, is listed if it stands 12 sigma clear once the smooth light around it has been fitted and taken off. Beside a saturated star, that holds from 10 pixels outside the mask. README.md says how near other bright light it holds.
10. Cloud that thickens evenly across the field is accepted, and so are many variables scattered over it.
11. A new star on empty sky, clear of halos, glows and the mask, gets the significance that the noise there really allows, whatever lies elsewhere in the field. Over many such stars, in many jobs, the median is within 15% of the signal over its true scatter.
12. A real change that's clear of trails and cosmic rays is never called a spike or a trail. Anything in doubt is a star. So are new stars in a row, 12 pixels or more apart, and a change of 10 sigma that a cosmic ray has hit, even if a brighter change lies beside it.
13. Asking for stars only takes the spikes and the trails off the list, and changes nothing else. The report counts the spikes and the trails either way.
14. Light that's one pixel wide, in either picture, is called a spike if it's listed at 10 sigma or more, also on a steady star, and 6 pixels or more from the center of a real change, however bright. That holds if the picture wasn't resampled, and its stars are at least 2.5 pixels wide. In such a picture, nineteen in twenty tracks that share their light between pixels give only spikes, if they're 10 pixels or longer and listed at 10 sigma or more, within README.md's limit for a track through a star of the reference.
15. A straight streak in the exposure that's as wide as a star, at least 30 pixels long and three times a pixel's noise at its ridge is listed once, as a trail, however its light rises and falls along it, whatever changes under it, and even where up to 50 pixels of it are masked. Where it breaks off, it may be listed as several trails, and a flash that's no longer than a star is in doubt. With under about 22 pixels left unmasked, or with a much brighter change on so short a trail, it may be listed as stars. Its spot is centered on its line, has the significance of its strongest piece, and gives the ends of its unmasked part to 5 pixels. It goes on beyond a mask only if a streak can be seen there, so a stub that's no longer than a star is in doubt. A change that's 10 pixels or more from every part of it that can be seen is a star, and a nearer one may be taken for part of it.
16. A star's flux is its total light, in the exposure's unit. For stars of 10 sigma or more that are clear of masks, spikes and trails, the median is within 5% of the truth in each part of the field, or 10% on a galaxy or in a bright star's wings. Nine in ten are within two errors of the truth. On empty sky the error is at most 1.3 times the true scatter, plus 4% of the flux. That's for Gaussian stars, and Moffat ones with a beta of 2.5 or more, on a night within README.md's limits.
17. Spikes and trails don't make a clear night count as cloudy, and don't let a cloud's stars onto the list. That's for a spike in either picture, a trail in the exposure, and a star that lies under one of those.
18. A watch list only adds its own spots. The other spots, the rest of the report, the three outputs and whether the job is refused are the same without it.
19. Wherever a star's flux can be trusted, by rule 16, a watched flux can too, however faint. It's right on average, and nine in ten are within two errors of the truth.
20. Each watched place that can be measured gets one spot of the kind `watched`, however low its significance, and whatever else is listed there. Those come after the other spots, in the watch list's order, and each gives its place's number, counted from 0. Each is measured exactly at its place, which is its position. Its significance is the size of its flux over its error.
21. If the telescope jumped by up to 20 pixels during the exposure, and the stars' copies would be listed, the job is refused as `doubled_stars`, within README.md's limits. A jump that leaves no spots is accepted, and a steady telescope isn't taken for one.
22. Where five neighboring stars or more show a patch of cloud, a watched flux allows for it, in its value and its error, whatever the spot threshold. So nine in ten steady stars under it are within two errors of 0, unless the job is refused. Scattered variables on a clear night aren't taken for such a cloud.

## Other rules
- A pixel is also bad if it's saturated, if its noise isn't positive, or if its value or noise is NaN or at least 1e30 in size. If the saturation level is NaN, every pixel is bad.
- A bad pixel in either picture masks the whole kernel square around it.
- A border as wide as the kernel's radius is masked.
- A sharper exposure is matched best from a deep reference. From one that's far noisier than the exposure, it may be refused as a poor fit.
- A star is isolated if no peak near it has a tenth of its height and stands out from its own wings. Its peaks in the two pictures have to be within a pixel of each other.
- A source that's 1.5 times as wide as a star, in the reference, is a galaxy. It isn't fitted, and doesn't count toward `min_stars`, though it does toward `max_stars`. The stars are the narrowest group of sources, so if under about a twentieth are stars, the narrowest galaxies are taken for stars too.
- The brightest stars are tried first, from each part of the field in turn. Those that have varied or don't match are dropped, and don't count toward `min_stars`. If over half are dropped, the job is refused.
- The kernel's brightness follows what most stars agree on, and no star counts for more than `tolerance` allows. It varies across the field, as under thin cloud, only as far as the stars show that it does. So does each feature of its shape.
- A star has varied if its light is about 3.5 standard deviations from what the others predict. So a star can be dropped for a change that's too small to list.
- A star that decides most of the kernel around it is also compared with a kernel from the others, and is dropped if it has moved or has something new beside it.
- The job is refused if the kernel's radius is under three times the Gaussian width of the blur that's needed, or under twice that of the exposure's stars.
- A change that's smooth over much more than 64 pixels is taken for sky, and removed. A sky that curves faster is partly left in the difference. The sky isn't measured in bright stars' halos, where it follows the sky around them.
- Fading is listed as well as brightening, with a negative flux. By default a star has to change by about 5%, however bright it is, and so does a galaxy that's about as sharp as one.
- A spot on a galaxy or near a much brighter star has to stand out from the smooth glow that those leave, and from the rings that the kernel's own errors may leave. Where the glow is lumpy, as beside a trail, it has to stand out from the lumps too. Glows and rings stay in the difference image, and aren't in its noise. The rings are worst around a star that far outshines the fitted ones, and from a noisy reference.
- A spot's significance is measured above the level, slope and curve of the difference around it, if the level is beyond its noise, and is then 4% lower. A star's flux always is. So something new that's many times wider than a star, like a comet, is listed only if it's bright, and with a small part of its flux. When stars are stretched, it takes more near a bright star, and most at the edge of a saturated one's mask.
- A small change in a star that outshines all of the fitted ones a hundred times may be placed up to about two pixels off.
- The report's FWHM assumes Gaussian stars.
- A variable's error includes the scatter that the fitted stars show beyond their noise, which is `tolerance` at most. So a flux over its error isn't the spot's significance.
- A change that a ray has hit has the sign of its own light, whatever the ray's.
- A change that a ray had swallowed gets a spot of its own, which has the significance that's left once the ray's light is taken off.
- A watched place can't be measured if it isn't a number, or if its nearest pixel is outside the picture or masked. It then gets no spot, so a watched object that saturates leaves a gap in its light curve.
- A watched flux leaves out the light of spikes, trails, a change that saturates, and listed stars that are 3.5 pixels or more from its place. A change that's nearer counts as the place's own. Its error allows for what's left of those trails and changes.
- Watched places that are close take each other's light off, so a flux can depend a little on the rest of the watch list. Two that are under about 1.3 times a star's FWHM apart can't be told apart, and each has some of the other's light unless that's listed.
- A cosmic ray that's under 8.5 pixels from a trail's unmasked line is taken for a piece of the trail too. So is a spot that has little light of its own once the trail's is taken off, if it's a little further out or the line is masked there. A trail is flagged as near the mask if any of it is masked.
- Patchy seeing, or a cluster of stars that really change together, can also be refused as `patchy_cloud`. So can a small, real change near the edge, under cloud that thickens unevenly.
- A spot's error is set to match the scatter of the difference's own empty sky, among places with a like stated noise. That allows for pictures that were resampled to align them, and for noise that's a little understated. It's lowered only if the noise is clearly overstated in every part of the field, and by half at most. The output's noise includes none of this. In a field under about 100 pixels each way, the stated noise is taken at its word.
- Noise alone reaches the default threshold about once in three million pixels.
