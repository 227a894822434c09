# Limits

This page says how far skydiff's answers can be trusted. [README.md](README.md) says what the library does. None of these figures is proved. They come from simulated skies, and the last section says which were only measured by hand.

The limits are for the default options, and stars that are up to 5 pixels wide and up to 1.3 times as long as they're wide. From there to 1.5, a job isn't refused, and nearly all are right. But a star of 100 million or more then gives a spot of 5 to about 6 sigma in about one field of 30, and a faint change very near bright light is missed about once in 15.

## On empty sky

Clear of halos, glows and the mask, a new star's significance is its signal over that signal's true scatter, which includes its own shot noise. The median over many is right to 15%, however many bright stars, galaxies or other changes lie elsewhere. That allows for pictures that were resampled, and for noise that's stated up to a quarter too low or 1.8 times too high. It holds over many jobs. In about one very crowded field of a hundred, the median may be 15 to 20% off, if the field also has a turned picture, overstated noise or a curved sky.

## Near bright light

A star that appears or vanishes is listed if it stands 12 sigma clear once the smooth light around it has been fitted and taken off, which takes about 16 sigma by the pictures' noise, and is:

- anywhere on a galaxy that's at least twice as wide as a star,
- 10 pixels or more from the middle of a bright, unsaturated star, or
- 10 pixels or more from the nearest pixel of a saturated star's mask, for a star up to about 400 times too bright.

Nearer than that it may take more, though nearly all such changes are still listed from 3 pixels outside a mask. Within about 6 pixels of a bright star, it can take a tenth of that star's light, or more on a soft night. On the core of a star, or of a galaxy that's about as sharp, a change has to be about five times `tolerance`.

## Light

For stars of 10 sigma or more that are clear of masks, spikes and trails, the median flux is within 5% of the truth in each part of the field, or 10% on a galaxy or in a bright star's wings. Nine in ten are within two errors of it. That's for Gaussian stars, and Moffat ones with a beta of 2.5 or more. Light that lies further out than such a profile allows isn't counted. An error is never under 2.5% of its flux, for the profile's sake, and the stars of one exposure share most of that part.

Two changes that are close both read low, whether they're listed or watched. At 1.4 times a star's FWHM apart, that's by up to 30%.

## Watched places

Wherever a star's flux holds, so does a watched one, however faint. Its mean is right to about a fifth of its error, and nine in ten are within two errors of the truth. The light of spikes, trails and other changes is taken off, but a listed star that's under 3.5 pixels from a place counts as that place's own.

- *On a fitted star.* A change that's too small to get the star dropped is partly taken up by the kernel. One such star among 50 loses about 3% of its change. If the stars that decide most of the kernel all change a little in the same way, that's taken for cloud, and much of it is lost. A steady, bright star may seem to change by up to about 0.2% of its light, or a third of its error.
- *Under patchy cloud* that isn't refused, whatever `spot_threshold` is, the stars around a place show how much steady light it has lost. That's put back, and half of it or more is added to the error. Nine in ten steady stars under such a cloud are then within two errors of 0. It takes five stars that show the cloud, of which the watched one may be one. A cloud that shows in four or fewer can't be told from variables, and five neighbors that really change together are taken for cloud. On a clear night, about one flux in a thousand is altered this way.
- *Close places* take each other's light off, if they're about 1.3 times a star's FWHM apart or more. Nearer ones share their light, and at 1.4 times both may still read low, as close changes do. In a grid of places under 10 pixels apart, a faint flux may be up to 40% low.
- *What isn't taken off.* A change that's neither listed nor watched, such as one whose middle is masked, can put a flux within about 20 pixels off by a sixth of its light, or more if they overlap. One that saturates is taken off, but for the cases below. A trail's light is followed as it rises and falls, but not in a flash that's under about 25 pixels long. A hot pixel under about seven times the noise may be taken for light, as it may in a star.
- *A flux can be several errors off* in these places:
  - beside a saturated star that has vanished,
  - beside a new saturated star that has a bad pixel nearby,
  - beside a change that lies on a trail,
  - on a trail that's under `spot_threshold`, and
  - on a star that has moved.

## Spikes

A spot that's a pixel wide, and listed at 10 sigma or more, is called a spike if its picture wasn't resampled and has stars at least 2.5 pixels wide. That holds on a steady star too, and 6 pixels or more from the center of a real change, however bright. Noise leaves one in several thousand as a star. The worst case is a track that only just reaches 10 sigma on the core of a star 2.5 pixels wide in the reference, at about one in 500.

- *Tracks that share their light* between the pixels that they pass, as real ones do, are fitted as straight lines. Of those that are 10 pixels or longer, and listed at 10 sigma or more, over nineteen in twenty give only spikes. The table gives how many give a star, for 200 to 15,000 in each pixel of their length, on a sky whose noise is 23. Those are even tracks. If the light varies by half from pixel to pixel, about one long track in 50 gives a star, or one in eight of the brightest on a sharp night. Short ones do worst when they're faint: at 2 to 4 pixels and little over 10 sigma, about half give a star on a sharp night. A track through a steady star of the reference is in doubt more often, and about one in seven gives a star. A bright track can hide a change of about 10 sigma that it runs right through, which loses about one such change in several hundred.

  | The track's length | Stars 2.5 to 2.8 pixels wide | 3.8 to 5 pixels wide |
  |-|-|-|
  | 2 to 4 pixels | 1 in 8 | 1 in 150 |
  | 5 to 9 | 1 in 80 | under 1 in 1,000 |
  | 10 or more | 1 in 100 | under 1 in 1,000 |

- *Faint spikes.* A hot pixel that's listed at all is nearly always called a spike. A track needs about five times the noise in each pixel. At four times, half of them are called stars.
- *Resampled spikes.* Aligning spreads a spike over two pixels each way. A hot pixel is then usually still called a spike, but nothing is promised, and any of them may be called a star.
- *Sharp pictures.* Nothing in a picture is called a spike if its stars are under about 2 pixels wide. On a night that's sharper than the reference, a spike on a bright star also has to stand out from that star's rings.
- *A change that a ray has hit* is a star if the change itself is 10 sigma or more, even beside a brighter one. Under about 6 it's called a spike. The spot may be centered on the ray, but its flux leaves out the ray's light as far as that can be told apart. A ray of the opposite sign can cancel a faint change, so that nothing is listed there.
- *A ray that comes nearer than 6 pixels to a change* may give other spots too, and each of those may be called a spike or a star. Nearly all that are 6 pixels or more from the change are spikes. One that's within about 4 may list the change a second time.
- *A bright ray beside a faint change* may leave a single peak, on the ray. That spot is a spike, and the change is listed at its own place.

## Trails

A trail is listed once if it's at least 30 pixels long and its ridge is three times a pixel's noise. That holds however its light rises and falls, whatever changes under it, and even where up to 50 pixels of it are masked. A spot that's under 8.5 pixels from the unmasked part of its line is taken for a piece of it. A change that's 10 pixels or more from all that can be seen of it is a star.

- *Faint trails.* The noise that counts is that of both pictures together. A trail of 30 pixels is found down to about twice that noise, and a long one down to about 1.4 times. A fainter one gives a broken row of stars of 5 to 7 sigma, or nothing.
- *Breaks.* One of over about 20 pixels splits it into two trails, and a star in a break is listed as one. A flash that's no longer than about three times a star's FWHM can't be told from a star, and may be listed as one if the trail can't be seen on both sides of it. So may flashes that outshine the rest of the trail about a hundred times.
- *Close stars in a row,* under about twice their FWHM apart, look like a streak that flickers, and may be listed as a trail if they run for over 20 pixels.
- *Beyond a mask,* a trail goes on only if more of it can be seen than a star would cover, which takes about twice a star's FWHM. A shorter stub may be listed as a star, and the trail then ends at the mask's near side.
- *A trail that's much wider than a star,* or that runs along the mask's edge, gives dozens of stars.
- *Parallel trails.* When stars are 5 pixels wide, one of two trails that are 10 pixels apart often gives up to 25 stars.
- *Trails in the reference* aren't recognized. One gives a row of stars with negative fluxes, about 7 pixels apart, so mask it.
- *Too little to see.* About 22 pixels of a trail have to be unmasked, or 27 if it's uneven, and 14 to 18 of them clear of brighter changes and 6 pixels from the mask on both sides. Otherwise its pieces are listed as stars. A trail that saturates is masked, and at most its wings are listed.
- *On a steeply curved sky,* about one trail in ten leaves a star of 6 to 8 sigma within 15 pixels of its line.
- *In a crowd,* about one long trail in 60 leaves a star of up to about 10 sigma within 15 pixels of its line.
- Rays or a trail that lie on many of a sparse field's stars can still leave too few good ones, and get the job refused.

## Beside a mask

A spot that's flagged as near the mask may be a poor answer. A change whose middle is masked can be listed 5 pixels from its place, with part of its light. Two watched changes that face each other across a masked column, each 8 pixels from it, read about half of their light.

## A new star that saturates

Such a star is masked, and no spot is centered on it. At most its wings are listed, so look in the output's mask for the brightest novae.

## Cloud

A job is refused as `patchy_cloud` if a star of the reference would be listed, and neighboring stars have faded or brightened together by more than chance would arrange. They have to share a change of three times `tolerance` around that star, or half of that over the whole field. Cloud that the kernel follows doesn't count, such as any that thickens evenly. But it follows a wide, uneven cloud only roughly, above all in the corners, so the job is also refused if that could explain a listed star's change.

A spike in either picture and a trail in the exposure are no sign of cloud. A star that lies under one is judged with that light taken off, or is left out if too little of it can be measured. That takes a trail that's recognized, so a very faint one, or one in the reference, can still get a job refused.

The limit is that a cloud which shows clearly in four stars or fewer can't be told from variables, and those stars may be listed. In a field of hundreds of stars, a cloud that takes a tenth from ten well-measured ones leaves the job clean or refused, but for a spot of about 6 sigma in one such field of 300. Scattered variables lie so close by chance as to be refused in under one field of a hundred.

Pictures that are slightly out of line can be refused as `patchy_cloud` too.

## A jump of the telescope

A jump gives every star a copy. The job is refused as `doubled_stars` if most of the 100 brightest fitted stars have gained a share of their light at one offset, up to 20 pixels, and that accounts for about two fifths or more of a listed star. A jump that leaves no spots is accepted, and so are new stars that lie at one offset from under half of the stars.

- *The copies have to show together,* by about 6.5 sigma in all. So the copy of a star that outshines most of the fitted ones ten times or more may be listed. With one star of 500,000 among 48 of 20,000, that happens when under about 2% of the light has moved. If more has, it happens for about one jump in 20 of 5 to 8 pixels, which the kernel nearly matches.
- *Copies on both sides* of each star, if they're alike, are taken for a halo, and may be listed. So are those of a longer jump.
- *A short jump* is partly matched by the kernel. If it moves a tenth of the light or more, the job may be refused for another reason, such as `too_few_stars`.
- *A change that lies where a copy would be* is taken for one if it's under 2.5 times as bright, or if the star that it would be a copy of saturates.

## Rings

Within 10 pixels of a steady star, no pixel of the difference is beyond five times its noise plus this much of the star's peak, or six times its noise if that's more:

| The exposure's stars, beside the reference's | A fitted star, or one among them | A star beyond them |
|-|-|-|
| At least a quarter wider | 1%, or 1.5% if the exposure is the deeper picture | 5% |
| As wide, up to a quarter wider | 5% | 5% |
| Sharper | 15% | 15% |

A star is beyond the fitted ones if it's outside the smallest convex outline that holds all of the report's `stars`. Stretched stars are compared in the direction where the exposure's are least wide beside the reference's. This is for a star that's no brighter than the brightest fitted one, and is clear of brighter stars' halos. No job is refused for its rings.

## The camera

Mask any seam where the sky steps by more than a pixel's noise, as between two amplifiers, or it may be listed as a row of faint spots. Masking one column is enough for a step of up to four times that noise. Pixels that were rounded to whole counts need a noise of at least one count. A picture that was turned to align it has sharper stars in some stripes than in others, which the kernel can't follow. With a turn of about a degree, a bright star gives a spot of 5 to 7 sigma in about one field of a hundred.

Fringes are listed as faint stars. If they're 2 to 3% of the sky, and come every 30 pixels, they give 50 to 320 in a field of 512 by 512.

## Wild pixels

Mask any pixel whose value or noise is wild, since the library takes it at its word.

- A value of -1e29 beside a fitted star can drop the whole watch list, and spoil fluxes.
- A noise of 1e6 hides a change that's 8 pixels away.
- A dead pixel can be listed as a star.

## How these were measured

The tests check the limits for empty sky, bright light, fluxes, cloud and rings, and the main ones for watched places, spikes and trails. Those for cloud are tested with round stars only. A masked seam is tested, and so is a new star that saturates.

These were only measured by hand:

- The rates for stars that are stretched past 1.3.
- The limits for two close changes, and those for watched places that the tests leave out. The tests watch empty sky, stars, galaxies and bright wings, and places beside changes, rays and trails, in rows, under cloud and among variables.
- The limits for faint and resampled spikes, for short tracks that share their light, and for rays nearer than 6 pixels to a change.
- The limits for faint, short, wide, parallel and saturated trails, and for those along the mask's edge, in a crowd or in the reference.
- The limits for jumps, and for pictures that are out of line.
- The limits for rounded pixels, fringes and wild pixels.
