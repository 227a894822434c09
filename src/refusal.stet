// Why a subtraction wasn't made.

// C callers see these as numbers, so a new reason goes last.
pub type Refusal =
  // A width or height isn't positive, or the pictures, their slices or the outputs differ in size.
  | wrong_size
  // An option is outside the range that its comment gives.
  | bad_option
  // Fewer than `min_stars` good stars were found. This is how many there were.
  | too_few_stars(Int)
  // The good stars leave the kernel a guess in part of the field. A lower `degree` may do.
  | poor_coverage
  // No kernel matches most of the stars. The noise estimates or `kernel_radius` may be too small,
  // or the reference too noisy for so sharp an exposure.
  | poor_fit
  // The exposure is so much softer that a kernel of this `kernel_radius` would leave wide halos, or
  // its stars are over about 1.2 times that radius wide (FWHM).
  | kernel_too_small
  // A pixel of the difference, or its noise, is too large for a float.
  | overflow
  // The exposure's stars are under 0.8 times as wide as the reference's. Use a sharper reference.
  | too_sharp
  // A star would be listed, but neighboring stars have faded or brightened together, by more than
  // chance and `tolerance` allow, or a cloud that's too uneven to follow could explain its change.
  | patchy_cloud
  // The stars of one picture or both are over about 1.5 times as long as they're wide.
  | too_stretched
  // A star would be listed, but it's another's copy. Most stars have one at that offset, with the
  // same share of their light, as they do if the telescope jumped during the exposure.
  | doubled_stars

Refusal is Shown {
  fn text(self) -> Text {
    match self {
      :wrong_size => "the pictures and the outputs aren't all of one size"
      :bad_option => "an option is out of range"
      :too_few_stars(count) => "too few good stars: found {count}"
      :poor_coverage => "the good stars don't cover the field"
      :poor_fit => "no kernel matches most of the stars"
      :kernel_too_small => "the blur is too wide for the kernel"
      :overflow => "the difference is too large for a float"
      :too_sharp => "the exposure is too sharp for this reference"
      :patchy_cloud => "neighboring stars have changed together, as under patchy cloud"
      :too_stretched => "the stars are too far from round"
      :doubled_stars => "the stars are doubled, as if the telescope jumped during the exposure"
    }
  }
}
