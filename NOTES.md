# Notes

## Open questions
- **Does a bad pixel in the new exposure spread?** Only the reference is blurred, so "whose kernel touches a bad pixel" could mean only the reference's. Here a bad pixel in either image masks the whole kernel square around it. That meets both readings, and costs some sky.
- **Are cosmic rays already masked?** They're assumed to be. One that isn't is a real difference between the pictures, and is listed.
- **How few stars are too few?** The spec gives no number. It's an option, 20 by default.

## Rules that must always hold
1. A saturated or masked star never helps fit the kernel.
2. With too few good stars, the job is refused.
3. A refusal leaves my output buffers exactly as they were.
4. Every output pixel whose kernel touches a bad pixel is masked, and no other is.
5. No listed spot is centered on a masked or bad pixel.
6. A star that hasn't changed leaves no ring and no spot, and a clear change is listed.
