# Notes

## Open questions about the spec
- **Which pairs count toward "too few"?** Overlapping pairs can number thousands while they all
  compare the same two stretches of time. So a point reports every pair that it used, but is kept
  only if 5 of them share no sample.
- **How long is "sustained", and how close is "matching"?** Taken as a factor of 5 in averaging
  time, or 10 for a flat stretch, within 0.1 of the slope from end to end, and within 0.15 over
  every doubling or more. So a curve with only a narrow valley gets no bias instability, although
  many data sheets would quote its lowest point.
- **What is a gap?** Taken as a missing reading, or a time step that is more than 40% off the usual
  one. Nothing is filled in.
- **"Several units"** is read as several sensors, and not as several units of measure.

## Rules that must always hold
1. No average spans a gap in my recording.
2. Each point tells me exactly how many pairs it used, and it used every pair there was.
3. A point with too few pairs is left off, and no other is.
4. A noise figure is quoted only where the curve holds its slope over a sustained stretch.
5. The numbers are the standard ones: a sensor whose noise I know gets that noise back.
6. My recordings are never overwritten, and a damaged one is refused and not guessed at.
