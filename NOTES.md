# Notes

## Open questions
- **May touching colors share a thread if they aren't marked as distinct?** The spec combines colors
  "where they don't meet", so here they may not: they get different threads, however alike. A design
  tool that wants to allow it leaves the pair out.
- **How is contrast measured?** The spec doesn't say. It's the CIEDE2000 difference between the two
  threads' measured colors, which counts hue as well as lightness.
- **Can a match be too poor to accept?** Here it can't. A set is acceptable if it keeps the rules
  below, so too few needles can put unlike colors on one thread. Those matches are flagged.
- **Is it enough to say that no set was found?** The spec asks no more, so the search stops after
  about 1.5 s with `gave_up`. With 400 threads, about 1 in 100 random designs of up to 14 colors got
  that. Nearly all had no set, like five colors that touch in a ring on two needles. But six colors
  on three needles at a contrast of 74 had one, and it was missed. A longer search, or a second one
  that shares out the needles first, would settle more of them.
- **How strongly should a loaded spool be favored?** Here it's worth 2 units of difference in all,
  however many colors use it. So two colors give up a loaded spool for one that's 1.5 nearer to each.
  It could be worth 2 for each color instead.

## Rules that must always hold
1. Touching colors that I marked as distinct get threads with at least the contrast that I asked for.
2. Colors that touch are never sewn with the same thread.
3. I'm never given more threads than my machine has needles.
4. A color that I pinned keeps its thread.
5. Each of my colors gets one thread, which the shop has in stock or is already on my machine.
6. If no acceptable set is found, I'm told so. I'm never told that there is none when there is one.
7. A pair that I misspelled is never ignored. My request is refused.
8. What a reply tells me of its set is true: each difference, which spools are loaded, and which
   matches are over my tolerance.
9. However many designs one other machine sends, mine still gets its turn.

## Other rules
- The same request and chart always get the same set. The search counts its steps, not the time.
- Differences are rounded down to hundredths, so rounding never grants contrast.
- A pair's order doesn't matter. A pair that's in both lists is distinct, and a distinct pair gets
  different threads even at a contrast of 0.
- A request is invalid if it repeats a color's name, pairs a color with itself or with an unknown
  one, pins or loads a thread that isn't in the chart, or pins one that's neither in stock nor loaded.
- A loaded spool that the set doesn't use takes up no needle, since it can be swapped out.
- A CSS color outside sRGB is brought into sRGB before it's matched.
- A datagram gets no reply if it doesn't begin as a JSON object, or if it begins `{"status":`, as
  replies do.
- SIGTERM or Ctrl-C stops the server at once, and requests under way may get no reply. The exit code
  is 0 once the chart has been read, which takes about 3 s for the largest. A bad option or chart
  exits with 2, and a port that can't be opened with 1.
