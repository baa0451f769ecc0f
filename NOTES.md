# Notes

## Rules that must always hold
A rule about colors holds for a design by itself, and in every colorway of an order.

1. Touching colors that I marked as distinct get threads with at least the contrast that I asked for.
2. Colors that touch are never sewn with the same thread.
3. My whole design or order never needs more threads than my machine has needles, counting the
   spools that I keep.
4. A color that I pinned keeps its thread, except on a fabric where I pinned it to another.
5. Each of my colors gets one thread, which the shop has in stock or is already on my machine.
6. A color that lies on the cloth always gets a thread with the contrast that I asked for against
   that fabric.
7. No fabric gets a colorway that's further off in total than another in the reply that would be
   acceptable on it.
8. Whenever I get a match, `threads` has every spool that I keep, once, and marked as loaded. Any
   other spool in it is one that's used.
9. If no acceptable set is found, I'm told so. I'm never told that there is none when there is one.
10. What a reply tells me is true. Each difference, contrast and flag is true of the color as I wrote
    it, the spools that it marks as loaded are the loaded ones, and a fabric that a refusal names
    really has that trouble.
11. A pair that I misspelled is never ignored. My request is refused.
12. However many designs one other machine sends, mine still gets its turn.

## Other rules
- The same request and chart always get the same set. The search counts its steps, not the time.
- Differences and contrasts are rounded down to hundredths, so rounding never grants contrast.
- A poor match is flagged, and never refused. So too few needles can put unlike colors on one
  thread.
- A pair's order doesn't matter. A pair that's in both lists is distinct, and a distinct pair gets
  different threads even at a contrast of 0.
- Pinning a color twice on one fabric is invalid even if both pins name the same thread. A pin that
  every fabric replaces still has to be in the chart, and in stock or loaded. `on_fabric` needs
  `fabrics` even if it's empty.
- If no thread is available at all, a color on the cloth is `lost_on_fabric`, even at a contrast of
  0.
- Equally poor matches are flagged in the request's order.
- A request with several mistakes is told of the first that's found. Unknown loaded and kept codes
  come before the colors' pins, those before the pairs, and those before the fabrics.
- A refusal names the colors that it blames once each, in the request's order.
- A color whose alpha rounds to 255 out of 255 counts as opaque, in any notation.
- A `fabrics` or `on_fabric` of null counts as left out.
- Two fabrics whose colorways are equally far off, and would each do for the other, get the same
  one.
- Keeping more spools than there are needles isn't `invalid`. If the kept spools and the pins don't
  fit together, the reason is `impossible`, unless another would hold with those spools only loaded.
- A datagram gets no reply if it doesn't begin as a JSON object, or if it begins `{"status":`, as
  replies do.
- SIGTERM or Ctrl-C stops the server at once, and requests under way may get no reply. The exit code
  is 0 once the chart has been read. A bad option or chart exits with 2, and a port that can't be
  opened with 1.
