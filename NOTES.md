# Notes

## Open questions
1. Which curve do the design tools mean by `color(rec2020 …)`? CSS's drafts have had two. The server
   uses BT.2020's own, on which `0.5 0.5 0.5` is `#8b8b8b`, so a color that a screen can show means
   what it always has here. On the other, a plain gamma of 2.4, that gray is `#787878`.

## Rules that must always hold
1. Touching colors that I marked as distinct get threads with at least the contrast that I asked for.
2. Colors that touch are never sewn with the same thread.
3. I'm never given more threads than my machine has needles, counting the spools that I keep.
4. A color that I pinned keeps its thread, except on a fabric where I pinned it to another.
5. Each of my colors gets one thread, which the shop has in stock or is already on my machine.
6. If no acceptable set is found, I'm told so. I'm never told that there is none when there is one.
7. A pair that I misspelled is never ignored. My request is refused.
8. What a reply tells me of its set is true: each difference, which spools are loaded, and which
   matches are over my tolerance.
9. However many designs one other machine sends, mine still gets its turn.
10. A color that lies on the cloth always gets a thread with the contrast that I asked for against
    that fabric.
11. My whole order never needs more threads than I have needles, and every colorway keeps my pins
    and pairs.
12. What I'm told of an order is true: each difference and contrast, and that it has no answer.
13. No fabric gets a colorway that's further off in total than another in the reply that would be
    acceptable on it.
14. Whenever I get a match, every spool that I keep is in `threads`, once, and is marked as loaded.
15. Every spool in `threads` is one that's used or one that I keep.
16. A fabric that a refusal names is one that really has that trouble.
17. Each difference, contrast and flag that I'm given is true of the color as I wrote it.

## Other rules
- The same request and chart always get the same set. The search counts its steps, not the time.
- Differences and contrasts are rounded down to hundredths, so rounding never grants contrast.
- A poor match is flagged, and never refused. So too few needles can put unlike colors on one
  thread.
- A pair's order doesn't matter. A pair that's in both lists is distinct, and a distinct pair gets
  different threads even at a contrast of 0.
- A request is invalid if it repeats a color's name, pairs a color with itself or with an unknown
  one, pins, loads or keeps a thread that isn't in the chart, or pins one that's neither in stock nor
  loaded. A kept spool counts as loaded.
- An order is also invalid if it repeats a fabric's name, names an unknown color in `on_fabric` or
  `pins`, or pins a color twice on one fabric, even to the same thread. A pin that every fabric
  replaces still has to be in the chart, and in stock or loaded. `on_fabric` needs `fabrics`, even
  if it's empty.
- If no thread is available at all, a color on the cloth is `lost_on_fabric`, even at a contrast of
  0.
- A refusal names the colors that it blames once each, in the request's order.
- A color whose alpha rounds to 255 out of 255 counts as opaque, in any notation.
- A `fabrics` or `on_fabric` of null counts as left out.
- Two fabrics whose colorways are equally far off, and would each do for the other, get the same
  one.
- A loaded spool that the set doesn't use takes up no needle, since it can be swapped out, unless
  it's kept. A kept spool never gives up its needle, and costs nothing if it isn't used.
- Keeping more spools than there are needles isn't `invalid`. If the kept spools and the pins don't
  fit together, the reason is `impossible`, unless another would hold with those spools only loaded.
- A datagram gets no reply if it doesn't begin as a JSON object, or if it begins `{"status":`, as
  replies do.
- SIGTERM or Ctrl-C stops the server at once, and requests under way may get no reply. The exit code
  is 0 once the chart has been read, which takes about 3 s for the largest. A bad option or chart
  exits with 2, and a port that can't be opened with 1.
