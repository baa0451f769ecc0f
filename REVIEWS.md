# Reviews

## 2027-01-07, at 7ff314e (after `keep`)

**No bug found.** Four gaps that README.md or NOTES.md name could hurt a user, and are listed below.

### What was tried

All of it went through the built server, on the loopback address.

- The ticket's seven cases, and `keep` with too few needles, with pins and with repeats.
- About 24,000 random designs and orders of up to 10 colors and 10 fabrics, on the sample chart and
  one of 400 threads. Each match was checked by a separate program with its own color formulas:
  pins, pairs, cloth, needles, stock, differences, flags, and the order and marks of `threads`. None
  was wrong. About 15,000 were also given to a separate search, which found no set for any that the
  server had refused with a reason other than `gave_up`.
- Odd requests: repeated and unknown members, huge numbers, deep nesting, bad UTF-8, 65,000-byte
  names, and 36 ways to write a color. Odd charts: cut short, doubled, empty, with other columns or
  line ends, and with quotes or extreme values. Each was read rightly or refused with a message.
- 100 colors on 4,096 threads (under 2 s), a sender outside `--allow`, IPv6, a repeat, a reply sent
  back, clients that had gone, a burst of 150, and a restart while busy. With three and with five
  machines flooding, another machine was matched within 4 s.

### For the owner to decide

All use the sample chart.

1. **An order can get `gave_up` on 6 needles, though it's matched on 5.** The set for 5 needles (109,
   132, 107, 125 and 101) fits 6 as well, and 7 needles are matched too. Asking again gets the same
   refusal. You settled that `gave_up` is enough, so this isn't counted as a bug. But README.md put
   it down to there being very few acceptable sets, and here there's a needle to spare. Is it still
   enough for orders?

       {"needles":6,"contrast":35,"keep":["107","101"],
        "colors":[{"name":"a","color":"#f03061"},{"name":"b","color":"#19ad20"},
                  {"name":"c","color":"#000000"},{"name":"d","color":"#ffffff"},
                  {"name":"e","color":"#ae6cd6"}],
        "distinct":[["c","a"],["c","b"],["d","b"],["d","c"],["e","c"]],
        "fabrics":[{"name":"gold","color":"#f2c230"},{"name":"pink","color":"#f1a7c0"},
                   {"name":"navy","color":"#1c2748"},{"name":"maroon","color":"#6b1f2e"},
                   {"name":"black","color":"#111111"},{"name":"charcoal","color":"#444444"},
                   {"name":"sky","color":"#8fbce6"}]}

   It's rare. Of 9,451 random requests, 80 got `gave_up`, and a set was found for 6 of those, with
   and without `keep`. All 6 were orders of 6 or more fabrics, at a contrast of 30 or 40.

2. **With one needle free, an order can get a much poorer set than the best.** Here the only choice
   of spool is the third. The server takes Espresso (123), at a cost of 1,737.52. Scarlet (111) costs
   1,325.46, which the server finds if `d` is pinned to it on navy. So the set is 31% dearer, and the
   design's two reds are never sewn in red. The poor matches are flagged, but nothing says that a
   better set exists. Of about 13,000 matches, 3 were over 8% dearer than the other search's. All 3
   were orders with black and white kept, and one or two needles free.

       {"needles":3,"contrast":40,"keep":["107","101"],
        "colors":[{"name":"a","color":"#70b7bd"},{"name":"b","color":"#5d8b86"},
                  {"name":"c","color":"#4fd85c"},{"name":"d","color":"#d4320b"},
                  {"name":"e","color":"#ffffff"},{"name":"f","color":"#a1f319"},
                  {"name":"g","color":"#c15014"}],
        "distinct":[["e","d"],["g","c"]],"on_fabric":["a","b","c","d","f"],
        "fabrics":[{"name":"navy","color":"#1c2748"},{"name":"red","color":"#c8202f"},
                   {"name":"green","color":"#1f4d2e"},{"name":"maroon","color":"#6b1f2e"},
                   {"name":"sky","color":"#8fbce6"},{"name":"gray","color":"#9a9a9a"}]}

3. **A color outside sRGB can be a poor match without a flag.** It's brought into sRGB first, as
   NOTES.md says, and the reply doesn't say so. This gets Teal with a difference of 4.21 and no flag,
   though Teal is 7.36 from the color that was asked for, which is over the tolerance of 5.

       {"needles":1,"colors":[{"name":"a","color":"lab(45.8 -45 -22)"}]}

4. **A refusal doesn't say when the kept spools are to blame** (open question 2 in NOTES.md). This
   gets `impossible`, with no colors named and the message "no set of the available threads keeps
   these colors apart with this many needles". No colors have to be kept apart here, and it's matched
   without `keep`, so the message sends the digitizer looking in the wrong place.

       {"needles":3,"keep":["107","101"],
        "colors":[{"name":"text","color":"#1b2950","pin":"136"},
                  {"name":"shield","color":"#c8202f","pin":"111"}]}
