# Reviews

## 2027-01-07, at 7ff314e (after `keep`)

**No bug found.** Four gaps that README.md or NOTES.md name could hurt a user, and are listed below.

### What was tried

All of it went through the built server, on the loopback address.

- The ticket's seven cases, and `keep` with too few needles, with pins and with repeats.
- About 24,000 random designs and orders of up to 10 colors and 10 fabrics, on the sample chart and
  one of 400 threads. Each match was checked by a separate program with its own color formulas:
  pins, pairs, cloth, needles, stock, differences, flags, and the order and marks of `threads`. None
  was wrong. About 15,000 were also given to a separate search, which found no set for any that the
  server had refused with a reason other than `gave_up`.
- Odd requests: repeated and unknown members, huge numbers, deep nesting, bad UTF-8, 65,000-byte
  names, and 36 ways to write a color. Odd charts: cut short, doubled, empty, with other columns or
  line ends, and with quotes or extreme values. Each was read rightly or refused with a message.
- 100 colors on 4,096 threads (under 2 s), a sender outside `--allow`, IPv6, a repeat, a reply sent
  back, clients that had gone, a burst of 150, and a restart while busy. With three and with five
  machines flooding, another machine was matched within 4 s.

### For the owner to decide

All use the sample chart.

1. **An order can get `gave_up` on 6 needles, though it's matched on 5.** The set for 5 needles (109,
   132, 107, 125 and 101) fits 6 as well, and 7 needles are matched too. Asking again gets the same
   refusal. You settled that `gave_up` is enough, so this isn't counted as a bug. But README.md put
   it down to there being very few acceptable sets, and here there's a needle to spare. Is it still
   enough for orders?

       {"needles":6,"contrast":35,"keep":["107","101"],
        "colors":[{"name":"a","color":"#f03061"},{"name":"b","color":"#19ad20"},
                  {"name":"c","color":"#000000"},{"name":"d","color":"#ffffff"},
                  {"name":"e","color":"#ae6cd6"}],
        "distinct":[["c","a"],["c","b"],["d","b"],["d","c"],["e","c"]],
        "fabrics":[{"name":"gold","color":"#f2c230"},{"name":"pink","color":"#f1a7c0"},
                   {"name":"navy","color":"#1c2748"},{"name":"maroon","color":"#6b1f2e"},
                   {"name":"black","color":"#111111"},{"name":"charcoal","color":"#444444"},
                   {"name":"sky","color":"#8fbce6"}]}

   It's rare. Of 9,451 random requests, 80 got `gave_up`, and a set was found for 6 of those, with
   and without `keep`. All 6 were orders of 6 or more fabrics, at a contrast of 30 or 40.

2. **With one needle free, an order can get a much poorer set than the best.** Here the only choice
   of spool is the third. The server takes Espresso (123), at a cost of 1,737.52. Scarlet (111) costs
   1,325.46, which the server finds if `d` is pinned to it on navy. So the set is 31% dearer, and the
   design's two reds are never sewn in red. The poor matches are flagged, but nothing says that a
   better set exists. Of about 13,000 matches, 3 were over 8% dearer than the other search's. All 3
   were orders with black and white kept, and one or two needles free.

       {"needles":3,"contrast":40,"keep":["107","101"],
        "colors":[{"name":"a","color":"#70b7bd"},{"name":"b","color":"#5d8b86"},
                  {"name":"c","color":"#4fd85c"},{"name":"d","color":"#d4320b"},
                  {"name":"e","color":"#ffffff"},{"name":"f","color":"#a1f319"},
                  {"name":"g","color":"#c15014"}],
        "distinct":[["e","d"],["g","c"]],"on_fabric":["a","b","c","d","f"],
        "fabrics":[{"name":"navy","color":"#1c2748"},{"name":"red","color":"#c8202f"},
                   {"name":"green","color":"#1f4d2e"},{"name":"maroon","color":"#6b1f2e"},
                   {"name":"sky","color":"#8fbce6"},{"name":"gray","color":"#9a9a9a"}]}

3. **A color outside sRGB can be a poor match without a flag.** It's brought into sRGB first, as
   NOTES.md says, and the reply doesn't say so. This gets Teal with a difference of 4.21 and no flag,
   though Teal is 7.36 from the color that was asked for, which is over the tolerance of 5.

       {"needles":1,"colors":[{"name":"a","color":"lab(45.8 -45 -22)"}]}

4. **A refusal doesn't say when the kept spools are to blame** (open question 2 in NOTES.md). This
   gets `impossible`, with no colors named and the message "no set of the available threads keeps
   these colors apart with this many needles". No colors have to be kept apart here, and it's matched
   without `keep`, so the message sends the digitizer looking in the wrong place.

       {"needles":3,"keep":["107","101"],
        "colors":[{"name":"text","color":"#1b2950","pin":"136"},
                  {"name":"shield","color":"#c8202f","pin":"111"}]}

## 2027-01-07, at bec657f (a second look)

**No bug found.** This review looked where the one above didn't. Six more gaps are listed below.

### What was tried

All of it went through the built server, on the loopback address.

- About 20,000 random designs and orders of up to 100 colors: gradients, repeated colors, stripes,
  grids, and mosaics built around a known answer. The charts had 40 to 4,096 threads, some with many
  equal threads or almost no stock. A separate program checked each match, and none broke a rule.
- The reason, fabric and blamed colors of about 2,200 refusals. All were right. A separate search
  found no set for any of about 480 that were `impossible`.
- Both tickets' promise that older requests get the same reply. The bytes were the same for 1,500
  requests against the build before `keep`, and for 890 against the build before orders. An empty
  `keep`, and reversed or repeated pairs, changed nothing either.
- 1,500 colors, each written in 12 CSS forms, which all gave the hex form's differences. Every
  Unicode character that a name may have came back unchanged, and none as a long escape. Odd numbers,
  pairs, nulls and escaped member names were read rightly or refused.
- A chart through a link or a pipe, one replaced or removed while in use, and one with repeated
  columns, decimal commas or blank cells. A second server on the same port exits with 1.
- Sustained floods, a full line of the largest requests, and 150,000 requests from as many
  addresses, over which memory didn't grow.

### For the owner to decide

These use the sample chart, unless they say otherwise.

1. **Touching colors can get two threads that look the same, with no flag.** `touching` only asks for
   different codes, so this happens if the chart has one shade in two weights or brands. With
   `236,Navy 60wt,17.8,7.3,-24.6,1` added, this gets 136 and 236, which are 0 apart. It takes a second
   needle, and the edge still vanishes. Marking the pair `distinct` is the way around it.

       {"needles":6,"touching":[["a","b"]],
        "colors":[{"name":"a","color":"#1b2950"},{"name":"b","color":"#24345f"}]}

2. **A thread that has run out is still matched until the server is restarted.** The chart is read at
   startup, as README.md says. After Navy's `spools` was set to 0 in the file, `#1b2950` still got
   Navy, with no warning. A new server gave Midnight. SIGHUP doesn't reload it, but ends the server.

3. **`pins_clash` doesn't say which fabric's pins clash.** This blames `text` and `shield`, though
   `shield` is only pinned on red. The ticket allows that, but with ten fabrics it means a hunt.

       {"needles":6,"distinct":[["text","shield"]],
        "colors":[{"name":"text","color":"#1b2950","pin":"136"},{"name":"shield","color":"#c8202f"}],
        "fabrics":[{"name":"white","color":"#f5f5f2"},
                   {"name":"red","color":"#c8202f","pins":[{"color":"shield","thread":"137"}]}]}

4. **Items 1 and 2 of the review above also happen without kept spools or many fabrics,** at the
   default contrast. Both are rare. Of 2,877 mosaics with a known answer, 2 got `gave_up`, each with
   100 colors, 3 needles and 4,096 threads. Of 3,871 matches, 3 were over 8% dearer than the separate
   search's. The worst was 61% dearer, for a ring of 100 colors on one fabric, with 2 needles and 400
   threads. Also, listing the colors or the pairs backward changed the set's cost for 43 of 1,500
   requests, by up to 3%. So a design that's saved in another order may be sewn in other threads.

5. **One machine's flood can cost another a resend** (rule 9 in NOTES.md). Once the socket's buffer
   is full, datagrams are dropped whoever sent them. With one machine sending 5,000 small designs a
   second, another lost none of 40 requests. At about 850 Mbit/s it lost 3, and with no limit up to
   21. Each loss means the 10-second wait that README.md describes. The rest were matched in about
   0.1 s or less.

6. **README.md's figures for the worst case are low.** On 4,096 threads, the slowest requests took
   about 3 s here, against its 1.5 s. They had 100 matches, many pairs, and 50 or 100 needles. A full
   line of the largest requests on that chart peaked at about 440 MB, against its 300 MB.
