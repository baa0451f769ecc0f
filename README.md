# Thread Color Matcher

A UDP server that matches a design's colors to a shop's embroidery threads as a set. Picking the
nearest thread for each color can make a letter vanish into its background, so the server keeps
neighboring shapes distinct, within the machine's needle count. It favors spools that are already
loaded, combines similar colors where they don't meet, and flags the poorest matches. For an
[order](#orders) that mixes garment colors, it finds a colorway for each fabric.

## Running it

    stet build
    tmp/main --listen 127.0.0.1:7070 --chart sample/chart.csv

Then, in another bash:

    exec 3<>/dev/udp/127.0.0.1/7070
    cat sample/badge.json >&3
    dd bs=65535 count=1 status=none <&3

[That badge](sample/badge.json) has a dark blue letter on a navy field. The field gets Navy, so the
letter is moved to Royal and flagged. The star shares the border's pinned Gold, and the moon gets
the White that's loaded, though Ivory is nearer. With line breaks added, the reply is:

    {"status":"matched","id":"badge",
     "matches":[{"color":"field","thread":"136","difference":0.62},
                {"color":"letter","thread":"135","difference":8.30},
                {"color":"border","thread":"119","difference":2.91},
                {"color":"star","thread":"119","difference":4.54},
                {"color":"moon","thread":"101","difference":4.80}],
     "threads":[{"code":"136","name":"Navy","loaded":true},
                {"code":"135","name":"Royal","loaded":false},
                {"code":"119","name":"Gold","loaded":false},
                {"code":"101","name":"White","loaded":true}],
     "poor":["letter"]}

The server answers only this machine and private networks, since a forged sender could turn its
replies on someone else. To choose the networks yourself, repeat `--allow 203.0.113.0/24`.

## The chart

The chart is a CSV file of up to 4,096 threads, with the columns `code,name,L,a,b,spools`. `L`, `a`
and `b` are the thread's measured CIELAB color under D65. A thread with 0 spools is only used if
it's loaded or kept. The file is read at startup. The sample's threads are made up.

## The protocol

A request is one JSON object in one datagram, and so is its reply. The server keeps nothing, so if
no reply comes in 10 seconds, send the request again. Differences and contrast are in CIEDE2000
units, with up to two decimal places: 1 is barely visible, and black and white are 100 apart.

| Member | Meaning | Default |
|-|-|-|
| `needles` | The most threads that may be used or kept | required |
| `colors` | 1 to 100 of `{"name", "color", "pin"}`. `color` is an opaque [CSS color](#colors), such as `#1b2950`. The optional `pin` is the code of the thread that it must have | required |
| `touching` | Pairs of names of colors that meet. They get different threads | `[]` |
| `distinct` | Pairs that meet, and whose threads must have `contrast` between them | `[]` |
| `contrast` | The least difference between a distinct pair's threads | 15 |
| `loaded` | The codes of the spools on the machine | `[]` |
| `keep` | Up to 6 codes of [spools that stay](#spools-that-stay) on the machine | `[]` |
| `tolerance` | A match that's further off than this is flagged | 5 |
| `id` | A text that the reply repeats | none |
| `fabrics`, `on_fabric` | See [Orders](#orders) | none |

Names and ids have up to 64 bytes, and codes up to 32. An unknown member is refused, so that a
misspelled `pin` isn't ignored.

| `status` | The rest of the reply |
|-|-|
| `matched` | `matches` has each color's thread and how far off it is, in the request's order. `threads` has the spools that are used or kept. `poor` names the flagged colors, poorest first |
| `no_match` | A `reason`, a `message`, and the `colors` to blame if they're known. The reasons `lost_on_fabric`, `too_many_pins`, `pins_clash`, `too_few_needles` and `impossible` mean that there is no acceptable set. `gave_up` means that the search found none, though there may be one |
| `invalid` | A `message` that says what's wrong with the request |
| `busy` | A `message`. The request waited 5 seconds for its turn, or its machine already has 1,024 under way, so ask again later |
| `failed` | A `message`. The server met a bug, which it logged |

Requests wait behind others from the same IP address, so one machine's batch doesn't hold up the
rest of the shop. Up to 4,096 are held at once, which takes about 300 MB if all are the largest.

## Colors

A color or a cloth that's written as `lab()`, `lch()`, `oklab()`, `oklch()` or `color()` is measured
as written, whether or not a screen can show it. Each has its meaning in CSS Color 4. So `lab()` and
`lch()` are under D50, and are adapted to the chart's D65. A lightness outside its range is clamped,
and a negative chroma counts as 0. Any other way to write a color, such as hex, a name, `rgb()` or
`hsl()`, is rounded and clamped to 8 bits of sRGB. `color(rec2020 …)` uses BT.2020's own curve.

These make a request `invalid`:

- A `color()` in any space but `srgb`, `srgb-linear`, `display-p3`, `display-p3-linear`, `a98-rgb`,
  `prophoto-rgb`, `rec2020`, `xyz`, `xyz-d50` and `xyz-d65`.
- A color that depends on a page or has to be calculated, as with `var()`, `calc()` or `from`.
- A color that's too extreme to measure. In CIELAB under D65, its `L` has to be from -100 to 200,
  and its `a` and `b` from -1,000 to 1,000. A hue has to be within a billion degrees of 0. No real
  color comes near those limits.

## Spools that stay

To leave black and white on the machine all week, add `"keep":["107","101"]` to each request, with or
without `fabrics`. A repeated code is harmless, though it counts toward the 6.

A kept spool counts as loaded, whether or not `loaded` lists it. So it may be matched or pinned even
if it's out of stock, and using it costs what using a loaded spool does. No color has to use it.

`threads` has the spools that are used, in order of first use, and then the kept ones that aren't, in
order of first mention. A spool that's only in `loaded`, and isn't used, is left out and takes no
needle. For a logo in navy, red and white, that's:

    "threads":[{"code":"136","name":"Navy","loaded":false},{"code":"111","name":"Scarlet","loaded":false},
               {"code":"101","name":"White","loaded":true},{"code":"107","name":"Black","loaded":true}]

**Each kept spool takes a needle,** even if no color uses it, so `threads` always fits the machine.
With only 3 needles, that logo's navy is sewn in Black. If the kept spools leave too few needles for
any acceptable set, the reply is `no_match`, usually as `impossible`. To let a spool come off for one
job, move it from `keep` to `loaded`.

If the kept spools and the pins in force are together more spools than there are needles, the message
of that `impossible` is "the kept spools and the pins need more needles than there are". Its `colors`
are those with a pin in force that isn't kept. Any other `impossible`, for a request that keeps a
spool, has a message that ends ", counting one for each kept spool".

## Orders

A request with `fabrics` is an order. Each fabric gets a colorway, which is a thread for each color,
and all of them are sewn without rethreading the machine. Here is [a sample](sample/order.json):

    {"needles":6,
     "colors":[{"name":"text","color":"#1b2950"},{"name":"shield","color":"#c8202f"},
               {"name":"star","color":"#ffffff"}],
     "distinct":[["shield","star"]], "on_fabric":["text","shield"],
     "fabrics":[{"name":"white","color":"#f5f5f2"},{"name":"navy","color":"#1c2748"}]}

Navy text would vanish on the navy shirts, so there it's moved to Royal and flagged. The star lies
on the shield and not on the cloth, so it stays White on the white shirts.

    {"status":"matched",
     "colorways":[
      {"fabric":"white","matches":[
        {"color":"text","thread":"136","difference":0.62,"contrast":74.50},
        {"color":"shield","thread":"111","difference":3.50,"contrast":48.26},
        {"color":"star","thread":"101","difference":3.19}],"poor":[]},
      {"fabric":"navy","matches":[
        {"color":"text","thread":"135","difference":13.84,"contrast":15.44},
        {"color":"shield","thread":"111","difference":3.50,"contrast":43.10},
        {"color":"star","thread":"101","difference":3.19}],"poor":["text"]}],
     "threads":[{"code":"136","name":"Navy","loaded":false},{"code":"111","name":"Scarlet","loaded":false},
                {"code":"101","name":"White","loaded":false},{"code":"135","name":"Royal","loaded":false}]}

| Member | Meaning | Default |
|-|-|-|
| `fabrics` | 1 to 10 of `{"name", "color", "contrast", "pins"}`, with the name and color written as a design color's are. Colors times fabrics is at most 100 | none |
| A fabric's `contrast` | The least difference between its cloth and a thread that lies on it. 0 allows tone on tone. Distinct pairs still use the request's | the request's |
| A fabric's `pins` | A list of `{"color", "thread"}`. Each replaces that color's own pin, if any, on that fabric alone | `[]` |
| `on_fabric` | The names of the colors that lie on the cloth. It may be empty, or repeat a name | all of them |

`needles` limits the threads of all the colorways together. The cloth takes no needle, and nor does a
pin that every fabric replaces.

A `matched` reply has `colorways` in place of `matches` and `poor`, with one for each fabric in the
request's order. A match whose color lies on the cloth also has the `contrast` between its thread and
that cloth. `threads` has each spool once, in order of first use, and then any other kept ones.

If any fabric can't be served, the whole order gets `no_match`. The reason `lost_on_fabric` comes
before the others. It means that a color on the cloth lacks the fabric's contrast with its pin or, if
it has none, with every available thread. The reply then has the first such `fabric`, and its lost
`colors`. With `pins_clash`, it has the first `fabric` on which pins in force clash, and `colors` is a
pair that clashes there. The other reasons speak of the whole order.

## How a set is chosen

Among acceptable sets, the server looks for the cheapest. A set costs the sum of its colors'
differences, plus 1 for each loaded thread that it uses and 3 for each other. So a loaded spool beats
one that's less than 2 nearer, and a color shares a thread unless one that has to be loaded is over 3
nearer. Where several colors would move together, their differences count together.

An order's set is all of its colorways. Their differences are added up, and each thread is paid for
once. No fabric gets a colorway that's further off in total than another in the reply that would be
acceptable on it.

The server first tries to search in full (src/exact_search.stet). With hundreds of threads, even a
design of five colors can be too much for that. It's then handed to a local search
(src/local_search.stet), which may miss the cheapest set. With 400 threads, 15 colors took 0.1 s. The
largest requests took about 1.5 s, and so does one that gets `gave_up`. An order is searched as one
design with a copy of each color for each fabric, and the largest takes about as long.

**With one needle free,** once the kept spools and the pins have theirs, a design of up to 10 colors
gets the cheapest set, on any number of fabrics. After the local search, the server tries each thread
on that needle (src/needle_search.stet). That has a limit on its work, which is enough for about this
many pairs, counting both `touching` and `distinct`, with 10 colors on 10 fabrics:

| Threads in the chart | Pairs |
|-|-|
| 40, as in the sample | 30 |
| 400 | 15 |
| 4,096 | 10 |

Those figures come from drawn orders, and aren't proved. Past the limit, the reply has the best set
that was found, and doesn't say so.

**If the local search finds no set,** the server looks for any spools that can sew every fabric
(src/spool_search.stet), and then swaps them one at a time while that's cheaper. On the sample chart,
that matched every drawn order that had a set, with up to 10 colors, 10 fabrics and 15 pairs, at
contrasts of up to 45. Expect `gave_up`:

- where there's no set, but the full search couldn't show it. This is the usual cause, as when a large
  order is a needle or two short, or its contrast is more than the chart allows.
- now and then where there is one, if the order has about 20 distinct pairs or more, or over 10 colors,
  and few sets would do. One more needle can then turn a match into `gave_up`.
- now and then where there is one, if over 48 threads are available and just a few of them would do.
  This last search only tries the 48 that are most unlike each other, besides the kept spools and the
  pins.

## What's proved, and what's tested

**Checked on every call.** Before a set is sent, it's compared with the request and the chart
(src/rules.stet). It's proved that a set gets past that check exactly when:

- it has a colorway for each fabric, in order and by name, or just one if there are no fabrics
- in each colorway, each color has one thread, which is in stock, loaded or kept
- each pinned color has its pin, or the fabric's pin if that replaces it
- `threads` has every kept spool
- `threads` has the threads of all the colorways, and no more spools than there are needles
- each pair names two colors of the request, and they have different threads in each colorway
- each distinct pair's threads have the required contrast
- each color that lies on the cloth has a thread with the required contrast against that fabric

A second check is proved to pass exactly when no fabric's colorway is further off in total than
another in the reply that keeps that fabric's pins and contrast. If a set fails either check, the
reply is `failed`. That the search never proposes such a set is only tested.

**Proved,** for any chart and any request, unless the reply is `busy` or `failed` (`is_right` in
src/protocol.stet):

- If the reply is `no_match`, and its reason isn't `gave_up`, then no set keeps the eight rules above.
- A request that the JSON reader refuses is `invalid`. Any other is `invalid` exactly when it:
  - repeats a color's or a fabric's name, or has over 100 colors times fabrics
  - pairs a color with itself, or names an unknown one in a pair, `on_fabric` or `pins`
  - has `on_fabric` without `fabrics`, or pins a color twice on one fabric
  - names a thread that isn't in the chart, or pins one that isn't in stock, loaded or kept
- Each reported difference is the one between that color and its thread.
- A match has a `contrast` exactly when its color lies on a cloth, and it's the one between that
  cloth and its thread.
- A `matched` reply has `colorways` exactly when the request has `fabrics`, and otherwise `matches`
  and `poor`.
- `threads` has only spools that are used or kept, once each, with the chart's names. One is marked
  `loaded` exactly when the request lists it in `loaded` or `keep`.
- Each `poor` has just the colors whose difference is over the request's tolerance, once each, poorest
  first.
- The reply repeats the request's id, if the request can be read.

It's also proved that the server sends nothing but its replies, each to its request's sender, and
that no two threads in the chart have the same code.

**Where the proofs stop.**

- They begin with the chart and the request as they were read, and end before the reply is written
  as JSON.
- They take each difference and contrast from the color formulas in src/color.stet, and each color's
  measurement from src/css_color.stet. Both are only tested.
- They don't say that a set is ever found, or that it's a good one. A server that met every valid
  request with `gave_up`, `busy` or `failed` would keep them all.

**Only tested.**

- That a set is found, and a cheap one, which favors loaded and kept spools. On charts of up to 10
  threads, the server is compared with slow matchers that try everything. They give the cheapest set
  for up to 5 colors, or for 3 colors on 3 fabrics, and say whether there is any set for up to 10
  colors. Larger designs and orders are built around a hidden answer. Each kind is tried with and
  without kept spools.
- That an order of many fabrics at a high contrast is matched. Orders of up to 6 colors on 10 fabrics,
  on the sample chart, get the fewest needles that a slow matcher found a set for.
- That one free needle gets the cheapest set. Orders of up to 10 colors on 10 fabrics, on the sample
  chart, are compared with a slow matcher that tries every choice of spools.
- Which reason a refusal gives, which fabric and colors it blames, and whether it blames the kept
  spools.
- The order of `threads`.
- The color formulas, against published values and a second version of CIEDE2000.
- That a color is measured as written, and which colors are too extreme. Drawn colors are written in
  each notation, and the replies are compared with what's true of the drawn color.
- Reading the chart and the JSON, which includes refusing an unknown member, the defaults, and the
  limits of 10 fabrics and 6 kept codes.
- Writing the JSON, which datagrams and senders are answered, `busy`, and the exit codes.
- That a bug gets `failed`, is logged, and leaves the server answering. The test damages the chart's
  table to cause one.
- That a machine gets its turn while up to three others flood the server. test/crowding.stet runs
  one such flood through the built server.
- That the largest request and replies fit in a datagram, and that a flood is answered.
  test/largest.stet runs those through the built server.
