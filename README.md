# Thread Color Matcher

This is a UDP server that chooses embroidery threads for a design. Picking the nearest thread for
each color can make a letter vanish into its background, so the server chooses the threads as a set.

A digitizer's design tool sends the design's colors, which of them touch, and how many needles the
machine has. The server answers with a thread for each color, from the shop's chart of measured
threads. It keeps neighboring shapes distinct, favors spools that are already loaded, combines similar
colors where they don't meet, and flags the poorest matches. If the design is to be sewn on several
fabrics, it also keeps the threads from vanishing into each cloth. If it finds no acceptable set, it
says so.

## Matching a design

Build the server, and start it on the sample chart:

    stet build
    tmp/main --listen 127.0.0.1:7070 --chart sample/chart.csv

Once it says that it's listening, open another bash in this folder. These lines send the sample
badge, and print the reply:

    exec 3<>/dev/udp/127.0.0.1/7070
    cat sample/badge.json >&3
    dd bs=65535 count=1 status=none <&3

[That badge](sample/badge.json) has a dark blue letter on a navy field. The field gets Navy, so the
letter is moved to Royal and flagged. The star shares the border's pinned Gold, and the moon gets
the White that's loaded, though Ivory is nearer. With line breaks added, the reply is:

    {"status":"matched","id":"badge",
     "matches":[{"color":"field","thread":"136","difference":0.62},
                {"color":"letter","thread":"135","difference":8.30},
                {"color":"border","thread":"119","difference":2.91},
                {"color":"star","thread":"119","difference":4.54},
                {"color":"moon","thread":"101","difference":4.80}],
     "threads":[{"code":"136","name":"Navy","loaded":true},
                {"code":"135","name":"Royal","loaded":false},
                {"code":"119","name":"Gold","loaded":false},
                {"code":"101","name":"White","loaded":true}],
     "poor":["letter"]}

Each `difference` says how far the thread is from its color. A difference of 1 is barely visible, and
black and white are 100 apart.

## What's proved, and what's only tested

In short, it's proved that a set that is sent keeps the rules below, and that the server never says
there's no set when there is one. That it finds a set, and a good one, is only tested. Some words here
come from [Orders](#orders), where a design is sewn on several fabrics, and each fabric's choice of
threads is called its colorway. To run the proofs and the tests:

    stet prove --thorough
    stet test --thorough --scripts

### Checked on every call

Before a set is sent, it's compared with the request and the chart (src/rules.stet). It's proved that
a set gets past that check exactly when it keeps these eight rules:

1. It has a colorway for each fabric, in order and by name, or just one if there are no fabrics.
2. In each colorway, each color has one thread, which is in stock, loaded or kept.
3. Each pinned color has its pin, or the fabric's pin if that replaces it.
4. `threads` has every kept spool.
5. `threads` has the threads of all the colorways, and no more spools than there are needles.
6. Each pair names two colors of the request, and they have different threads in each colorway.
7. Each distinct pair's threads have the required contrast.
8. Each color that lies on the cloth has a thread with the required contrast against that fabric.

A second check is proved to pass exactly when no fabric's colorway is further off in total than
another in the reply that keeps that fabric's pins and contrast. If a set fails either check, the
reply is `failed`. That the search never proposes such a set is only tested.

### Proved

These hold for any chart and any request, unless the reply is `busy` or `failed` (`is_right` in
src/protocol.stet):

- If the reply is `no_match`, and its reason isn't `gave_up`, then no set keeps the eight rules above.
- A request that the JSON reader refuses is `invalid`. Any other is `invalid` exactly when it:
  - repeats a color's or a fabric's name, or has over 100 colors times fabrics
  - pairs a color with itself, or names an unknown one in a pair, `on_fabric` or `pins`
  - has `on_fabric` without `fabrics`, or pins a color twice on one fabric
  - names a thread that isn't in the chart, or pins one that isn't in stock, loaded or kept
- Each reported difference is the one between that color and its thread.
- A match has a `contrast` exactly when its color lies on a cloth, and it's the one between that
  cloth and its thread.
- A `matched` reply has `colorways` exactly when the request has `fabrics`, and otherwise `matches`
  and `poor`.
- `threads` has only spools that are used or kept, once each, with the chart's names. One is marked
  `loaded` exactly when the request lists it in `loaded` or `keep`.
- Each `poor` has just the colors whose difference is over the request's tolerance, once each, poorest
  first.
- The reply repeats the request's id, if the request can be read.

It's also proved that the server sends nothing but its replies, each to its request's sender, and
that no two threads in the chart have the same code.

The proofs stop in three places:

- They begin with the chart and the request as they were read, and end before the reply is written
  as JSON.
- They take each difference and contrast from the color formulas in src/color.stet, and each color's
  measurement from src/css_color.stet. Both are only tested.
- They don't say that a set is ever found, or that it's a good one. A server that met every valid
  request with `gave_up`, `busy` or `failed` would keep them all.

### Only tested

- The server finds a set, and a cheap one, which favors loaded and kept spools. On charts of up to 10
  threads, it's compared with slow matchers that try everything. They give the cheapest set for up to
  5 colors, or for 3 colors on 3 fabrics, and say whether there is any set for up to 10 colors. Larger
  designs and orders are built around a hidden answer. Each kind is tried with and without kept spools.
- An order of many fabrics at a high contrast is matched. Orders of up to 6 colors on 10 fabrics, on
  the sample chart, are given the fewest needles that a slow matcher found a set for.
- With one needle free, the set is the cheapest. Orders of up to 10 colors on 10 fabrics, on the sample
  chart, are compared with a slow matcher that tries every choice of spools.
- A refusal gives the right reason, and blames the right fabric, colors and kept spools.
- `threads` is in the right order.
- The color formulas agree with published values, and with a second version of CIEDE2000.
- A color is measured as written, unless it's too extreme. Drawn colors are written in each notation,
  and the replies are compared with what's true of the drawn color.
- The chart and the JSON are read correctly. That includes refusing an unknown member, the defaults,
  and the limits of 10 fabrics and 6 kept codes.
- The reply is written correctly as JSON, the right datagrams and senders are answered, a request whose
  turn doesn't come gets `busy`, and the exit codes are right.
- A bug gets `failed`, is logged, and leaves the server answering. The test damages the chart's table
  to cause one.
- A machine gets its turn while up to three others flood the server. test/crowding.stet runs one such
  flood through the built server.
- The largest request and replies fit in a datagram, and a flood is answered. test/largest.stet runs
  those through the built server.

## Limits

- **`touching` colors may get one shade under two codes, with no flag.** They're only promised
  different codes. So if the chart has the same navy in two weights, two touching blues may get one
  each, and the edge between them vanishes. To prevent that, list the pair in `distinct`.
- **A local service that answers every datagram with a JSON complaint can be drawn into an endless
  exchange with the server.** One request with that service's address as its sender is enough. The
  server ignores its own kind of reply, but it answers any other JSON object with `invalid`.
- **`color(rec2020 …)` uses BT.2020's own curve,** on which `0.5 0.5 0.5` is `#8b8b8b`. A tool that
  means a plain gamma of 2.4 would expect `#787878`.
- **A large design may not get its cheapest set, or may get `gave_up` though it has one.** See
  [How a set is chosen](#how-a-set-is-chosen). Listing its colors in another order may change its set.
- **The chart is only read at startup.** After a thread runs out, change the file and restart the
  server.
- **A flood can cost another machine a resend.** Once the socket's buffer is full, datagrams are
  dropped whoever sent them.

### Time and memory

These figures were measured on four cores, and a time can double from one run to the next.

| What was measured | Threads in the chart | Result |
|-|-|-|
| A design of 3 colors | 40 | under 1 ms |
| A design of 15 colors | 400 | about 0.1 s |
| The slowest requests, with 100 matches and many pairs, whether matched or `gave_up` | 4,096 | 1 to 3 s |
| Starting the server | 4,096 | 2 to 3 s, and 40 MB |
| A full line of 4,096 of the largest requests | 4,096 | about 450 MB |

## The chart

The chart is a CSV file of up to 4,096 threads, with the columns `code,name,L,a,b,spools`. `L`, `a`
and `b` are the thread's measured CIELAB color under D65. A thread with 0 spools is only used if
it's loaded or kept. The sample's threads are made up.

## The protocol

A request is one JSON object in one datagram, and so is its reply. The server keeps nothing, so if
no reply comes in 10 seconds, send the request again. Differences and contrast are in CIEDE2000
units, with up to two decimal places.

| Member | Meaning | Default |
|-|-|-|
| `needles` | The most threads that may be used or kept | required |
| `colors` | 1 to 100 of `{"name", "color", "pin"}`. `color` is an opaque [CSS color](#colors), such as `#1b2950`. The optional `pin` is the code of the thread that it must have | required |
| `touching` | Pairs of names of colors that meet. They get different threads | `[]` |
| `distinct` | Pairs that meet, and whose threads must have `contrast` between them | `[]` |
| `contrast` | The least difference between a distinct pair's threads | 15 |
| `loaded` | The codes of the spools on the machine | `[]` |
| `keep` | Up to 6 codes of [spools that stay](#spools-that-stay) on the machine | `[]` |
| `tolerance` | A match that's further off than this is flagged | 5 |
| `id` | A text that the reply repeats | none |
| `fabrics`, `on_fabric` | See [Orders](#orders) | none |

Names and ids have up to 64 bytes, and codes up to 32. An unknown member is refused, so that a
misspelled `pin` isn't ignored.

| `status` | The rest of the reply |
|-|-|
| `matched` | `matches` has each color's thread and how far off it is, in the request's order. `threads` has the spools that are used or kept. `poor` names the flagged colors, poorest first |
| `no_match` | A `reason`, a `message`, and the `colors` to blame if they're known. The reasons `lost_on_fabric`, `too_many_pins`, `pins_clash`, `too_few_needles` and `impossible` mean that there is no acceptable set. `gave_up` means that the search found none, though there may be one |
| `invalid` | A `message` that says what's wrong with the request |
| `busy` | A `message`. The request waited 5 seconds for its turn, or its machine already has 1,024 under way, so ask again later |
| `failed` | A `message`. The server met a bug, which it logged |

Requests wait behind others from the same IP address, so one machine's batch doesn't hold up the
rest of the shop. Up to 4,096 are held at once.

The server answers only this machine and private networks, since a forged sender could turn its
replies on someone else. To choose the networks yourself, repeat `--allow 203.0.113.0/24`.

### Colors

A color or a cloth that's written as `lab()`, `lch()`, `oklab()`, `oklch()` or `color()` is measured
as written, whether or not a screen can show it. Each has its meaning in CSS Color 4. So `lab()` and
`lch()` are under D50, and are adapted to the chart's D65. A lightness outside its range is clamped,
and a negative chroma counts as 0. Any other way to write a color, such as hex, a name, `rgb()` or
`hsl()`, is rounded and clamped to 8 bits of sRGB. Those have a slightly different conversion from
`color(srgb …)`, so the same color written both ways may be a hundredth nearer in one.

These make a request `invalid`:

- A `color()` in any space but `srgb`, `srgb-linear`, `display-p3`, `display-p3-linear`, `a98-rgb`,
  `prophoto-rgb`, `rec2020`, `xyz`, `xyz-d50` and `xyz-d65`.
- A color that depends on a page or has to be calculated, as with `var()`, `calc()` or `from`.
- A color that's too extreme to measure. In CIELAB under D65, its `L` has to be from -100 to 200,
  and its `a` and `b` from -1,000 to 1,000. A hue has to be within a billion degrees of 0. No real
  color comes near those limits.

### Spools that stay

To leave black and white on the machine all week, add `"keep":["107","101"]` to each request, with or
without `fabrics`. A repeated code is harmless, though it counts toward the 6.

A kept spool counts as loaded, whether or not `loaded` lists it. So it may be matched or pinned even
if it's out of stock, and using it costs what using a loaded spool does. No color has to use it.

`threads` has the spools that are used, in order of first use, and then the kept ones that aren't, in
order of first mention. A spool that's only in `loaded`, and isn't used, is left out and takes no
needle. For a logo in navy, red and white, the list is:

    "threads":[{"code":"136","name":"Navy","loaded":false},{"code":"111","name":"Scarlet","loaded":false},
               {"code":"101","name":"White","loaded":true},{"code":"107","name":"Black","loaded":true}]

**Each kept spool takes a needle,** even if no color uses it, so `threads` always fits the machine.
With only 3 needles, that logo's navy is sewn in Black. If the kept spools leave too few needles for
any acceptable set, the reply is `no_match`, usually as `impossible`. To let a spool come off for one
job, move it from `keep` to `loaded`.

If the kept spools and the pins in force are together more spools than there are needles, the message
of that `impossible` is "the kept spools and the pins need more needles than there are". Its `colors`
are those with a pin in force that isn't kept. Any other `impossible`, for a request that keeps a
spool, has a message that ends ", counting one for each kept spool".

### Orders

A request with `fabrics` is an order. Each fabric gets a colorway, which is a thread for each color,
and all of them are sewn without rethreading the machine. Here is [a sample](sample/order.json):

    {"needles":6,
     "colors":[{"name":"text","color":"#1b2950"},{"name":"shield","color":"#c8202f"},
               {"name":"star","color":"#ffffff"}],
     "distinct":[["shield","star"]], "on_fabric":["text","shield"],
     "fabrics":[{"name":"white","color":"#f5f5f2"},{"name":"navy","color":"#1c2748"}]}

Navy text would vanish on the navy shirts, so there it's moved to Royal and flagged. The star lies
on the shield and not on the cloth, so it stays White on the white shirts.

    {"status":"matched",
     "colorways":[
      {"fabric":"white","matches":[
        {"color":"text","thread":"136","difference":0.62,"contrast":74.50},
        {"color":"shield","thread":"111","difference":3.50,"contrast":48.26},
        {"color":"star","thread":"101","difference":3.19}],"poor":[]},
      {"fabric":"navy","matches":[
        {"color":"text","thread":"135","difference":13.84,"contrast":15.44},
        {"color":"shield","thread":"111","difference":3.50,"contrast":43.10},
        {"color":"star","thread":"101","difference":3.19}],"poor":["text"]}],
     "threads":[{"code":"136","name":"Navy","loaded":false},{"code":"111","name":"Scarlet","loaded":false},
                {"code":"101","name":"White","loaded":false},{"code":"135","name":"Royal","loaded":false}]}

| Member | Meaning | Default |
|-|-|-|
| `fabrics` | 1 to 10 of `{"name", "color", "contrast", "pins"}`, with the name and color written as a design color's are. Colors times fabrics is at most 100 | none |
| A fabric's `contrast` | The least difference between its cloth and a thread that lies on it. 0 allows tone on tone. Distinct pairs still use the request's | the request's |
| A fabric's `pins` | A list of `{"color", "thread"}`. Each replaces that color's own pin, if any, on that fabric alone | `[]` |
| `on_fabric` | The names of the colors that lie on the cloth. It may be empty, or repeat a name | all of them |

`needles` limits the threads of all the colorways together. The cloth takes no needle, and nor does a
pin that every fabric replaces.

A `matched` reply has `colorways` in place of `matches` and `poor`, with one for each fabric in the
request's order. A match whose color lies on the cloth also has the `contrast` between its thread and
that cloth. `threads` has each spool once, in order of first use, and then any other kept ones.

If any fabric can't be served, the whole order gets `no_match`. The reason `lost_on_fabric` comes
before the others. It means that a color on the cloth lacks the fabric's contrast with its pin or, if
it has none, with every available thread. The reply then has the first such `fabric`, and its lost
`colors`. With `pins_clash`, it has the first `fabric` on which pins in force clash, and `colors` is a
pair that clashes there. The other reasons speak of the whole order.

## How a set is chosen

Among acceptable sets, the server looks for the cheapest. A set costs the sum of its colors'
differences, plus 1 for each loaded thread that it uses and 3 for each other. So a loaded spool beats
one that's less than 2 nearer, and a color shares a thread unless one that has to be loaded is over 3
nearer. Where several colors would move together, their differences count together.

An order's set is all of its colorways. Their differences are added up, and each thread is paid for
once. No fabric gets a colorway that's further off in total than another in the reply that would be
acceptable on it.

The searches run in this order, and each has a limit on its work. An order is searched as one large
design, with each color on each fabric.

1. The server looks for a plain reason why there can be no set, such as too many pins.
2. It tries to search in full, which settles a small design. With hundreds of threads, even five
   colors can be too much for that.
3. Otherwise a local search takes over, which may miss the cheapest set.
4. If the kept spools and the pins leave just one needle free, and the design has up to 10 colors, it
   then tries each thread on that needle.
5. In any other case where the local search finds no set, it looks for any spools that can sew every
   fabric, and then swaps them one at a time while that's cheaper.

Step 4 finds the cheapest set, on any number of fabrics, unless it reaches its limit. That's enough
for about this many pairs, counting both `touching` and `distinct`, with 10 colors on 10 fabrics:

| Threads in the chart | Pairs |
|-|-|
| 40, as in the sample | 30 |
| 400 | 15 |
| 4,096 | 10 |

Those figures come from drawn orders, and aren't proved. Past the limit, the reply has the best set
that was found, and doesn't say so.

On the sample chart, step 5 matched every drawn order that had a set, with up to 10 colors, 10 fabrics
and 15 pairs, at contrasts of up to 45. The reply can still be `gave_up` in three cases:

- There's no set, but the full search couldn't show it. This is the usual cause, as when a large order
  is a needle or two short, or its contrast is more than the chart allows.
- There is a set, but few would do, and the order has about 20 distinct pairs or more, or over 10
  colors. This is rare. One more needle can then turn a match into `gave_up`.
- There is a set, but over 48 threads are available and just a few of them would do. This is rare too.
  Step 5 only looks among the 48 that are most unlike each other, besides the kept spools and the pins.

## Where the code is

A request passes through these files of src/, roughly from top to bottom. NOTES.md has the rules that
a change has to keep.

| Files | What they do |
|-|-|
| main, senders, turns | They receive datagrams, and decide who is answered and when. |
| chart, color, css_color | They read the chart, measure colors and compare them. |
| messages, protocol | They define the JSON, and take a request through the steps below. |
| validation | It decides whether a request is `invalid`. |
| design, fabrics | They turn a request into tables of shades. A shade is one color on one fabric. |
| search | It runs the five steps above. |
| obstacles, exact_search, local_search | They are steps 1, 2 and 3. |
| needle_search | It is step 4, and chooses the spool for one needle. |
| spool_search, swap_search | They are the two halves of step 5. |
| fabric_search | It finds one fabric's colorway from given spools, for steps 4 and 5. |
| colorways | It gives each fabric the nearest of the colorways that were found. |
| report, refusals | They describe a set, or why there is none. |
| rules | It states the rules for the proofs, and checks each set before it's sent. |
| proofs/ | It has the longer proofs. |

Each x.tests file tests x.stet, and matching.tests has examples of the rules that choose threads. The
tests' helpers, their slow matchers and their model of the rules are in src/testing/, apart from the
code that they check. The scripts in test/ run the built server on real sockets.
