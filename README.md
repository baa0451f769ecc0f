# Thread Color Matcher

A UDP server that matches a design's colors to a shop's embroidery threads as a set. Picking the
nearest thread for each color can make a letter vanish into its background, so the server keeps
neighboring shapes distinct, within the machine's needle count. It favors spools that are already
loaded, combines similar colors where they don't meet, and flags the poorest matches.

## Running it

    stet build
    tmp/main --listen 127.0.0.1:7070 --chart sample/chart.csv

Then, in another bash:

    exec 3<>/dev/udp/127.0.0.1/7070
    cat sample/badge.json >&3
    dd bs=65535 count=1 status=none <&3

[That badge](sample/badge.json) has a dark blue letter on a navy field. The field gets Navy, so the
letter is moved to Royal and flagged. The star shares the border's pinned Gold, and the moon gets
the White that's loaded, though Ivory is nearer. With line breaks added, the reply is:

    {"status":"matched","id":"badge",
     "matches":[{"color":"field","thread":"136","difference":0.62},
                {"color":"letter","thread":"135","difference":8.30},
                {"color":"border","thread":"119","difference":2.91},
                {"color":"star","thread":"119","difference":4.54},
                {"color":"moon","thread":"101","difference":4.80}],
     "threads":[{"code":"136","name":"Navy","loaded":true},
                {"code":"135","name":"Royal","loaded":false},
                {"code":"119","name":"Gold","loaded":false},
                {"code":"101","name":"White","loaded":true}],
     "poor":["letter"]}

The server answers only this machine and private networks, since a forged sender could turn its
replies on someone else. To choose the networks yourself, repeat `--allow 203.0.113.0/24`.

## The chart

The chart is a CSV file of up to 4,096 threads, with the columns `code,name,L,a,b,spools`. `L`, `a`
and `b` are the thread's measured CIELAB color under D65. A thread with 0 spools is only used if
it's loaded. The file is read at startup. The sample's threads are made up.

## The protocol

A request is one JSON object in one datagram, and so is its reply. The server keeps nothing, so if
no reply comes in 10 seconds, send the request again. Differences and contrast are in CIEDE2000
units, with up to two decimal places: 1 is barely visible, and black and white are 100 apart.

| Member | Meaning | Default |
|-|-|-|
| `needles` | The most threads that may be used | required |
| `colors` | 1 to 100 of `{"name", "color", "pin"}`. `color` is an opaque CSS color, such as `#1b2950`. The optional `pin` is the code of the thread that it must have | required |
| `touching` | Pairs of names of colors that meet. They get different threads | `[]` |
| `distinct` | Pairs that meet, and whose threads must have `contrast` between them | `[]` |
| `contrast` | The least difference between a distinct pair's threads | 15 |
| `loaded` | The codes of the spools on the machine | `[]` |
| `tolerance` | A match that's further off than this is flagged | 5 |
| `id` | A text that the reply repeats | none |

Names and ids have up to 64 bytes, and codes up to 32. An unknown member is refused, so that a
misspelled `pin` isn't ignored.

| `status` | The rest of the reply |
|-|-|
| `matched` | `matches` has each color's thread and how far off it is, in the request's order. `threads` has the spools that are needed. `poor` names the flagged colors, poorest first |
| `no_match` | A `reason`, a `message`, and the `colors` to blame if they're known. The reasons `too_many_pins`, `pins_clash`, `too_few_needles` and `impossible` mean that there is no acceptable set. `gave_up` means that the search found none, though there may be one |
| `invalid` | A `message` that says what's wrong with the request |
| `busy` | A `message`. The request waited 5 seconds for its turn, or its machine already has 1,024 under way, so ask again later |
| `failed` | A `message`. The server met a bug, which it logged |

Requests wait behind others from the same IP address, so one machine's batch doesn't hold up the
rest of the shop. Up to 4,096 are held at once, which takes about 300 MB if all are the largest.

## How a set is chosen

Among acceptable sets, the server looks for the cheapest. A set costs the sum of its colors'
differences, plus 1 for each loaded thread that it uses and 3 for each other. So a loaded spool beats
one that's less than 2 nearer, and a color shares a thread unless one that has to be loaded is over 3
nearer. Where several colors would move together, their differences count together.

The server first tries to search in full (src/exact_search.stet). With hundreds of threads, even a
design of five colors can be too much for that. It's then handed to a local search
(src/local_search.stet), which may miss the cheapest set. That may also find none where very few
sets are acceptable, as when the contrast is near the most that the chart allows. With 400 threads,
15 colors took 0.1 s. The largest requests took about 1.5 s, and so does one that gets `gave_up`.

## What's proved, and what's tested

**Checked on every call.** Before a set is sent, it's compared with the request and the chart
(src/rules.stet). It's proved that a set gets past that check exactly when:

- each color has one thread, which is in stock or loaded
- each pinned color has its pin
- there are no more threads than needles
- each pair names two colors of the request, and they have different threads
- each distinct pair's threads have the required contrast

A set that failed the check would be answered with `failed`. That the search never proposes one is
only tested.

**Proved,** for any chart and any request (`is_right` in src/protocol.stet):

- If the reply is `no_match`, and its reason isn't `gave_up`, then no set keeps the five rules above.
- A request that can be read is called `invalid` exactly when it repeats a color's name, pairs a
  color with itself or with an unknown one, names a thread that isn't in the chart, or pins one that's
  neither in stock nor loaded. One that can't be read is never searched.
- Each reported difference is the one between that color and its thread.
- `threads` has just the spools that are used, once each, with the chart's names. One is marked
  `loaded` exactly when the request lists it.
- `poor` has just the colors whose difference is over the request's tolerance, once each, poorest
  first.
- Those replies repeat the id of a request that can be read.
- The only thing that's ever sent is the JSON of such a reply, or of `busy` or `failed`, and it goes
  to the request's sender.
- A thread's code is unique in the chart, and looking it up finds that thread.

**Where the proofs stop.** They begin with the chart and the request as they were read, and end with
the reply that's handed to the JSON writer. A difference or a contrast in them is whatever the color
formulas in src/color.stet return. They don't say that a set is ever found: a server that met every
valid request with `gave_up`, `busy` or `failed` would keep them all.

**Only tested.**

- That a set is found, and a cheap one. Designs of up to 5 colors are compared with a matcher that
  tries every set, and those of up to 10 with one that says whether there is any. Larger ones are
  built around a hidden answer.
- Which reason a refusal gives, and which colors it blames.
- The color formulas, against published values and a second version of CIEDE2000.
- Reading the chart and the JSON, writing the JSON, the defaults, which datagrams and senders are
  answered, `busy`, and the exit codes.
- That a bug gets `failed`, is logged, and leaves the server answering. The test damages the chart's
  table to cause one.
- That a machine gets its turn while up to three others flood the server. test/crowding.stet runs
  one such flood through the built server.
- That the largest request and reply fit in a datagram, and that a flood is answered.
  test/largest.stet runs those through the built server.
