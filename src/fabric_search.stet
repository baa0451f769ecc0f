// Once the spools are chosen, the fabrics have nothing more to share, so each can be searched by
// itself. Every color starts on its nearest spool, and the search only branches where two clash.
import ./chart { Chart }
import ./design { Design, Neighbor, Shade }

// Which colorway to look for: the nearest whose misses come to less than a limit, or any at all.
pub type Goal = nearest(Int) | any

// One fabric's thread for each color, and what their misses come to.
pub data Sewing { threads: List<Size>, total_miss: Int }

// Returns a colorway that these spools can sew on this fabric. If the steps run out, it may not be
// the nearest, or be found.
pub fn run(
  chart: Chart,
  design: Design,
  fabric: Size,
  spools: [Size],
  goal: Goal,
  edit steps_left: Int,
) -> Sewing? {
  first_shade = fabric * design.colorway_size
  shades = design.shades[first_shade..first_shade + design.colorway_size]
  options = shades.map(shade => {
    spools.filter(spool => shade.can_have(spool)).sorted_by(spool => shade.misses[spool])
  })

  steps_left -= shades.size * (50 + 10 * spools.size)
  if options.any(listed => listed.is_empty()) { return none }
  var search = Search {
    chart,
    shades,
    first_shade,
    options,
    is_held: List.filled(shades.size, false),
    dead_ends: shades.map(shade => 1 + shade.neighbors.size),
    goal,
    steps_left,
  }

  search.settle(List.filled(shades.size, 0))
  steps_left = search.steps_left
  take search.best
}

// One fabric has just one shade of each color, so this search works with the request's colors. A
// rank is a position in a color's options.
type Search {
  chart: read Chart,
  shades: [Shade],            // for each color, its shade on this fabric
  first_shade: Int,           // where those begin in the design
  options: List<List<Size>>,  // for each color, the spools that it may have, nearest first
  is_held: List<Bool>,        // for each color, whether its neighbors have to give way to it
  dead_ends: List<Int>,       // for each color, how often it ran out of options, with a head start
  goal: Goal,
  best: Sewing? = none,
  steps_left: Int,
}

// This is `Design.color_of`, without a division in the inner loops.
fn Search.color_of(self, neighbor: Neighbor) -> Size { neighbor.shade - @first_shade }

// Each held color has the option at its rank, and each other has that or a later one. A color that
// clashes either holds its thread or moves on, and both are tried.
// allow(may-not-terminate): each level holds one more color, and a request has at most 100.
fn Search.settle(edit self, take ranks: List<Size>) {
  while @steps_left > 0 {
    threads = List.filled_by(ranks.size, color => @options[color][ranks[color]])
    var total_miss = 0
    for color, thread in threads { total_miss += @shades[color].misses[thread] }

    if not @could_win(total_miss) { return }
    color = @most_pressed(ranks, threads) else {
      @best = Sewing { threads, total_miss }
      return
    }

    @is_held[color] = true
    if @make_way(ranks, color) is some(moved) { @settle(moved) }
    @is_held[color] = false
    ranks[color] = @next_fit(ranks, color, ranks[color] + 1) else return
  }
}

fn Search.could_win(self, total_miss: Int) -> Bool {
  match @goal {
    :nearest(limit) => total_miss < (@best?.total_miss else limit)
    :any => @best is none
  }
}

// Of the colors that clash, returns the one to settle first. No color clashes with a held one.
fn Search.most_pressed(edit self, ranks: [Size], threads: [Size]) -> Size? {
  var chosen: Size? = none, most = -1
  for color, thread in threads {
    @steps_left -= 10
    if @is_held[color] { continue }
    neighbors = @shades[color].neighbors
    @steps_left -= neighbors.size
    clashes = neighbors.count(neighbor => {
      not @chart.separates(thread, threads[@color_of(neighbor)], neighbor.contrast)
    })

    if clashes == 0 { continue }
    pressure = @pressure(color, ranks[color], clashes)
    if pressure > most {
      chosen = color
      most = pressure
    }
  }

  chosen
}

// A color is pressed by its clashes, and by what it would lose by moving on. If any colorway
// will do, it's pressed by its dead ends, and by having few options left.
fn Search.pressure(self, color: Size, rank: Size, clashes: Int) -> Int {
  options = @options[color]
  next = options.get(rank + 1) else return Int.max_value()
  if @goal is :any { return 1000 * @dead_ends[color] / (options.size - rank) }
  misses = @shades[color].misses
  clashes * (1 + misses[next] - misses[options[rank]])
}

// Moves the neighbors that clash with a held color. Returns none if one has nowhere to go.
fn Search.make_way(edit self, ranks: [Size], held: Size) -> List<Size>? {
  shades = @shades
  var moved = copy ranks
  for neighbor in shades[held].neighbors {
    color = @color_of(neighbor)
    if not @is_held[color] { moved[color] = try @next_fit(ranks, color, ranks[color]) }
  }

  moved
}

// Returns the color's first rank, from this one on, that clashes with no held color.
fn Search.next_fit(edit self, ranks: [Size], color: Size, from: Size) -> Size? {
  shades = @shades
  neighbors = shades[color].neighbors
  for rank in from..@options[color].size {
    thread = @options[color][rank]
    @steps_left -= neighbors.size
    fits = neighbors.all(neighbor => {
      other = @color_of(neighbor)
      not @is_held[other]
        or @chart.separates(thread, @options[other][ranks[other]], neighbor.contrast)
    })

    if fits { return rank }
  }

  @dead_ends[color] += 1
  none
}
