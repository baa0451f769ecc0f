// The shop's measured threads, which are read from a CSV file.
part proofs/chart

import csv
import ./color { Lab }

pub const max_threads = 4096

// A code or a name is limited so that the largest reply fits in one datagram.
pub type Code = Text
  where 1 <= it.size <= 32, "must be 1 to 32 bytes",
    is_printable(it), "can't have control characters"

pub type Name = Text
  where 1 <= it.size <= 64, "must be 1 to 64 bytes",
    is_printable(it), "can't have control characters"

fn is_printable(text: Str) -> Bool { text.bytes.all(byte => byte >= ' ' and byte != 0x7f) }

pub data Thread { code: Code, name: Name, color: Lab, is_in_stock: Bool }

// Other modules refer to a thread by its position in `threads`.
pub type Chart {
  pub readonly threads: List<Thread>,
  positions: Map<Text, Size>,
  contrasts: List<u16>,  // in hundredths, with a row for each thread
}
  // A code names one thread, and looking it up finds that thread.
  claim every at, thread in @threads { @positions.get(thread.code) == at }
  claim every code, at in @positions { at < @threads.size and @threads[at].code == code }
  // The table has the contrast between every two threads.
  claim has_rows(@threads, @contrasts, @threads.size)

pub type Error = no_threads | too_many_threads | repeated_code(Text)

pub Error is Shown {
  fn text(self) -> LogLine {
    match self {
      :no_threads => "it has no threads"
      :too_many_threads => "it has more than {max_threads} threads"
      :repeated_code(code) => "two threads have the code {code}"
    }
  }
}

pub fn Chart.new(take threads: List<Thread>) -> Chart fails Error {
  if threads.is_empty() { fail :no_threads }
  if threads.size > max_threads { fail :too_many_threads }
  var positions = Map<Text, Size>()
  for at, thread in threads {
    if positions.has(thread.code) { fail :repeated_code(thread.code) }
    positions[thread.code] = at
  }

  Chart { contrasts: contrasts_among(threads), threads, positions }
}

fn contrasts_among(threads: [Thread]) -> List<u16> {
  claim has_rows(threads, result, threads.size)

  var contrasts = List.filled(threads.size * threads.size, u16(0))
  for row, one in threads {
    for column, other in threads[..row] {
      invariant has_rows(threads, contrasts, row)
      invariant every earlier in 0..column { has_pair(threads, contrasts, row, earlier) }

      proof color.is_symmetric(one.color, other.color)
      prove cell(threads.size, row, column) == row * threads.size + column
      prove cell(threads.size, column, row) == column * threads.size + row
      contrast = u16(color.difference(one.color, other.color).units)
      contrasts[row * threads.size + column] = contrast
      contrasts[column * threads.size + row] = contrast
    }
  }

  contrasts
}

// Whether these are two different threads, with at least `contrast` hundredths between them.
pub spec fn Chart.are_apart(self, one: Int, other: Int, contrast: Int) -> Bool {
  one != other
    and 0 <= one < @threads.size
    and 0 <= other < @threads.size
    and color.known_difference(@threads[one].color, @threads[other].color) is some(found)
    and found.units >= contrast
}

pub proof fn apart_both_ways(chart: Chart, one: Int, other: Int, contrast: Int) {
  about chart.are_apart(one, other, contrast)
  claim chart.are_apart(one, other, contrast) == chart.are_apart(other, one, contrast)

  if 0 <= one < chart.threads.size and 0 <= other < chart.threads.size {
    color.is_symmetric(chart.threads[one].color, chart.threads[other].color)
  }
}

// Looks that up in the table.
pub fn Chart.separates(self, one: Size, other: Size, contrast: Int) -> Bool {
  claim if one < @threads.size and other < @threads.size {
    result == @are_apart(one, other, contrast)
  }

  prove cell(@threads.size, one, other) == one * @threads.size + other
  one != other and @contrasts[one * @threads.size + other] >= contrast
}

pub fn Chart.find(self, code: Str) -> Size? { @positions.get(code) }

type Lightness = F64 where 0.0 <= it <= 100.0, "must be 0 to 100"
type Axis = F64 where -200.0 <= it <= 200.0, "must be -200 to 200"

data Row { code: Code, name: Name, l: Lightness, a: Axis, b: Axis, spools: Size }
Row is csv.Csv { l as "L" }

pub fn parse(text: Str) -> Chart {
  rows = csv.decode<Row>(text, ',', csv.RecordOptions { trim_cells: true })
  Chart(rows.map(row => Thread {
    code: row.code,
    name: row.name,
    color: Lab { l: row.l, a: row.a, b: row.b },
    is_in_stock: row.spools > 0,
  }))
}
