// What a design tool sends, and what it gets back. Each is one JSON object in one datagram.
import json { Json }
import ./chart { Code, Name }
import ./color { Difference }
import ./css_color { CssColor }

// A reply has a match for each color on each fabric. With more, it might not fit in one datagram.
pub const max_matches = 100
const max_fabrics = 10
const max_kept = 6

pub data Request is Json {
  id: Name? = none,
  needles: Needles,
  colors: DesignColors,
  touching: List<Pair> = [],  // colors that meet, and so need different threads
  distinct: List<Pair> = [],  // colors that meet, and whose threads need `contrast` between them
  contrast: Difference = 15,
  loaded: List<Code> = [],
  keep: KeptCodes = [],           // spools that stay on the machine, and so count as loaded
  tolerance: Difference = 5,      // A match that's further off than this is flagged.
  fabrics: Fabrics? = none,       // A request that has these is an order.
  on_fabric: List<Name>? = none,  // the colors that lie on the cloth, if they don't all
}

pub type Needles = Int where it >= 1
pub type KeptCodes = List<Code> where it.size <= max_kept
pub type Pair = (Name, Name)
pub type DesignColors = List<DesignColor> where 1 <= it.size <= max_matches
pub data DesignColor { name: Name, color: Opaque, pin: Code? = none }

pub type Opaque = CssColor
  where it.is_opaque, "can't be transparent", it.measured is not none, "is too extreme to measure"

pub type Fabrics = List<Fabric> where 1 <= it.size <= max_fabrics

pub data Fabric {
  name: Name,
  color: Opaque,
  contrast: Difference? = none,  // for the threads that lie on it, if it isn't the request's
  pins: List<Pin> = [],
}

pub data Pin { color: Name, thread: Code }  // It replaces the color's own pin, on one fabric.

// An order has a colorway for each fabric. Any other request has one, which has no fabric.
pub fn Request.colorway_count(self) -> Size { @fabrics?.size else 1 }

pub fn Request.fabric(self, colorway: Int) -> read Fabric? { (try @fabrics).get(colorway) }

pub fn Request.is_on_fabric(self, color: Name) -> Bool {
  if @on_fabric is some(names) { names.has(color) } else { true }
}

pub type Reply =
  | matched(Matched)
  | no_match(NoMatch)
  | invalid(Problem)
  | busy(Problem)
  | failed(Problem)

pub Reply is Json { tag = :member("status") }

// An order's reply has `colorways`. Any other has its one colorway's `matches` and `poor`.
pub data Matched {
  id: Name?,
  matches: List<Match>? = none,
  colorways: List<Colorway>? = none,
  threads: List<Spool>,
  poor: List<Name>? = none,
}

// The threads that were chosen, before they're laid out as a reply.
pub data ThreadSet {
  colorways: List<Colorway>,  // in the order of the request's fabrics
  threads: List<Spool>,  // those that are used, in order of first use, and then other kept ones
}

pub data Colorway {
  fabric: Name?,
  matches: List<Match>,  // in the order of the request's colors
  poor: List<Name>,      // the colors whose match is over the tolerance, poorest first
}

pub data Match {
  color: Name,
  thread: Code,
  difference: Difference,
  contrast: Difference? = none,  // between the thread and the cloth, if the color lies on it
}

pub data Spool { code: Code, name: Name, loaded: Bool }

pub data NoMatch {
  id: Name?,
  reason: Reason,
  message: Text,
  fabric: Name?,  // the one that the colors are lost on, or that their pins clash on
  colors: List<Name>,
}

// obstacles.stet has the message for each cause of these.
pub type Reason =
  | lost_on_fabric
  | too_many_pins
  | pins_clash
  | too_few_needles
  | impossible
  | gave_up

pub data Problem { id: Name?, message: Text }
