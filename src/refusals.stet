// Describes an obstacle to the digitizer, by the names that the request gave its colors and
// fabrics.
import ./design { Design }
import ./messages { NoMatch, Request }
import ./obstacles { Cause, Obstacle }

// The reason and the message are those of one cause, which this request could have.
pub spec fn has_fitting_message(request: Request, refusal: NoMatch) -> Bool {
  any cause: Cause {
    cause.reason == refusal.reason
      and cause.message() == refusal.message
      and cause.fits(not request.keep.is_empty())
  }
}

pub fn describe(request: Request, design: Design, obstacle: Obstacle) -> NoMatch {
  proved require obstacle.cause.fits(not request.keep.is_empty())
  claim result.id == request.id and result.reason == obstacle.cause.reason
  claim has_fitting_message(request, result)

  blamed = Set.of(obstacle.shades.map(shade => design.color_of(shade))).keys().sorted()
  NoMatch {
    id: request.id,
    reason: obstacle.cause.reason,
    message: obstacle.cause.message(),
    fabric: if obstacle.fabric is some(at) { request.fabric(at)?.name } else { none },
    colors: blamed.map(at => request.colors[at].name),
  }
}
