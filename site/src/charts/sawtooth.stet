// Turns readings into SVG paths. Both axes are in minutes, with the loss going up from 0, so a path
// is made once for the week and zoomed by its viewBox. Nothing is thinned out, so no peak is lost.
import ../rules/exposure { Reading }
import ../rules/network { Link, System }

// From `from` until `to`, the loss grows by a minute each minute, and one system is the stalest.
data Tooth { from: Int, to: Int, first_loss: Int, stalest: System }

fn Tooth.loss_at(self, minute: Int) -> Int { @first_loss + minute - @from }

// The minutes over target that are due to the systems on one link.
pub data Excess { key link: Link, path: Text }

pub data Sawtooth { outline: Text, excesses: List<Excess> }

pub fn draw(readings: [Reading], target: Int) -> Sawtooth {
  teeth = find_teeth(readings)
  edges = teeth.map(tooth => "V{-tooth.first_loss}{slope(tooth)}").join("")
  var paths = Map<Link, Text>()
  for tooth in teeth {
    if excess(tooth, target) is some(shape) {
      paths.get_or_insert(tooth.stalest.link, "").add(shape)
    }
  }

  Sawtooth { outline: "M0 0{edges}V0", excesses: paths.map((link, path) => Excess { link, path }) }
}

// A tooth ends at the loss of its last minute, so the peak that's drawn is the one that's reported.
fn slope(tooth: Tooth) -> Text { "L{tooth.to} {-tooth.loss_at(tooth.to - 1)}" }

fn excess(tooth: Tooth, target: Int) -> Text? {
  first = tooth.from + max(target + 1 - tooth.first_loss, 0)
  if first >= tooth.to { return none }
  "M{first} 0V{-tooth.loss_at(first)}{slope(tooth)}V0Z"
}

fn find_teeth(readings: [Reading]) -> List<Tooth> {
  var teeth = List<Tooth>()
  for reading in readings {
    Reading { minute, loss, stalest, .. } = reading
    if teeth.last() is some(last) and last.stalest == stalest and last.loss_at(minute) == loss {
      teeth[teeth.size - 1].to = minute + 1
    } else {
      teeth.push(Tooth { from: minute, to: minute + 1, first_loss: loss, stalest })
    }
  }

  teeth
}
