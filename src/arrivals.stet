// Bounds the memory of all the PUBLISH and ATTACH requests that haven't been answered yet, so that
// they can't take what pruning needs, however many there are and however slowly they're sent.

pub shared port Arrivals = Tally { reserve, release }

pub type Tally { room: Int }

// This is more than one release may weigh. A file takes only about a sixth of its weight here.
pub fn Tally.new(memory: Size) -> Tally { Tally { room: memory / 4 } }

pub unique type Share { weight: Int } cleanup Arrivals.release(weight)

fn Tally.reserve(edit self, weight: Int) -> Share? {
  if weight > @room { return none }
  @room -= weight
  Share { weight }
}

fn Tally.release(edit self, weight: Int) { @room += weight }
