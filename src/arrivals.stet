// Bounds the memory of all the PUBLISH and ATTACH requests that haven't been answered yet, so that
// they can't take what pruning needs, however many there are and however slowly they're sent.

pub shared port Arrivals = Room { reserve, release }

pub data Room { free_weight: Int }

pub unique type Share { weight: Int } cleanup Arrivals.release(weight)

fn Room.reserve(edit self, weight: Int) -> Share? {
  if weight > @free_weight { return none }
  @free_weight -= weight
  Share { weight }
}

fn Room.release(edit self, weight: Int) { @free_weight += weight }
