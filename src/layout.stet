// Which scales are within radio range of each other.
import ./hive { Id }

// Two scales that can hear each other. The lower id comes first, so each link has one spelling.
pub data Link { low: Id, high: Id } where low < high

pub fn Link.between(a: Id, b: Id) -> Link? {
  if a == b { none } else { Link { low: min(a, b), high: max(a, b) } }
}

// A grid is filled a row at a time, and its last row may be short. In a mesh, all hear all.
pub type Layout = row | ring | grid(columns: Id) | mesh

// A mesh's links grow with the square of its size, so it has a lower limit than the other layouts.
const max_mesh_size = 2000

pub fn Layout.can_hold(self, yard_size: Id) -> Bool {
  self is not :mesh or yard_size <= max_mesh_size
}

pub fn Layout.links(self, yard_size: Id) -> Set<Link> {
  proved require @can_hold(yard_size)

  // One line of a script asks for all of these, so there can't be more than fit easily in memory.
  claim result.size <= 2_000_000

  var links = Set<Link>()
  for low in 1..yard_size {
    invariant if self is :mesh {
      2 * links.size <= (low - 1) * (2 * yard_size - low)
    } else {
      links.size <= 2 * (low - 1)
    }

    spec earlier = links.size
    for done, high in @ahead_of(low, yard_size) {
      invariant links.size <= earlier + done

      if high <= yard_size { links.add(Link { low, high }) }
    }
  }

  links
}

// Returns the higher positions that `id` is in range of. Some may be past the end of the yard.
fn Layout.ahead_of(self, id: Id, yard_size: Id) -> List<Int> {
  match self {
    :row => [id + 1]
    :ring => if id == 1 { [2, yard_size] } else { [id + 1] }
    :grid(columns) => if id % columns == 0 { [id + columns] } else { [id + 1, id + columns] }
    :mesh => List.filled_by(yard_size - id, offset => id + 1 + offset)
  }
}

// Returns the neighbors of scale 1, then those of scale 2, and so on.
pub fn neighbors(links: Set<Link>, yard_size: Id) -> List<List<Id>> {
  var lists = List.filled(yard_size, List<Id>())
  for link in links {
    lists[link.low - 1].push(link.high)
    lists[link.high - 1].push(link.low)
  }

  lists
}
