// Finds the renames that lead from one of a column's headings to its others.
import ./renames { Rename }

// `rename` is the position of a rename between some heading and the one with this key.
data Link { key: Text, rename: Int }

pub type Chains { links: Map<Text, List<Link>> }

pub fn Chains.new(accepted: [Rename]) -> Chains {
  var links = Map<Text, List<Link>>()
  for at, rename in accepted {
    links.get_or_insert(rename.from, []).push(Link { key: rename.to, rename: at })
    links.get_or_insert(rename.to, []).push(Link { key: rename.from, rename: at })
  }

  Chains { links }
}

// Returns the positions of the renames on the way from `start` to each of `keys`, which are
// headings of the same column. A guess is only accepted between headings that nothing links yet, so
// there's no way around any guess that's returned.
pub fn Chains.between(self, start: Text, keys: Set<Text>) -> List<Int> {
  var way_back = @search(start, keys), found = List<Int>()
  for key in keys {
    var here = key
    while way_back.swap_remove(here) is some(link) {
      found.push(link.rename)
      here = link.key
    }
  }

  found
}

// Works outward until it has reached all of `keys`. Returns each heading's link toward `start`.
fn Chains.search(self, start: Text, keys: Set<Text>) -> Map<Text, Link> {
  var way_back = Map<Text, Link>(), pending = Deque<Text>()
  var unreached = keys.count(key => key != start)
  pending.push_back(start)
  while unreached > 0 {
    here = pending.pop_front() else panic("renames link all of a column's headings")
    for link in @links[here] {
      if link.key == start or way_back.has(link.key) { continue }
      way_back[link.key] = Link { key: here, rename: link.rename }
      pending.push_back(link.key)
      if keys.has(link.key) { unreached -= 1 }
    }
  }

  way_back
}
