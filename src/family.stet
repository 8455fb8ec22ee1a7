// Gives each layout the parent that it seems to have come from, and says what changed.
import ./kinship
import ./layouts { Layout }
import ./lineages { Lineages }

// How a layout differs from its parent, which is always an earlier one. Columns are given by key.
pub data Descent {
  parent: Int,
  added: List<Text>,
  removed: List<Text>,
  renamed: List<(Text, Text)>,
  is_reordered: Bool,
}

pub spec fn has_known_renames(descent: Descent, lineages: Lineages) -> Bool {
  every names in descent.renamed { lineages.is_rename(names.0, names.1) }
}

// Returns each layout's descent, or none for one that starts a family.
pub fn trace(all_layouts: [Layout], lineages: Lineages) -> List<Descent?> {
  claim every descent in result {
    if descent is some(changes) { has_known_renames(changes, lineages) }
  }

  elders = kinship.closest_elders(all_layouts, lineages)
  List.filled_by(
    all_layouts.size,
    child => best_descent(all_layouts, child, elders[child], lineages),
  )
}

// The parent is the relative that needs the fewest changes. Gaining or losing a column is a larger
// change than a new name or order. A tie goes to one that the same station used.
fn best_descent(all_layouts: [Layout], child: Int, elders: [Int], lineages: Lineages) -> Descent? {
  claim if result is some(changes) { has_known_renames(changes, lineages) }

  later = all_layouts[child]
  keys = later.keys()
  descents = elders.map(parent => compare(parent, all_layouts[parent].keys(), keys, lineages))
  descents
    .filter(descent => {
      added = Set.of(descent.added)
      kinship.are_related(
        all_layouts[descent.parent],
        later,
        keys.filter(key => not added.has(key)),
      )
    })
    .min_by(descent => {
      (
        descent.added.size + descent.removed.size,
        descent.renamed.size + if descent.is_reordered { 1 } else { 0 },
        not all_layouts[descent.parent].shares_a_station(later),
      )
    })
}

fn compare(parent: Int, earlier: [Text], later: [Text], lineages: Lineages) -> Descent {
  claim has_known_renames(result, lineages)

  earlier_places = Map.of_pairs(List.filled_by(earlier.size, at => (lineages.id(earlier[at]), at)))
  later_ids = Set.of(later.map(key => lineages.id(key)))
  var added = List<Text>(), renamed = List<(Text, Text)>(), places = List<Int>()
  for key in later {
    if earlier_places.get(lineages.id(key)) is some(at) {
      places.push(at)
      if earlier[at] != key { renamed.push((earlier[at], key)) }
    } else {
      added.push(key)
    }
  }

  removed = earlier.filter(key => not later_ids.has(lineages.id(key)))
  Descent { parent, added, removed, renamed, is_reordered: not places.is_sorted() }
}

// Returns the layouts of each family, in order of date.
pub fn families(descents: [Descent?]) -> List<List<Int>> {
  var members = List<List<Int>>(), family_of = List<Int>()
  for at, descent in descents {
    family = if descent is some(known) { family_of[known.parent] } else { members.size }
    if family == members.size { members.push([]) }
    members[family].push(at)
    family_of.push(family)
  }

  members
}
