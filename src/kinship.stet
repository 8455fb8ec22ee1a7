// Says which layouts are close enough to be versions of each other.
import ./headings/roles
import ./layouts { Layout }
import ./lineages { Lineages }
import ./tables { Column }

// Only this many of a layout's closest elders are compared with it column by column.
const max_candidates = 8

// Tables on any subject share a date and a plot, so what they measure counts for more.
fn weight_of(column: Column) -> Int {
  if roles.in_families(column) == :measurement { 3 } else { 1 }
}

// Returns, for each layout, the earlier ones that share the most columns with it, closest first.
pub fn closest_elders(all_layouts: [Layout], lineages: Lineages) -> List<List<Int>> {
  weights = all_layouts.map(layout => layout.columns.sum(column => weight_of(column)))
  var users = Map<Int, List<Int>>(), elders = List<List<Int>>()
  for at, layout in all_layouts {
    var common = List.filled(at, 0)
    for column in layout.columns {
      weight = weight_of(column)
      edit earlier = users.get_or_insert(lineages.id(column.key), [])
      for elder in earlier { common[elder] += weight }
      earlier.push(at)
    }

    scores =
      List.filled_by(at, elder => 2.0 * F64(common[elder]) / F64(weights[at] + weights[elder]))
    elders.push(highest(scores))
  }

  elders
}

// Returns the positions of the best scores above zero. A tie goes to the later one.
fn highest(scores: [F64]) -> List<Int> {
  var best = List<Int>()
  for at, score in reverse scores {
    if score == 0.0 or (best.size == max_candidates and score <= scores[best[max_candidates - 1]]) {
      continue
    }

    best.insert(best.partition_point(other => scores[other] >= score), at)
    best.truncate(max_candidates)
  }

  best
}

// Two layouts are related if they have half of the smaller one's columns in common, and half of its
// measurements. `common` has the later layout's keys for the columns that both have.
pub fn are_related(earlier: Layout, later: Layout, common: [Text]) -> Bool {
  larger = max(earlier.columns.size, later.columns.size)
  smaller = min(earlier.columns.size, later.columns.size)
  if common.size == larger { return true }
  if common.size < 2 or 2 * common.size < smaller { return false }

  measurements = min(count_measurements(earlier), count_measurements(later))
  if measurements == 0 {
    3 * common.size >= 2 * larger
  } else {
    keys = Set.of(common)
    in_both = later.columns.count(column => {
      keys.has(column.key) and roles.in_families(column) == :measurement
    })

    2 * in_both >= measurements
  }
}

fn count_measurements(layout: Layout) -> Int {
  layout.columns.count(column => roles.in_families(column) == :measurement)
}

expect highest([0.5, 0.0, 0.9, 0.5]) == [2, 3, 0]
expect highest(List.filled_by(10, i => F64(10 - i))) == [0, 1, 2, 3, 4, 5, 6, 7]
