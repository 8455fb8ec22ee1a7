// Divides observations of a column into those that seem to agree on its unit. It knows nothing of
// files or years, and names each observation by its position.
import ../jumps { Jump }
import ../samples { Spread }
import ../stated { Identity, Stated }
import ../units { Quantity }

// `is_given` says that a person decided the unit.
pub data Observation { unit: Stated?, spread: Spread?, is_given: Bool }

// Observations that seem to agree. If only a given unit holds them together, `parts` has the values
// of each cluster that they'd otherwise be.
pub data Cluster { members: List<Int>, unit: Stated?, spread: Spread?, parts: List<Spread> = [] }

// Returns clusters that conflict with each other, in the order of their first members. Those that
// were given one unit are always in one.
pub fn divide(seen: [Observation], quantity: Quantity?) -> List<Cluster> {
  claim label_each(result, seen)

  by_unit = positions_by_unit(seen).map(alike => split_at_gaps(alike, seen, quantity))
  prove every at, own in seen {
    if own.unit is some(unit) {
      any alike in by_unit { has_member(alike, at, unit.id) }
    }
  }

  var found = merge(by_unit.flat_map(own => own), quantity)
  prove label_each(found, seen)

  // Holding a given unit's clusters together is a last resort. The others then have to agree with
  // each part, which can bring a warning that the same unit in a row of units wouldn't.
  if separates_given(found, seen) {
    held = by_unit.flat_map(own => hold_given_together(own, seen))
    prove every own in by_unit { keep_labels(held, own) }
    prove label_each(held, seen)
    found = merge(held, quantity)
    prove label_each(found, seen)
  }

  put_in_order(edit found, seen, quantity)
  found
}

pub spec fn has_member(clusters: [Cluster], at: Int, unit: Identity) -> Bool {
  any cluster in clusters {
    cluster.members.has(at) and cluster.unit is some(label) and label.id == unit
  }
}

// Each observation that has a unit is in a cluster that's labeled with it.
pub spec fn label_each(clusters: [Cluster], seen: [Observation]) -> Bool {
  every at, own in seen {
    if own.unit is some(unit) { has_member(clusters, at, unit.id) }
  }
}

// What was in a labeled cluster of `earlier` is in one with that label in `clusters`.
spec fn keep_labels(clusters: [Cluster], earlier: [Cluster]) -> Bool {
  every cluster in earlier {
    if cluster.unit is some(unit) {
      every at in cluster.members { has_member(clusters, at, unit.id) }
    }
  }
}

fn positions_by_unit(seen: [Observation]) -> List<List<Int>> {
  claim every at, own in seen {
    any alike in result { alike.has(at) and seen[alike[0]].unit?.id == own.unit?.id }
  }

  List.filled_by(seen.size, at => at).group_by(at => seen[at].unit?.meaning()).values()
}

// Divides observations with the same unit wherever there's a gap between their middle values.
// Ordinary variation leaves no gaps, however far apart its extremes are.
fn split_at_gaps(alike: [Int], seen: [Observation], quantity: Quantity?) -> List<Cluster> {
  claim every cluster in result { cluster.unit == seen[alike[0]].unit }
  claim every at in alike {
    any cluster in result { cluster.members.has(at) }
  }

  unit = seen[alike[0]].unit
  measured =
    alike.filter_map(at => (at, try seen[at].spread)).sorted_by(((_, spread)) => spread.middle)
  unmeasured = alike.filter(at => seen[at].spread is none)

  var clusters = List<Cluster>(), start = 0
  min_gap = min_gap_for(measured.map(((_, spread)) => spread))
  for last in 0..measured.size {
    invariant start <= last and (last < measured.size or start == last)
    invariant every done in 0..start {
      any cluster in clusters { cluster.members.has(measured[done].0) }
    }

    end = last + 1
    if end == measured.size
        or is_gap(measured[last].1.middle, measured[end].1.middle, min_gap, quantity) {
      clusters.push(cluster_of(measured[start..end].map(((at, _)) => at), unit, seen))
      start = end
    }
  }

  if not unmeasured.is_empty() { clusters.push(cluster_of(unmeasured, unit, seen)) }
  clusters
}

// The more a column varies within a file, as rainfall does, the wider a gap has to be.
fn min_gap_for(spreads: [Spread]) -> F64 {
  widths = spreads.map(spread => jumps.factor_between(spread.low, spread.high))
  max(1.5, samples.median(widths)?.sqrt() else 0.0)
}

fn is_gap(lower: F64, upper: F64, min_gap: F64, quantity: Quantity?) -> Bool {
  if quantity == :temperature { return upper >= jumps.too_warm and upper - lower >= 8.0 }

  // Values that hover around zero have any ratio at all.
  (lower > 0.0 or upper < 0.0) and jumps.factor_between(lower, upper) >= min_gap
}

fn cluster_of(take members: List<Int>, unit: Stated?, seen: [Observation]) -> Cluster {
  spread = typical_of(members, seen)
  Cluster { members, unit, spread }
}

fn typical_of(members: [Int], seen: [Observation]) -> Spread? {
  samples.typical(members.filter_map(at => seen[at].spread))
}

// Whether two of these clusters have observations that were given the same unit.
fn separates_given(clusters: [Cluster], seen: [Observation]) -> Bool {
  with_given = clusters.filter(cluster => cluster.members.any(at => seen[at].is_given))
  Set.of(with_given.map(cluster => cluster.unit?.meaning())).size < with_given.size
}

// Takes the clusters of one unit, and moves all that were given it into a cluster of their own.
fn hold_given_together(clusters: [Cluster], seen: [Observation]) -> List<Cluster> {
  proved require every cluster in clusters { cluster.unit == clusters[0].unit }
  claim keep_labels(result, clusters)

  parts = clusters.map(cluster => given_in(cluster, seen)).filter(part => not part.is_empty())
  if parts.size <= 1 { return clusters }

  given = cluster_of(clusters.flat_map(cluster => given_in(cluster, seen)), clusters[0].unit, seen)
  others = clusters
    .map(cluster => without_given(cluster, seen))
    .filter(cluster => not cluster.members.is_empty())
  prove every cluster in clusters {
    every at in cluster.members {
      given.members.has(at) or any other in others { other.members.has(at) }
    }
  }

  [Cluster { ..given, parts: parts.filter_map(part => typical_of(part, seen)) }] + others
}

fn given_in(cluster: Cluster, seen: [Observation]) -> List<Int> {
  cluster.members.filter(at => seen[at].is_given)
}

fn without_given(cluster: Cluster, seen: [Observation]) -> Cluster {
  cluster_of(cluster.members.filter(at => not seen[at].is_given), cluster.unit, seen)
}

// Joins the clusters that don't conflict. The largest have first call on the others. But one with
// parts goes before them, so that they're all compared with each part.
fn merge(clusters: [Cluster], quantity: Quantity?) -> List<Cluster> {
  claim keep_labels(result, clusters)

  var merged = List<Cluster>()
  ranked = clusters.sorted_by(cluster => (cluster.parts.is_empty(), -cluster.members.size))
  for at, cluster in ranked {
    invariant keep_labels(merged, ranked[..at])

    add_cluster(edit merged, cluster, quantity)
  }

  merged
}

// A cluster joins the first that it doesn't conflict with, or else stays by itself.
fn add_cluster(edit merged: List<Cluster>, cluster: Cluster, quantity: Quantity?) {
  claim keep_labels(merged, old merged) and keep_labels(merged, [cluster])

  if edit merged.first_where(other => not conflict(other, cluster, quantity)) is some(host) {
    host.members.extend(cluster.members)
    host.unit = host.unit else cluster.unit
    host.spread = host.spread else cluster.spread
    if not host.parts.is_empty() and cluster.spread is some(own) { host.parts.push(own) }
  } else {
    merged.push(cluster)
  }
}

fn conflict(a: Cluster, b: Cluster, quantity: Quantity?) -> Bool {
  stated.differ(a.unit, b.unit)
    or jump_between(a, b, quantity) is not none
    or differing_part(a, b, quantity) is not none
}

fn differing_part(a: Cluster, b: Cluster, quantity: Quantity?) -> Spread? {
  other = try b.spread
  a.parts.first_where(own => jumps.between(own, other, quantity, a.unit?.unit()) is not none)
}

pub fn jump_between(a: Cluster, b: Cluster, quantity: Quantity?) -> Jump? {
  jump = try jumps.between(try a.spread, try b.spread, quantity, a.unit?.unit())
  is_unfamiliar = stated.is_unfamiliar(a.unit) or stated.is_unfamiliar(b.unit)
  if is_unfamiliar { Jump { ..jump, guess: none } } else { jump }
}

// Sorts the members and the clusters. Each one's unit is spelled as by its first member to have it.
fn put_in_order(edit clusters: [Cluster], seen: [Observation], quantity: Quantity?) {
  claim keep_labels(clusters, old clusters)

  undecided = clusters.filter(cluster => cluster.parts.is_empty())
  for edit cluster in clusters {
    cluster.spread = spread_to_show(cluster, undecided, quantity)
    cluster.members.sort()
    if edit cluster.unit is some(unit) {
      unit.shown = cluster.members.filter_map(at => seen[at].unit)[0].shown
    }
  }

  clusters.sort_by(cluster => cluster.members[0])
}

// If only a part of a cluster differs from the others, its middle value wouldn't explain why.
fn spread_to_show(cluster: Cluster, others: [Cluster], quantity: Quantity?) -> Spread? {
  if cluster.parts.is_empty() { return cluster.spread }
  rivals = others.filter(other => not stated.differ(cluster.unit, other.unit))
  if rivals.any(other => jump_between(cluster, other, quantity) is not none) {
    return cluster.spread
  }

  rivals.filter_map(other => differing_part(cluster, other, quantity)).first() else cluster.spread
}
