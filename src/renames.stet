// Proposes renames between layouts that are close, and accepts them from the best supported down.
import ./evidence { Clue }
import ./kinship
import ./layouts { Layout }
import ./lineages { Lineages }
import ./rules

// The column `from` in the layout `earlier` seems to be `to` in the layout `later`.
// `is_respelling` says that the headings have the same plain key. `decided_on` is the line that
// confirms it, if it's no guess.
pub data Rename {
  from: Text,
  to: Text,
  earlier: Int,
  later: Int,
  clues: List<Clue> = [],
  is_respelling: Bool = false,
  decided_on: Int? = none,
}

pub fn Rename.points(self) -> Int { evidence.points(@clues) }

// A guess that has barely enough evidence is only possible.
pub fn Rename.is_likely(self) -> Bool {
  @decided_on is not none or @points() > evidence.enough_points
}

// Returns the `confirmed` renames and then the guesses that were accepted, which `lineages` then
// knows too.
pub fn find(all_layouts: [Layout], confirmed: [Rename], edit lineages: Lineages) -> List<Rename> {
  proved require rules.are_joined_only_by(confirmed, lineages)
  proved require every rename in confirmed { lineages.is_rename(rename.from, rename.to) }
  claim identical(lineages.headers, old lineages.headers)
  claim lineages.keeps_joined(old lineages)
  claim every rename in result { lineages.is_rename(rename.from, rename.to) }
  claim rules.are_joined_only_by(result, lineages)

  headers = lineages.header_ids()
  var proposals = List<Rename>()
  for later, elders in candidate_pairs(all_layouts, lineages) {
    for earlier in elders {
      proposals += propose(all_layouts, earlier, later, lineages, headers)
    }
  }

  var accepted = List<Rename>()
  for rename in proposals.sorted_by(rename => -rename.points()) {
    // The lineages join what has been accepted so far.
    invariant every known in confirmed { lineages.is_rename(known.from, known.to) }
    invariant every known in accepted { lineages.is_rename(known.from, known.to) }

    // They join nothing else.
    invariant rules.are_joined_only_by(confirmed + accepted, lineages)

    is_news = lineages.id(rename.from) != lineages.id(rename.to)
    if is_news and lineages.join(rename.from, rename.to) { accepted.push(rename) }
  }

  confirmed + accepted.sorted_by(rename => rename.later)
}

// How many of a station's previous layouts are compared with its next one.
const recent_layouts = 4

// A station may rename every column at once, so its recent layouts are candidates too.
fn candidate_pairs(all_layouts: [Layout], lineages: Lineages) -> List<List<Int>> {
  var elders = kinship.closest_elders(all_layouts, lineages), history = Map<Text?, List<Int>>()
  for at, layout in all_layouts {
    for use in layout.usage {
      edit used = history.get_or_insert(use.station, [])
      for elder in used.last_items(recent_layouts) { elders[at].push_unique(elder) }
      used.push(at)
    }
  }

  elders
}

// A column that only one of two layouts has. Its `place` is the shared column before it, if there
// is one, and how far after that it comes.
data Unmatched { suspect: evidence.Suspect, plain_key: Text, place: (Text, Int) }

fn unmatched(layout: Layout, other_keys: Set<Text>) -> List<Unmatched> {
  var found = List<Unmatched>(), place = ("", 0)
  for column in layout.columns {
    if other_keys.has(column.key) {
      place = (column.key, 0)
    } else {
      place.1 += 1
      found.push(Unmatched {
        suspect: evidence.suspect(column),
        plain_key: column.plain_key(),
        place,
      })
    }
  }

  found
}

// `lineages` has only the confirmed renames so far, and `headers` has its ids.
fn propose(
  all_layouts: [Layout],
  earlier: Int,
  later: Int,
  lineages: Lineages,
  headers: [Set<Int>],
) -> List<Rename> {
  before = all_layouts[earlier]
  after = all_layouts[later]
  gone = unmatched(before, Set.of(after.keys()))
  arrived = unmatched(after, Set.of(before.keys()))
  timing = evidence.timing(before, after)

  var candidates = List<Rename>()
  for from in gone {
    for to in arrived {
      var clues = evidence.compare(from.suspect, to.suspect) else continue
      if from.place == to.place { clues.push(:same_place) }
      if timing is some(clue) { clues.push(clue) }
      if evidence.points(clues) >= evidence.enough_points {
        candidates.push(Rename {
          from: from.suspect.key,
          to: to.suspect.key,
          earlier,
          later,
          clues,
          is_respelling: from.plain_key == to.plain_key,
        })
      }
    }
  }

  // A pair that's ruled out mustn't stand in the way of the next best.
  allowed = candidates.chunks_by(rename => rename.from[..]).flat_map(rivals => {
    beside = columns_beside(lineages.id(rivals[0].from), headers)
    rivals.filter(rename => not beside.has(lineages.id(rename.to)))
  })

  proposals = clear_winners(prefer_respellings(allowed))
  old_ids = Set.of(before.columns.map(column => lineages.id(column.key)))
  common =
    after.keys().filter(key => old_ids.has(lineages.id(key))) + proposals.map(rename => rename.to)
  if kinship.are_related(before, after, common) { proposals } else { [] }
}

// Returns the columns that share a header with this one, itself included.
fn columns_beside(id: Int, headers: [Set<Int>]) -> Set<Int> {
  var ids = Set<Int>()
  for header in headers {
    if header.has(id) { ids.add_all(header) }
  }

  ids
}

// A heading that's still there, with a new serial number or its unit written another way, hasn't
// become some other heading.
fn prefer_respellings(candidates: [Rename]) -> List<Rename> {
  var kept = Set<Text>()
  for rename in candidates {
    if rename.is_respelling { kept.extend([rename.from, rename.to]) }
  }

  candidates.filter(rename => {
    rename.is_respelling or not (kept.has(rename.from) or kept.has(rename.to))
  })
}

// Takes the best supported first. Where two are tied for a column, neither is taken.
fn clear_winners(candidates: [Rename]) -> List<Rename> {
  var settled = Set<Text>(), winners = List<Rename>()
  for tier in candidates
      .sorted_by(rename => -rename.points())
      .chunks_by(rename => rename.points()) {
    open = tier.filter(rename => not settled.has(rename.from) and not settled.has(rename.to))
    var claims = Map<Text, Int>()
    for rename in open {
      claims.increment(rename.from)
      claims.increment(rename.to)
    }

    winners += open.filter(rename => claims[rename.from] == 1 and claims[rename.to] == 1)
    settled.extend(claims.keys())
  }

  winners
}
