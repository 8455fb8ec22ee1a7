// Keeps track of which headings are one column under different names. Guesswork elsewhere proposes
// renames, and this module has the last word.

// Headings with the same id are one column. Each starts with an id of its own.
pub type Lineages { pub readonly headers: List<Set<Text>>, pub readonly ids: Map<Text, Int> }
  // Two columns that appear together are never one, even through a chain of renames.
  claim every header in @headers { keeps_apart(header, @ids) }

  // It knows no heading but those in its headers.
  claim every key: Text {
    if @ids.has(key) {
      any header in @headers { header.has(key) }
    }
  }

spec fn keeps_apart(header: Set<Text>, ids: Map<Text, Int>) -> Bool {
  every a in header {
    ids.has(a) and every b in header {
      if a != b { ids.get(a) != ids.get(b) }
    }
  }
}

pub spec fn Lineages.are_one(self, a: Text, b: Text) -> Bool {
  @ids.has(a) and @ids.get(a) == @ids.get(b)
}

// Whether two different headings are one column.
pub spec fn Lineages.is_rename(self, a: Text, b: Text) -> Bool { a != b and @are_one(a, b) }

// What was one column stays one.
pub spec fn Lineages.keeps_joined(self, earlier: Lineages) -> Bool {
  every a: Text {
    every b: Text {
      if earlier.are_one(a, b) { @are_one(a, b) }
    }
  }
}

// Whether `names` has all of each column's headings, or else none of them.
pub spec fn Lineages.has_whole_columns(self, names: [Text]) -> Bool {
  every a: Text {
    every b: Text {
      if @are_one(a, b) { names.has(a) == names.has(b) }
    }
  }
}

// Takes the keys of every header that was seen.
pub fn Lineages.new(take headers: List<Set<Text>>) -> Lineages {
  claim identical(result.headers, old headers)
  claim every a: Text {
    every b: Text { not result.is_rename(a, b) }
  }

  var ids = Map<Text, Int>()
  for header in headers { number_new_keys(edit ids, header) }

  Lineages { headers, ids }
}

spec fn are_numbered_apart(ids: Map<Text, Int>) -> Bool {
  every a, id in ids {
    id < ids.size and every b, other in ids {
      if a != b { id != other }
    }
  }
}

fn number_new_keys(edit ids: Map<Text, Int>, keys: Set<Text>) {
  proved require are_numbered_apart(ids)
  claim are_numbered_apart(ids)
  claim every key: Text { ids.has(key) == ((old ids).has(key) or keys.has(key)) }

  for key in keys {
    invariant are_numbered_apart(ids)

    if not ids.has(key) { ids[key] = ids.size }
  }
}

pub fn Lineages.id(self, key: Str) -> Int {
  @ids.get(key) else panic("every column is in a header")
}

// Makes two headings one column, and returns true, unless that would merge two columns of a table.
pub fn Lineages.join(edit self, a: Str, b: Str) -> Bool {
  claim identical(@headers, old @headers)
  claim if result { @are_one(a, b) } else { identical(@ids, old @ids) }

  claim @keeps_joined(old self)

  // Nothing else is joined.
  claim every names: List<Text> {
    if (old self).has_whole_columns(names) and names.has(a) == names.has(b) {
      @has_whole_columns(names)
    }
  }

  if not @can_join(a, b) { return false }
  kept = @id(a)
  merged = @id(b)
  for _, edit id in @ids {
    if id == merged { id = kept }
  }

  true
}

// Returns the ids of each header's columns.
pub fn Lineages.header_ids(self) -> List<Set<Int>> {
  @headers.map(header => Set.of(header.map(key => @id(key))))
}

fn Lineages.can_join(self, a: Str, b: Str) -> Bool {
  @id(a) == @id(b) or not @are_together(@id(a), @id(b))
}

fn Lineages.are_together(self, first: Int, second: Int) -> Bool {
  claim result == any header in @headers {
    (any key in header { @ids.get(key) == first })
      and (any key in header { @ids.get(key) == second })
  }

  first_keys = @keys_with(first)
  second_keys = @keys_with(second)

  // A column may have thousands of names, and the other's few rule out most headers.
  (few, many) = if first_keys.size <= second_keys.size {
    (first_keys, second_keys)
  } else {
    (second_keys, first_keys)
  }

  @headers.any(header => few.any(key => header.has(key)) and many.any(key => header.has(key)))
}

fn Lineages.keys_with(self, id: Int) -> List<Text> {
  claim every key: Text { result.has(key) == (@ids.get(key) == id) }

  var keys = List<Text>()
  for key, own in @ids {
    if own == id { keys.push(key) }
  }

  keys
}

test "a chain of renames can't join two columns of one table" {
  var lineages = Lineages([Set.of(["tmin", "tmax"]), Set.of(["temp"]), Set.of(["low"])])
  expect not lineages.join("tmin", "tmax")
  expect lineages.join("tmin", "temp") and lineages.join("low", "temp")
  expect not lineages.join(each("temp", "low"), "tmax")
  expect lineages.id("low") == lineages.id("tmin") and lineages.id("low") != lineages.id("tmax")
}
