import ./fixtures { sample_of }

test "zeros, missing values and stray words don't move a spread" {
  expect sample_of(["0", "0", "3", "-9999", "1", "NA", "hail", "2"])
    == Sample { kind: :number, count: 3, spread: Spread { low: 1.0, middle: 2.0, high: 3.0 } }
}

expect sample_of(["Oats", "oats", "", "Rye"]).words == ["oats", "rye"]
expect sample_of(["2004-02-01"]).spread?.middle == 32.0
expect sample_of(["", "NA"]) == Sample {}

test "a pool follows most of its files" {
  pooled = pool(["4", "5000", "5", "", "hail"].map(cell => sample_of([cell])))
  expect pooled.kind == :number and pooled.count == 3 and pooled.spread?.middle == 5.0
}
