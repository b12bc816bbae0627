import ./samples { stores, with_strata }

test "strata come in order of first appearance, and their names are compared exactly" {
  expect of(with_strata(stores(6, 1), ["west", "East", "west", "east", " ", "East"])) == [
    Stratum { name: "west", units: [0, 2] },
    Stratum { name: "East", units: [1, 5] },
    Stratum { name: "east", units: [3] },
    Stratum { name: " ", units: [4] },
  ]
  expect of(stores(6, 1)).is_empty()
}
