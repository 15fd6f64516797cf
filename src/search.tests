fn probes_to_find(change: Int, limit: Size, first: Size) -> List<Int> {
  var probes = List<Int>()
  found = find_change(limit, first, probe => {
    probes.push(probe)
    probe >= change
  })

  expect found == change
  probes
}

test "it doubles and then bisects" { expect probes_to_find(6, 100, 1) == [1, 2, 4, 8, 6, 5] }

test "it finds every change, in a logarithmic number of probes" {
  for first in [0, 1, 64] {
    for change in 0..=512 { expect probes_to_find(change, 512, first).size <= 18 }
  }
}
