test "a mapping reads back from its text" (mapping: Mapping) {
  expect Mapping.read("{mapping}") == mapping
}

test "a mapping from outside the family is refused" {
  text = each("", "chain", "chain:2", "extents:0", "extents:33", "pointers:33:4", "pointers:1:4:4")
  expect Mapping.read(text) is none
}

test "seeds reach every block size, scheme and policy" {
  layouts = List.filled_by(200, seed => Layout.from_seed(seed))
  expect block_sizes.all(size => layouts.any(layout => layout.block_size == size))
  expect Placement.all.all(policy => layouts.any(layout => layout.placement == policy))
  expect layouts.any(layout => layout.mapping is :pointers(_, _))
  expect layouts.any(layout => layout.mapping is :extents(_))
  expect layouts.any(layout => layout.mapping is :chain(_))
}
