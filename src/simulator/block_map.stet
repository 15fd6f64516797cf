// One file's map from its block indexes to the volume's blocks, in whichever scheme the layout has.
import /src/layout { Mapping }
import ./chain { Chain }
import ./extents { Extents }
import ./medium { Medium }
import ./pointers { Pointers }
import ./space { Run }

pub type BlockMap = pointers(Pointers) | extents(Extents) | chain(Chain)

// `root` is the address of the part of the record that holds the map, which starts out as zeros.
pub fn BlockMap.new(mapping: Mapping, root: Int) -> BlockMap {
  match mapping {
    :pointers(direct, width) => :pointers(Pointers { root, direct, width })
    :extents(in_record) => :extents(Extents { root, in_record })
    :chain(width) => :chain(Chain { root, width })
  }
}

// Maps the run after the file's first `blocks` blocks, which are all that it has.
pub fn BlockMap.add(self, edit medium: Medium, blocks: Int, run: Run) {
  match self {
    :pointers(map) => map.add(edit medium, blocks, run)
    :extents(map) => map.add(edit medium, run)
    :chain(map) => map.add(edit medium, blocks, run)
  }
}

// Returns where the file's blocks `from..to` are.
pub fn BlockMap.runs(self, edit medium: Medium, from: Int, to: Int) -> List<Run> {
  claim if (old medium.disk).is_clean() { medium.disk.is_clean() }

  match self {
    :pointers(map) => map.runs(edit medium, from, to)
    :extents(map) => map.runs(edit medium, from, to)
    :chain(map) => map.runs(edit medium, from, to)
  }
}

// Frees a file's `blocks` data blocks, and those that mapped them.
pub fn BlockMap.release(self, edit medium: Medium, blocks: Int) {
  for run in @runs(edit medium, 0, blocks) { medium.space.release(run) }
  match self {
    :pointers(map) => map.release(edit medium, blocks)
    :extents(map) => map.release(edit medium)
    :chain(_) => {}
  }
}
