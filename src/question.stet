// What the detective can ask of a sealed system. Each question has an experiment, a way to read its
// answer from the traffic, and the answer that each setting would give.
//
// The readings rely on what all layouts of the family share. A record is one sector. A read fetches
// the record, then what it needs of the map, and last the data. An append writes its data first. On
// a blank volume, each allocation follows the one before.
import ./calls { Call, Observation }
import ./layout { BlockSize, Mapping, Placement, max_block_size, sector_bytes }
import ./script { Script, Step }
import ./setting { Setting, Topic }

pub type Question =
  | block_reaches(distance: BlockSize)   // Is a byte this far from a block's start in that block?
  | fits_record(size: Int)               // Is a file of this size kept in its record?
  | map_cost(file: Sample, index: Size)  // How many sectors of map lead to this block of the file?
  | lands(block_size: BlockSize)         // Which hole does a new file go to?

// A file to look into. If it's scattered, another file's block lies between each two of its own.
pub data Sample { block_size: BlockSize, blocks: Int, is_scattered: Bool }

pub table Spot  | description: Str {
  first_hole    | "in the first hole"
  smallest_hole | "in the smallest hole"
  largest_hole  | "in the largest hole"
  unused_space  | "past all that had been used"
}

pub type Answer = same_block(Bool) | in_record(Bool) | map_sectors(Int) | landed(Spot)

pub fn Question.topic(self) -> Topic {
  match self {
    :block_reaches(_) => :block_size
    :fits_record(_) => :inline_limit
    :map_cost(_, _) => :mapping
    :lands(_) => :placement
  }
}

// The block size that the experiment is measured in. Its prediction is wrong for any other.
pub fn Question.unit(self) -> BlockSize? {
  match self {
    :block_reaches(_) | :fits_record(_) => none
    :map_cost(file, _) => file.block_size
    :lands(block_size) => block_size
  }
}

// If so, a volume that's too small for the other's experiment is too small for this one's.
pub fn Question.needs_the_room_of(self, other: Question) -> Bool {
  (:map_cost(file, _), :map_cost(other_file, _)) = (self, other) else return self == other
  file.is_scattered == other_file.is_scattered
    and file.block_size == other_file.block_size
    and file.blocks >= other_file.blocks
}

pub fn Question.experiment(self) -> Script {
  match self {
    // Whatever the block size, a block starts at `max_block_size`. File a gets one byte of that
    // block, and b takes the next, so when a grows, its bytes jump over b where the block ends.
    :block_reaches(distance) => Script.of([
      :format,
      :append('a', max_block_size + 1),
      :append('b', sector_bytes),
      :append('a', max_block_size),
      :read('a', max_block_size + distance, 1),
    ])
    :fits_record(size) => Script.of([:format, :append('a', size)])
    :map_cost(file, index) => Script {
      steps: file.setup() + [Step { calls: [:read('a', index * file.block_size, 1)] }],
    }
    // Files b and d keep three holes apart. A map block may lengthen a hole by one, which leaves
    // their sizes in the same order. The last hole joins the unused space after it.
    :lands(block_size) => Script.of([
      :format,
      :append('a', 2 * block_size),
      :append('b', block_size),
      :append('c', block_size),
      :append('d', block_size),
      :append('e', 3 * block_size),
      :remove('a'),
      :remove('c'),
      :remove('e'),
      :append('f', block_size),
    ])
  }
}

pub fn Sample.setup(self) -> List<Step> {
  if not @is_scattered {
    return Script.of([:format, :append('a', @blocks * @block_size)]).steps
  }

  growth = Step {
    calls: [:append('b', @block_size), :append('a', @block_size)],
    times: @blocks - 1,
  }

  Script.of([:format, :append('a', @block_size)]).steps + [growth]
}

// Picks out the calls of the experiment whose traffic gives the answer.
pub fn Question.witnesses(self, seen: [Observation]) -> List<Observation> {
  last = seen[seen.size - 1]
  match self {
    :block_reaches(_) => [seen[1], last]
    :fits_record(_) | :map_cost(_, _) => [last]
    :lands(_) => [seen[1], seen[3], seen[5], last]
  }
}

pub fn Question.answer(self, witnesses: [Observation]) -> Answer {
  last = witnesses[witnesses.size - 1].outcome.traffic
  match self {
    :block_reaches(distance) => {
      in_line = data_written(witnesses[0]) + (max_block_size + distance) / sector_bytes
      :same_block(last.last_read() == in_line)
    }
    // The record is read and then written, and nothing else is.
    :fits_record(_) => :in_record(last.sector_count() == 2)
    // All but the record and the data is map.
    :map_cost(_, _) => :map_sectors(last.sector_count() - 2)
    :lands(_) => :landed(spot(witnesses.map(append => data_written(append))))
  }
}

fn spot(sectors: [Int]) -> Spot {
  [first, smallest, largest, landed] = sectors else panic("four files are watched")
  if landed == first { return :first_hole }
  if landed == smallest { return :smallest_hole }
  if landed == largest { return :largest_hole }
  if landed > largest { return :unused_space }
  panic("no placement policy puts a file there")
}

fn data_written(append: Observation) -> Int {
  append.outcome.traffic.first_written() else panic("an append wrote nothing")
}

// Returns the answer that a system with this setting gives, or none if that isn't up to the
// setting.
pub fn Question.predict(self, setting: Setting) -> Answer? {
  match (self, setting) {
    (:block_reaches(distance), :block_size(size)) => :same_block(distance < size)
    (:fits_record(size), :inline_limit(limit)) => :in_record(size <= limit)
    (:map_cost(file, index), :mapping(mapping)) => :map_sectors(map_sectors(mapping, file, index))
    (:lands(_), :placement(placement)) => :landed(favorite_spot(placement))
    else => none
  }
}

fn map_sectors(mapping: Mapping, file: Sample, index: Size) -> Int {
  match mapping {
    // One sector is read at each level of indirection.
    :pointers(direct, width) => {
      fan_out = file.block_size / width
      if index < direct { return 0 }
      if index < direct + fan_out { return 1 }
      if index < direct + fan_out + fan_out * fan_out { 2 } else { 3 }
    }
    // A scattered sample is never so long that its overflow passes one sector.
    :extents(in_record) => Int(file.is_scattered and index >= in_record)
    // The walk reads the table's entries from the volume's first to that of the block before.
    :chain(width) => {
      stride = if file.is_scattered { 2 } else { 1 }
      if index == 0 { 0 } else { (index - 1) * stride * width / sector_bytes + 1 }
    }
  }
}

table favorite_spot(placement: Placement) -> Spot {
  :first_fit => :first_hole
  :best_fit  => :smallest_hole
  :worst_fit => :largest_hole
  :next_fit  => :unused_space
}
