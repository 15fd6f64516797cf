// What the detective can ask of a sealed system. Each question has an experiment, a way to read its
// answer from the traffic, and the answer that each setting would give.
//
// The readings rely on what all layouts of the family share. A record is one sector. A read fetches
// the record, then what it needs of the map, and last the data. An append writes its data first. On
// a blank volume, each allocation follows the one before.
import ./calls { Call, Observation }
import ./layout { BlockSize, max_block_size, sector_bytes }
import ./script { Script }
import ./setting { Setting, Topic }

pub type Question =
  | block_reaches(distance: BlockSize)  // Is a byte this far from a block's start in that block?
  | fits_record(size: Int)              // Is a file of this size kept in its record?

pub type Answer = same_block(Bool) | in_record(Bool)

pub fn Question.topic(self) -> Topic {
  match self {
    :block_reaches(_) => :block_size
    :fits_record(_) => :inline_limit
  }
}

pub fn Question.experiment(self) -> Script {
  match self {
    // Whatever the block size, a block starts at `max_block_size`. File a gets one byte of that
    // block, and b takes the next, so when a grows, its bytes jump over b where the block ends.
    :block_reaches(distance) => Script.of([
      :format,
      :append('a', max_block_size + 1),
      :append('b', sector_bytes),
      :append('a', max_block_size),
      :read('a', max_block_size + distance, 1),
    ])
    :fits_record(size) => Script.of([:format, :append('a', size)])
  }
}

// Picks out the calls of the experiment whose traffic gives the answer.
pub fn Question.witnesses(self, seen: [Observation]) -> List<Observation> {
  last = seen[seen.size - 1]
  match self {
    :block_reaches(_) => [seen[1], last]
    :fits_record(_) => [last]
  }
}

pub fn Question.answer(self, witnesses: [Observation]) -> Answer {
  last = witnesses[witnesses.size - 1].outcome.traffic
  match self {
    :block_reaches(distance) => {
      in_line = data_written(witnesses[0]) + (max_block_size + distance) / sector_bytes
      :same_block(last.last_read() == in_line)
    }
    // The record is read and then written, and nothing else is.
    :fits_record(_) => :in_record(last.sector_count() == 2)
  }
}

fn data_written(append: Observation) -> Int {
  append.outcome.traffic.first_written() else panic("an append wrote nothing")
}

// Returns the answer that a system with this setting gives, or none if that isn't up to the
// setting.
pub fn Question.predict(self, setting: Setting) -> Answer? {
  match (self, setting) {
    (:block_reaches(distance), :block_size(size)) => :same_block(distance < size)
    (:fits_record(size), :inline_limit(limit)) => :in_record(size <= limit)
    else => none
  }
}
