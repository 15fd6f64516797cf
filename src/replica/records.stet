// Predicts what a call does with the files' records, which depends on no setting but the inline
// limit. Many calls get no further, and so needn't be tried on thousands of replicas.
import /src/calls { Call, FileName, Observation, Outcome, Refusal }
import /src/layout { InlineLimit, max_inline_limit }
import /src/traffic { Traffic }

pub type Records {
  sizes: Map<FileName, Int> = Map(),
  // Whether any file has left its record since `format`. Next fit remembers even a removed one.
  has_used_blocks: Bool = false,
}

// What a call needs of the volume's blocks. `from..to` counts a file's bytes, and isn't empty.
pub type BlockWork =
  | wipe
  | write(name: FileName, from: Int, to: Int)
  | read(name: FileName, from: Int, to: Int)
  | release(name: FileName)

pub type Plan = done(Outcome) | needs(BlockWork)

pub fn Records.new() -> Records { Records {} }

// Makes the call's change to the records. That isn't undone if its work on blocks is then refused,
// so only `format` may follow.
internal fn Records.begin(edit self, call: Call, inline_limit: InlineLimit) -> Plan {
  match call {
    :format => {
      was = replace(edit self, Records())
      if was.has_used_blocks { :needs(:wipe) } else { :done(Outcome { traffic: Traffic() }) }
    }
    :append(name, bytes) => {
      edit size = @sizes.get_or_insert(name, 0)

      // A file that outgrows its record moves out whole.
      from = if size <= inline_limit { 0 } else { size }
      size += bytes
      if size <= inline_limit or bytes == 0 { return :done(record_rewritten(name)) }
      @has_used_blocks = true
      :needs(:write(name, from, size))
    }
    :read(name, offset, bytes) => {
      size = @sizes.get(name) else return :done(record_read(name, :no_such_file))
      end = min(offset + bytes, size)
      if size <= inline_limit or offset >= end { return :done(record_read(name, none)) }
      :needs(:read(name, offset, end))
    }
    :remove(name) => {
      size = @sizes.swap_remove(name) else return :done(record_read(name, :no_such_file))
      if size <= inline_limit { :done(record_rewritten(name)) } else { :needs(:release(name)) }
    }
  }
}

// Returns the least and the greatest limit that agree with what the next call shows. Bytes that
// stay in the record go straight to it. Any others are written before it, or refused.
pub fn Records.limits_allowed(self, seen: Observation) -> (Int, Int) {
  if seen.call is :append(name, bytes) and bytes > 0 {
    size = (@sizes.get(name) else 0) + bytes
    stayed = seen.outcome.traffic.first_written() == record_sector(name)
    return if stayed { (size, max_inline_limit) } else { (0, size - 1) }
  }

  (0, max_inline_limit)
}

fn record_read(name: FileName, refusal: Refusal?) -> Outcome {
  var traffic = Traffic()
  traffic.add(:reading, record_sector(name))
  Outcome { traffic, refusal }
}

fn record_rewritten(name: FileName) -> Outcome {
  var outcome = record_read(name, none)
  outcome.traffic.add(:writing, record_sector(name))
  outcome
}

pub fn record_sector(name: FileName) -> Int { 1 + Int(name) - Int('a') }
