// A trace of the disk: which sectors were read and written, and nothing of what they hold.
pub table Direction | verb: Str {
  reading           | "read"
  writing           | "wrote"
}

pub data Transfer { direction: Direction, first: Int, count: Int }

pub type Traffic { transfers: List<Transfer> = [] }

pub fn Traffic.new() -> Traffic { Traffic {} }

// Like a disk's queue, this joins a transfer to the one before if it carries straight on from it.
pub fn Traffic.add(edit self, direction: Direction, first: Int, count: Int = 1) {
  require count > 0

  if edit @transfers.last() is some(last)
      and last.direction == direction
      and last.first + last.count == first {
    last.count += count
  } else {
    @transfers.push(Transfer { direction, first, count })
  }
}

// Counts a sector each time that it's read or written.
pub fn Traffic.sector_count(self) -> Int { @transfers.sum(transfer => transfer.count) }

pub fn Traffic.last_read(self) -> Int? {
  last = try @transfers.last_where(transfer => transfer.direction == :reading)
  last.first + last.count - 1
}

pub fn Traffic.first_written(self) -> Int? {
  @transfers.first_where(transfer => transfer.direction == :writing)?.first
}

pub Traffic is Equal

pub Traffic is Shown {
  fn text(self) -> Text {
    if @transfers.is_empty() { return "no traffic" }
    var text = ""
    for at, transfer in @transfers {
      if at > 0 { text.add(", ") }
      if at == 0 or @transfers[at - 1].direction != transfer.direction {
        text.add("{transfer.direction.verb} ")
      }

      text.add_int(transfer.first)
      if transfer.count > 1 { text.add("-{transfer.first + transfer.count - 1}") }
    }

    text
  }
}

// Reads traffic as it's shown, except that a range may be in pieces, as in "wrote 32, 33-35".
pub fn Traffic.parse(text: Str) -> Traffic? {
  var traffic = Traffic()
  if text == "no traffic" { return traffic }

  var direction: Direction? = none
  for item in text.split_text(", ") {
    (before, after) = item.cut(' ')
    if after is not none {
      turned = try Direction.all.first_where(other => other.verb == before and other != direction)
      direction = turned
    }

    (first, last) = try parse_range(after else before)
    traffic.add(try direction, first, last - first + 1)
  }

  traffic
}

fn parse_range(text: Str) -> (Size, Size)? {
  (from, to) = text.cut('-')
  first = try parse_sector(from)
  last = try parse_sector(to else return (first, first))
  if first < last { (first, last) } else { none }
}

fn parse_sector(digits: Str) -> Size? {
  if digits.size > 1 and digits.starts_with("0") { return none }
  Size.of(try digits.parse_digits(10))
}

test "neighboring transfers are joined, in one direction only" {
  var traffic = Traffic()
  expect "{traffic}" == "no traffic"
  for sector in [1, 7, 8] { traffic.add(:reading, sector) }
  traffic.add(:writing, 9, 4)
  traffic.add(:writing, 1)
  expect "{traffic}" == "read 1, 7-8, wrote 9-12, 1"
  expect traffic.sector_count() == 8
  expect traffic.last_read() == 8 and traffic.first_written() == 9
}
