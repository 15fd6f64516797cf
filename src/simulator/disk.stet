// A traced disk. It stores the file system's own structures byte for byte, but only traces the
// transfers of file contents, which nothing here looks at.
//
// Within one file call a sector is read at most once, and changes are held until `commit`. Nothing
// is cached from one call to the next.
import /src/layout { Width, sector_bytes }
import /src/traffic { Direction, Traffic }

type Sector = [u8; sector_bytes]
type Buffer { bytes: Sector, is_dirty: Bool = false }

pub type Disk {
  stored: Map<Int, Sector> = Map(),  // A sector that isn't here is all zeros.
  buffers: Map<Int, Buffer> = Map(),
  traffic: Traffic = Traffic(),
}

pub fn Disk.new() -> Disk { Disk {} }

// The disk without the buffers and the traffic of the call that's under way.
pub spec fn Disk.at_rest(self) -> Disk { Disk { stored: @stored } }

pub spec fn Disk.is_idle(self) -> Bool { identical(self, @at_rest()) }

// The call that's under way has stored nothing.
pub spec fn Disk.is_clean(self) -> Bool {
  every _, buffer in @buffers { not buffer.is_dirty }
}

// Addresses count bytes from the start of the disk. A number can't cross from one sector to
// another.
pub fn Disk.load(edit self, address: Int, width: Width) -> Int {
  claim if (old self).is_clean() { @is_clean() }

  @fetch(address / sector_bytes)
  buffer = @buffers[address / sector_bytes]
  at = address % sector_bytes
  if width == 4 { Int(buffer.bytes.load_le32(at)) } else { Int(buffer.bytes.load_le64(at)) }
}

pub fn Disk.store(edit self, address: Int, width: Width, value: Int) {
  @fetch(address / sector_bytes)
  edit buffer = @buffers[address / sector_bytes]
  at = address % sector_bytes
  if width == 4 {
    buffer.bytes.store_le32(at, u32(value))
  } else {
    buffer.bytes.store_le64(at, u64(value))
  }

  buffer.is_dirty = true
}

fn Disk.fetch(edit self, sector: Int) {
  if @buffers.has(sector) { return }
  @traffic.add(:reading, sector)
  @buffers[sector] = Buffer { bytes: @stored.get(sector) else [u8(0); sector_bytes] }
}

// Traces a transfer of file contents, which covers just the sectors that hold those bytes.
pub fn Disk.transfer(edit self, direction: Direction, address: Int, bytes: Int) {
  require bytes > 0

  first = address / sector_bytes
  @traffic.add(direction, first, (address + bytes).ceil_div(sector_bytes) - first)
}

// Ends a call by writing what it changed, and returns its traffic.
pub fn Disk.commit(edit self) -> Traffic {
  claim @is_idle()
  claim if (old self).is_clean() { identical(self, (old self).at_rest()) }

  for sector, buffer in @buffers {
    if buffer.is_dirty {
      @stored[sector] = buffer.bytes
      @traffic.add(:writing, sector)
    }
  }

  @abandon()
}

// Ends a call by dropping what it changed, and returns its traffic.
pub fn Disk.abandon(edit self) -> Traffic {
  @buffers = Map()
  replace(edit @traffic, Traffic())
}
