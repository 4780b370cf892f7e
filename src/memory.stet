// Shared memory, and the tables in which each core tracks its transaction.
//
// A transaction's writes wait in its write table until it commits, so `words` only ever holds what
// every core may see. Each line also records which cores have it in their tables, so finding a
// conflict is one lookup however many cores there are.
import ./core_set { CoreCount, CoreId, CoreSet, has, only }
import ./isa { Access }

pub const word_count = 1 << 16
pub const default_line_words = 8
pub const default_read_entries = 16
pub const default_write_entries = 8

pub type Address = u16  // An address names a 32-bit word.
pub type LineId = u16   // The lines are numbered from 0, in the order of their addresses.

pub type LineWords = Int
  where it is 1 | 2 | 4 | 8 | 16 | 32 | 64, "has to be 1, 2, 4, 8, 16, 32 or 64"

type LineShift = Int where 0 <= it <= 6

pub type TableSize = Int where 1 <= it <= 64

pub data Geometry {
  line_words: LineWords = default_line_words,
  read_entries: TableSize = default_read_entries,    // Each entry is a line.
  write_entries: TableSize = default_write_entries,  // Each entry is a word.
}

pub data Write { address: Address, value: u32 }

data Tables { lines_read: List<LineId> = [], writes: List<Write> = [] }
data Line { readers: CoreSet = 0, writers: CoreSet = 0 }

spec fn writes_to(writes: [Write], line: Int, line_shift: LineShift) -> Bool {
  any write in writes { write.address >> line_shift == line }
}

pub type Memory {
  pub readonly geometry: Geometry,
  line_shift: LineShift,
  pub readonly words: List<u32>,
  lines: List<Line>,
  tables: List<Tables>,
}
  claim @words.size == word_count and @tables.size <= core_set.max_cores
  claim 1 << @line_shift == @geometry.line_words and @lines.size == word_count >> @line_shift

  // Each line's readers and writers are just the cores that have it in their tables.
  claim every at, line in @lines {
    every core in 0..core_set.max_cores {
      has(line.readers, core) == (core < @tables.size and @tables[core].lines_read.has(LineId(at)))
    }
  }

  claim every at, line in @lines {
    every core in 0..core_set.max_cores {
      has(line.writers, core)
        == (core < @tables.size and writes_to(@tables[core].writes, at, @line_shift))
    }
  }

  // A line that one core has written is in no other core's write table.
  claim every line in @lines {
    every writer in 0..@tables.size {
      every other in 0..@tables.size {
        if has(line.writers, writer) and other != writer { not has(line.writers, other) }
      }
    }
  }

  // No table outgrows its size, or spends two entries on one line or word.
  claim every tables in @tables {
    tables.lines_read.size <= @geometry.read_entries
      and tables.writes.size <= @geometry.write_entries
  }

  claim every tables in @tables {
    every j in 0..tables.lines_read.size {
      every i in 0..j { tables.lines_read[i] != tables.lines_read[j] }
    }
  }

  claim every tables in @tables {
    every j in 0..tables.writes.size {
      every i in 0..j { tables.writes[i].address != tables.writes[j].address }
    }
  }

pub fn Memory.new(geometry: Geometry, core_count: CoreCount) -> Memory {
  claim result.geometry == geometry and result.core_count() == core_count
  claim every core in 0..core_count { result.is_idle(core) }

  Memory {
    geometry,
    line_shift: geometry.line_words.trailing_zeros(),
    words: List.filled(word_count, u32(0)),
    lines: List.filled(word_count / geometry.line_words, Line {}),
    tables: List.filled(core_count, Tables {}),
  }
}

pub fn Memory.line_count(self) -> Size { @lines.size }

pub inline fn Memory.line_of(self, address: Address) -> LineId {
  claim result == address / @geometry.line_words

  address >> @line_shift
}

pub spec fn Memory.core_count(self) -> Int { @tables.size }

// Whether both of the core's tables are empty.
pub spec fn Memory.is_idle(self, core: Int) -> Bool {
  0 <= core < @tables.size
    and @tables[core].lines_read.is_empty()
    and @tables[core].writes.is_empty()
}

pub spec fn Memory.has_same_tables(self, was: Memory, core: Int) -> Bool {
  0 <= core < @tables.size == was.tables.size
    and @line_shift == was.line_shift
    and @tables[core] == was.tables[core]
}

// The writes that the core's transaction has made so far.
pub spec fn Memory.pending(self, core: CoreId) -> [Write] { @tables[core].writes }

// Whether the core's read table has the address's line.
pub spec fn Memory.has_read(self, core: CoreId, address: Address) -> Bool {
  core < @tables.size and @tables[core].lines_read.has(address >> @line_shift)
}

// Whether the core's write table has a word of the address's line.
pub spec fn Memory.has_written(self, core: CoreId, address: Address) -> Bool {
  core < @tables.size and writes_to(@tables[core].writes, address >> @line_shift, @line_shift)
}

pub spec fn Memory.holds(self, core: CoreId, address: Address) -> Bool {
  @has_read(core, address) or @has_written(core, address)
}

// Whether the access conflicts with the core's transaction, going by that core's own tables.
pub spec fn Memory.conflicts_with(self, core: CoreId, address: Address, access: Access) -> Bool {
  @has_written(core, address) or (access is :write and @has_read(core, address))
}

// Whether the access conflicts with no other core's transaction.
pub spec fn Memory.is_clear_for(self, core: CoreId, address: Address, access: Access) -> Bool {
  every other in 0..@tables.size { other == core or not @conflicts_with(other, address, access) }
}

// The core's own write to the word if it has made one, or else what's in shared memory.
pub spec fn Memory.view(self, core: CoreId, address: Address) -> u32 {
  opaque

  if core >= @tables.size { return @words[address] }
  @pending(core).last_where(write => write.address == address)?.value else @words[address]
}

// Returns the word as the core sees it, which includes its own transaction's writes.
pub inline fn Memory.seen_by(self, core: CoreId, address: Address) -> u32 {
  require core < @tables.size
  claim never panics
  claim result == @view(core, address)

  // A core never sees a value that's only in another core's table.
  claim result == @words[address] or @pending(core).has(Write { address, value: result })

  // It always sees its own write.
  claim every write in @pending(core) {
    if write.address == address { result == write.value }
  }

  @tables[core].writes.last_where(write => write.address == address)?.value else @words[address]
}

// Returns the other cores whose transactions the access would conflict with.
pub inline fn Memory.rivals(self, core: CoreId, address: Address, access: Access) -> CoreSet {
  claim every other in 0..core_set.max_cores {
    has(result, other) == (other != core and @conflicts_with(other, address, access))
  }

  line = @lines[@line_of(address)]
  holders = match access {
    :read | :peek => line.writers
    :write => line.writers | line.readers
  }

  holders & ~only(core)
}

// Whether the access needs a new entry in a table that's full.
pub spec fn Memory.overflows(self, core: CoreId, address: Address, access: Access) -> Bool {
  core < @tables.size and match access {
    :read | :peek =>
      @tables[core].lines_read.size == @geometry.read_entries and not @has_read(core, address)
    :write => @pending(core).size == @geometry.write_entries
      and every write in @pending(core) { write.address != address }
  }
}

// Returns whether the core's table has an entry for the access, or room for one.
pub inline fn Memory.can_track(self, core: CoreId, address: Address, access: Access) -> Bool {
  claim result == not @overflows(core, address, access)

  tables = @tables[core]
  match access {
    :read | :peek => tables.lines_read.size < @geometry.read_entries
      or has(@lines[@line_of(address)].readers, core)
    :write => tables.writes.size < @geometry.write_entries
      or tables.writes.any(write => write.address == address)
  }
}

pub fn Memory.track_read(edit self, core: CoreId, address: Address) {
  proved require not @overflows(core, address, :read)
  claim @words == old @words and @pending(core) == (old self).pending(core)
  claim every other in 0..@tables.size { other == core or @has_same_tables(old self, other) }
  claim every each: Address { @view(core, each) == (old self).view(core, each) }
  claim every each: Address {
    @has_read(core, each)
      == ((old self).has_read(core, each) or @line_of(each) == @line_of(address))
  }

  line = @line_of(address)
  if has(@lines[line].readers, core) { return }
  @lines[line].readers |= only(core)
  add_entry(edit @tables[core].lines_read, line, @geometry.read_entries)
}

// Writes to the core's table, where no other core can see it.
pub fn Memory.track_write(edit self, core: CoreId, address: Address, value: u32) {
  require @rivals(core, address, :write) == 0
  proved require @is_clear_for(core, address, :write) and not @overflows(core, address, :write)
  claim @words == old @words
  claim every other in 0..@tables.size { other == core or @has_same_tables(old self, other) }

  claim @tables[core].lines_read == old @tables[core].lines_read
  claim every each: Address {
    @has_written(core, each)
      == ((old self).has_written(core, each) or @line_of(each) == @line_of(address))
  }

  claim every each: Address {
    @view(core, each) == if each == address { value } else { (old self).view(core, each) }
  }

  @lines[@line_of(address)].writers |= only(core)
  edit writes = @tables[core].writes
  match writes.find_last_where(write => write.address == address) {
    some(at) => writes[at].value = value
    none => add_entry(edit writes, Write { address, value }, @geometry.write_entries)
  }
}

inline fn add_entry<T>(edit entries: List<T>, take entry: T, capacity: TableSize) {
  if entries.size >= capacity { panic("a transaction is aborted before its table overflows") }
  entries.push(entry)
}

// Writes for a core that isn't in a transaction.
pub fn Memory.write_through(edit self, core: CoreId, address: Address, value: u32) {
  require @rivals(core, address, :write) == 0
  proved require @is_clear_for(core, address, :write)
  claim if @is_idle(core) {
    every each: Address {
      @view(core, each) == if each == address { value } else { (old self).view(core, each) }
    }
  }

  @words[address] = value
}

// Whether any other core's read table has the address's line.
pub spec fn Memory.has_other_reader(self, core: CoreId, address: Address) -> Bool {
  any other in 0..@tables.size { other != core and @has_read(other, address) }
}

// Returns the first word that the core wrote in a line that another core's read table has. Only a
// `peek` can bring that about.
pub inline fn Memory.peeked_write(self, core: CoreId) -> Address? {
  claim match result {
    some(address) => @has_other_reader(core, address)
      and any write in @pending(core) { write.address == address }
    none => every write in @pending(core) { not @has_other_reader(core, write.address) }
  }

  @tables[core].writes.first_where(
    write => @lines[@line_of(write.address)].readers & ~only(core) != 0
  )?.address
}

// Publishes all of the core's writes in one step, and empties its tables.
pub fn Memory.commit(edit self, core: CoreId) {
  proved require core >= @tables.size
    or every write in @pending(core) { not @has_other_reader(core, write.address) }

  // Afterward, every word is as the transaction saw it.
  claim every address: Address { @words[address] == (old self).seen_by(core, address) }
  claim @is_idle(core)
  claim every other in 0..@tables.size { other == core or @has_same_tables(old self, other) }

  // It changes no word that another transaction has read or written.
  claim every other in 0..@tables.size {
    every address: Address {
      if other != core and @holds(other, address) { @words[address] == old @words[address] }
    }
  }

  // That's because nobody else holds a line that it has written.
  prove core >= @tables.size or every other in 0..@tables.size {
    every write in @pending(core) { other == core or not @holds(other, write.address) }
  }

  for write in @tables[core].writes { @words[write.address] = write.value }
  @discard(core)
}

// Empties the core's tables, and frees the lines that they held.
pub fn Memory.discard(edit self, core: CoreId) {
  claim @words == old @words and @is_idle(core)
  claim every other in 0..@tables.size { other == core or @has_same_tables(old self, other) }

  for done, line in @tables[core].lines_read {
    // The core has left the readers of the lines so far, and nothing else has changed.
    invariant every at, was in old @lines {
      @lines[at].writers == was.writers
        and @lines[at].readers
          == if @tables[core].lines_read[..done].has(LineId(at)) {
            was.readers & ~only(core)
          } else {
            was.readers
          }
    }

    @lines[line].readers &= ~only(core)
  }

  spec unread = @lines
  for done, write in @tables[core].writes {
    // The same goes for the writers.
    invariant every at, was in unread {
      @lines[at].readers == was.readers
        and @lines[at].writers
          == if writes_to(@tables[core].writes[..done], at, @line_shift) {
            was.writers & ~only(core)
          } else {
            was.writers
          }
    }

    @lines[write.address >> @line_shift].writers &= ~only(core)
  }

  @tables[core].lines_read.clear()
  @tables[core].writes.clear()
}
