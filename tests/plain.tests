// A model of the whole device, written as plainly as it can be. It makes the same choices as the
// real one, so the two have to agree on their use and work as well as their bytes. It shares no
// code with the real one.

import dedup { Error, Usage, Work }
import random
import splitmix

const keys = make_keys()

fn make_keys() -> List<u64> {
  var rng = random.new(1)
  List.filled_by(512, _ => rng.next())
}

pub fn fingerprint(data: [u8]) -> u64 {
  var sum: u64 = 0
  for i, key in keys {
    masked = data.load_le64(i * 8) ^ key
    sum +%= (masked & 0xffff_ffff) * (masked >> 32)
  }

  splitmix.mix(sum)
}

// A bucket has up to 16 entries, with the latest first.
data Entry { tag: u64, value: Int }
data Table { buckets: List<List<Entry>>, is_page: Bool }

fn new_table(buckets: Int) -> Table { Table { buckets: List.filled(buckets, []), is_page: false } }
fn new_page() -> Table { Table { buckets: List.filled(32, []), is_page: true } }
fn tag_of(print: u64) -> u64 { print & 0x7fff_ffff }

fn Table.bucket(self, print: u64) -> edit List<Entry> {
  @buckets[Int(if @is_page { (print >> 32) % 32 } else { print.mul_high(u64(@buckets.size)) })]
}

fn Table.get(self, print: u64) -> Int? {
  @bucket(print).first_where(entry => entry.tag == tag_of(print))?.value
}

fn Table.put(edit self, print: u64, value: Int) {
  edit entries = @bucket(print)
  entries.retain(entry => entry.tag != tag_of(print))
  entries.insert(0, Entry { tag: tag_of(print), value })
  entries.truncate(16)
}

data Placement { address: Int, print: u64, id: Int, is_miss: Bool }

pub type PlainDevice {
  copies: List<Int>,
  references: List<Int>,
  stored: List<List<u8>>,
  prints: List<u64>,  // By copy.
  next: List<Int>,    // By copy, the one that was last written at the address after it.
  free: List<Int>,
  family: Map<Int, Int> = Map(),    // By copy, for those that are known to have twins.
  with_room: List<List<Int>> = [],  // By family. A clone tries the first.
  recent: Table,
  samples: Table,
  pages: List<Table>,  // Every page there has been. The last is still open.
  ring_size: Int,
  cached: List<Int> = [],  // The page that was used longest ago is first.
  cache_size: Int,
  searched: List<Int> = [],  // The cached pages that were looked back from since the last miss.
  latest: List<Placement?>,  // A ring with an entry for each write, until it becomes a lead.
  noted: Int = 0,
  pub readonly work: Work,
}

pub fn PlainDevice.new(logical_blocks: Int, physical_blocks: Int, index_bytes: Int) -> PlainDevice {
  cache_size = if index_bytes >= 4 << 20 { 152 } else { min(64, index_bytes / 4 / 4112) }
  table_bytes = (index_bytes - cache_size * 4112 - 7 * 4096) / 2
  PlainDevice {
    copies: List.filled(logical_blocks, 0),
    references: List.filled(physical_blocks + 1, 0),
    stored: [List.filled(4096, u8(0))] + List.filled(physical_blocks, List<u8>()),
    prints: List.filled(physical_blocks + 1, u64(0)),
    next: List.filled(physical_blocks + 1, 0),
    free: List.filled_by(physical_blocks, i => physical_blocks - i),
    recent: new_table(table_bytes / 128),
    samples: new_table(table_bytes / 128),
    pages: [new_page()],
    ring_size: table_bytes / 8 * 32 / 320,
    cache_size,
    latest: List.filled(1024, none),
    work: Work { data_writes: 0, comparisons: 0, index_writes: 0, index_reads: 0 },
  }
}

pub fn PlainDevice.usage(self) -> Usage {
  Usage {
    logical_blocks: @copies.size,
    logical_used: @copies.count(id => id != 0),
    physical_blocks: @references.size - 1,
    physical_used: @references.size - 1 - @free.size,
    index_bytes: 2 * @recent.buckets.size * 128 + @cache_size * 4112 + 7 * 4096,
    index_blocks: @ring_size,
  }
}

// The device as it's opened after a flush. Only its work starts again, and what's of no use in
// finding a run: the order of its free copies, and cached pages that the ring no longer has. All
// its copies with the same bytes are twins.
pub fn PlainDevice.reopened(self) -> PlainDevice {
  var opened = PlainDevice {
    ..self,
    free: @free.sorted().reversed(),
    cached: @cached.filter(number => number >= @open_page() - @ring_size),
    searched: [],
    family: Map(),
    with_room: [],
    work: Work { data_writes: 0, comparisons: 0, index_writes: 0, index_reads: 0 },
  }

  var equal = Map<List<u8>, List<Int>>()
  for id, count in @references {
    if count > 0 { equal.get_or_insert(@stored[id], []).push(id) }
  }

  for _, ids in equal {
    if ids.size > 1 { opened.join(ids) }
  }

  opened
}

pub fn PlainDevice.read(self, address: Int, count: Int) -> List<u8> {
  var data = List<u8>()
  for id in @copies[address..address + count] { data.extend(@stored[id]) }
  data
}

pub fn PlainDevice.discard(edit self, address: Int, count: Int) {
  for next in address..address + count { @point(next, 0) }
}

pub fn PlainDevice.write(edit self, address: Int, data: [u8]) {
  for i in 0..data.size / 4096 {
    if not @write_block(address + i, data.chunk(i, 4096)) { fail Error.no_space(i) }
  }
}

// The ranges have to be on the device, and apart.
pub fn PlainDevice.clone(edit self, source: Int, destination: Int, count: Int) {
  var leads = List<Placement>()
  for i in 0..count {
    if not @clone_block(source + i, destination + i, edit leads) { fail Error.no_space(i) }
  }

  @follow(leads.filter(lead => destination <= lead.address < destination + count))
}

fn PlainDevice.clone_block(edit self, from: Int, to: Int, edit leads: List<Placement>) -> Bool {
  if @copies[from] == 0 {
    @point(to, 0)
    return true
  }

  data = copy @stored[@copies[from]]
  print = fingerprint(data)
  id = @copies[from]
  known = if @references[id] >= 128 { @find(print, edit leads) else 0 } else { id }
  if @references[id] == 255 and @copies[to] != id {
    twin = if @family.get(id) is some(number) { @with_room[number].first() } else { none }
    if not @write_hinted(to, data, print, twin else known) { return false }
    @join([id, @copies[to]])
    return true
  }

  if @copies[to] != id { @point(to, id) }
  @note_next(to, id)
  @note_write(Placement {
    address: to,
    print,
    id: if known == 0 { id } else { known },
    is_miss: known == 0,
  })

  true
}

fn PlainDevice.join(edit self, ids: [Int]) {
  number = ids.filter_map(id => @family.get(id)).first() else @with_room.size
  if number == @with_room.size { @with_room.push([]) }
  for id in ids {
    if not @family.has(id) { @family[id] = number }
    @note_room(id, @references[id] < 255)
  }
}

fn PlainDevice.note_room(edit self, id: Int, has_room: Bool) {
  number = @family.get(id) else return
  edit ids = @with_room[number]
  if has_room { ids.push_unique(id) }
  if not has_room and ids.find(id) is some(at) { ids.swap_remove(at) }
}

fn PlainDevice.leave_family(edit self, id: Int) {
  @note_room(id, false)
  _ = @family.swap_remove(id)
}

fn PlainDevice.write_block(edit self, address: Int, data: [u8]) -> Bool {
  if data == @stored[0] {
    @point(address, 0)
    return true
  }

  print = fingerprint(data)
  var leads = List<Placement>()
  known = @find(print, edit leads) else 0
  @follow(leads)
  @write_hinted(address, data, print, known)
}

fn PlainDevice.follow(edit self, leads: [Placement]) {
  for lead in leads {
    own = @copies[lead.address]
    if lead.id != own and own != 0 and @can_share(lead.id, copy @stored[own]) {
      @point(lead.address, lead.id)
      @record(lead.print, lead.id)
    }
  }
}

fn PlainDevice.write_hinted(edit self, address: Int, data: [u8], print: u64, known: Int) -> Bool {
  var hint = known
  if hint == 0 and address > 0 and @is_usable(@next[@copies[address - 1]], print) {
    hint = @next[@copies[address - 1]]
  }

  id = @place(address, data, hint) else return false
  if id != hint { @next[id] = 0 }
  @note_next(address, id)
  @prints[id] = print
  @note_write(Placement { address, print, id, is_miss: id != hint })
  true
}

fn PlainDevice.note_next(edit self, address: Int, id: Int) {
  if address > 0 and @copies[address - 1] != 0 { @next[@copies[address - 1]] = id }
}

fn PlainDevice.note_write(edit self, write: Placement) {
  @latest[@noted % 1024] = write
  @noted += 1
  if write.is_miss { @searched.clear() }
  @record(write.print, write.id)
}

fn PlainDevice.place(edit self, address: Int, data: [u8], hint: Int) -> Int? {
  if @can_share(hint, data) {
    @point(address, hint)
    return hint
  }

  own = @copies[address]
  if @references[own] > 1 and @holds(own, data) { return own }
  id = if @references[own] == 1 { own } else { try @free.pop() }
  @point(address, id)
  if @stored[id] != data { @leave_family(id) }
  @stored[id] = copy data
  @work.data_writes += 1
  id
}

fn PlainDevice.can_share(edit self, id: Int, data: [u8]) -> Bool {
  0 < @references[id] < 255 and @holds(id, data)
}

fn PlainDevice.holds(edit self, id: Int, data: [u8]) -> Bool {
  @work.comparisons += 1
  @stored[id] == data
}

fn PlainDevice.point(edit self, address: Int, id: Int) {
  if id != 0 { @references[id] += 1 }
  @note_room(id, @references[id] < 255)
  previous = replace(edit @copies[address], id)
  if previous == 0 { return }
  @references[previous] -= 1
  @note_room(previous, true)
  if @references[previous] > 0 { return }
  @free.push(previous)
  @leave_family(previous)
}

pub fn PlainDevice.open_page(self) -> Int { @pages.size - 1 }

fn PlainDevice.record(edit self, print: u64, id: Int) {
  @recent.put(print, id)
  if @pages[@open_page()].bucket(print).size == 16 and @pages[@open_page()].get(print) is none {
    @pages.push(new_page())
    @work.index_writes += 1
  }

  open = @open_page()
  @pages[open].put(print, id)
  if print % 32 == 0 { @samples.put(print, open % @ring_size) }
}

fn PlainDevice.find(edit self, print: u64, edit leads: List<Placement>) -> Int? {
  if print % 32 == 0 and @samples.get(print) is some(slot) {
    number = @open_page() - (@open_page() - slot).floor_mod(@ring_size)
    @load(number, edit leads)
    if @cached.has(number) and not @searched.has(number) {
      @searched.push(number)
      @look_back(number, edit leads)
    }

    @load(number + 1, edit leads)
    return @usable(@recent, print) else @usable(@pages[try @last_cached(print)], print)
  }

  if @usable(@recent, print) is some(id) { return id }
  number = try @last_cached(print)
  @load(number, edit leads)
  @load(number + 1, edit leads)
  @usable(@pages[number], print)
}

fn PlainDevice.usable(self, entries: Table, print: u64) -> Int? {
  id = try entries.get(print)
  if @is_usable(id, print) { id } else { none }
}

fn PlainDevice.is_usable(self, id: Int, print: u64) -> Bool {
  0 < @references[id] < 255 and @prints[id] >> 48 == print >> 48
}

fn PlainDevice.last_cached(self, print: u64) -> Int? {
  @cached.filter(number => @usable(@pages[number], print) is not none).last()
}

fn PlainDevice.load(edit self, number: Int, edit leads: List<Placement>) {
  if not @cached.has(number) and @read_page(number, edit leads) is none { return }
  @cached.retain(other => other != number)
  @cached.push(number)
  if @cached.size > @cache_size { @cached.remove(0) }
  @searched.retain(other => @cached.has(other))
}

fn PlainDevice.look_back(edit self, from: Int, edit leads: List<Placement>) {
  var gap = 0
  for distance in 1..=32 {
    if not @latest.any(write => write?.is_miss == true) { return }
    number = from - distance
    found = not @cached.has(number) and (@read_page(number, edit leads) else return)
    gap = if found { 0 } else { gap + 1 }
    if gap > 3 { return }
  }
}

// Returns whether the page gave any leads, or none if the ring doesn't have it.
fn PlainDevice.read_page(edit self, number: Int, edit leads: List<Placement>) -> Bool? {
  if not max(0, @open_page() - @ring_size) <= number < @open_page() { return none }
  @work.index_reads += 1
  before = leads.size
  for is_miss in [true, false] {
    for at in 0..1024 {
      write = @latest[at] else continue
      if write.is_miss != is_miss { continue }
      if @usable(@pages[number], write.print) is some(id) and id != write.id {
        leads.push(Placement { ..write, id })
        @latest[at] = none
      }
    }

    if leads.size == before { return false }
  }

  true
}
