// Draws the life of a template with hundreds of clones, and holds its copies to README.md's limit.

import dedup { KeptDevice, block_size, min_index_bytes }
import grants { fake_folder }
import random
import system { FakeDisk }
import ../helpers { blocks, colliding, is_sample, numbered, reopen, run }

with Fs, Disk, FileInfo, FileControl = FakeDisk.new()

const size = 4

// The address for other work. Each place before it has the template, a clone or zeros.
const scratch = 1000 * size

// The index soon forgets blocks that aren't samples, and can't tell the last two apart.
fn make_template() -> List<u8> {
  plain = run(1, 10).filter(number => not is_sample(number))
  concat([blocks(plain[..size - 2]), concat([colliding(1), colliding(2)])])
}

fn do_other_work(edit kept: KeptDevice, first: Int) {
  for number in first..first + 10_000 { kept.write(scratch, numbered(number)) }
}

fn read(kept: KeptDevice, place: Int) -> List<u8> {
  var buffer = List.filled(size * block_size, u8(0))
  kept.read(place * size, edit buffer)
  buffer
}

test "a template that has had at most n clones at once has at most 1 + n / 250 copies" {
  set_time_limit(120s)
  var rng = random.new(each(0..4))
  most_clones = each(270, 740)
  template = make_template()

  // Other work has one block, and the storage has no more room than the template may need.
  capacity = size * (1 + most_clones / 250) + 1
  var kept = KeptDevice.create(fake_folder(), scratch + 1, capacity, min_index_bytes)
  kept.write(0, template)
  kept.write(scratch, numbered(100))

  var held = [0].repeat(1), empty = run(1, most_clones), peak = 0
  for step in 1..=4000 {
    match rng.below(400) {
      0..=3 => do_other_work(edit kept, step * 10_000)
      4..=5 => {
        kept.flush()
        kept = reopen(kept)
      }
      // Many jobs end, and the template itself may go too.
      6 => {
        for _ in 0..rng.below(held.size) { empty.push(held.swap_remove(rng.below(held.size))) }
        for place in empty { kept.discard(place * size, size) }
      }
      7..=99 if held.size > 1 => {
        empty.push(held.swap_remove(rng.below(held.size)))
        kept.discard(empty[empty.size - 1] * size, size)
      }
      100..=139 => kept.write(held[rng.below(held.size)] * size, template)
      // A job starts from the first that's left, or from any other. It may be starting again.
      else => {
        from = held[rng.below(2) * rng.below(held.size)]
        if rng.below(8) > 0 and empty.pop() is some(place) { held.push(place) }
        to = held[held.size - 1]
        if to != from { kept.clone(from * size, to * size, size) }
      }
    }

    peak = max(peak, held.size - 1)
    expect kept.usage().physical_used <= size * (1 + peak / 250) + 1
  }

  expect peak >= 255 and held.all(place => read(kept, place) == template)
}
