// Compares the device with a plain list that has the number of the block at each address.

import dedup { Device, Error, Overlap, Work, block_size, max_references, min_index_bytes }
import random
import ../helpers { blocks, holds, numbered, run, used }

fn distinct_blocks(model: [Int]) -> Int { Set.of(model.filter(number => number != 0)).size }

// The fewest copies that could hold the blocks.
fn fewest_copies(model: [Int]) -> Int {
  var counts = Map<Int, Int>()
  for number in model {
    if number != 0 { counts.increment(number) }
  }

  counts.values().sum(count => count.ceil_div(max_references))
}

type Few = Int where 0 <= it < 6
type Step = write(Few, List<Few>) | discard(Few, Few) | clone(Few, Few, Few)

test "a small device stores each distinct block once, and is full only when they don't fit" (
  steps: List<Step>,
) {
  var device = Device(6, 3, min_index_bytes), model = [0; 6]
  for step in steps {
    match step {
      :write(address, numbers) if address + numbers.size > 6 => {
        expect device.write(address, blocks(numbers)) fails :out_of_range
      }
      :write(address, numbers) => {
        var written = 0
        for number in numbers {
          var next = model
          next[address + written] = number
          if distinct_blocks(next) > 3 { break }
          model = next
          written += 1
        }

        if written == numbers.size {
          device.write(address, blocks(numbers))
        } else {
          expect device.write(address, blocks(numbers)) fails :no_space(n) and n == written
        }
      }
      :discard(address, count) if address + count > 6 => {
        expect device.discard(address, count) fails :out_of_range
      }
      :discard(address, count) => {
        device.discard(address, count)
        model[address..address + count].fill(0)
      }
      :clone(source, destination, count) if max(source, destination) + count > 6 => {
        expect device.clone(source, destination, count) fails Error.out_of_range
      }
      :clone(source, destination, count)
          if run(source, count).any(at => run(destination, count).has(at)) => {
        expect device.clone(source, destination, count) fails Overlap {}
      }
      :clone(source, destination, count) => {
        device.clone(source, destination, count)
        for i in 0..count { model[destination + i] = model[source + i] }
      }
    }

    expect holds(device, 0, model)
    expect used(device) == (model.count(number => number != 0), distinct_blocks(model))
  }
}

// The limits that README.md gives for writing one block.
fn is_quick(before: Work, after: Work) -> Bool {
  after.data_writes - before.data_writes <= 1
    and after.comparisons - before.comparisons <= 1026
    and after.index_reads - before.index_reads <= 34
    and after.index_writes - before.index_writes <= 65
}

// This is long enough to fill counts, fill the storage, and age runs out of the recent table.
test "a long history of builds reads back, with bounded work" {
  size = 16_000
  capacity = each(5000, 12_000)
  var rng = random.new(each(1, 2, 3)), model = List.filled(size, 0)
  var device = Device(size, capacity, min_index_bytes), next_number = 10, writes = 0
  index_bytes = device.usage().index_bytes
  for _ in 0..200 {
    count = 1 + rng.below(500)
    address = rng.below(size - count + 1)
    from = rng.below(size - count + 1)
    kind = rng.below(8)
    if kind == 0 {
      device.discard(address, count)
      model[address..address + count].fill(0)
      continue
    }

    numbers = match kind {
      1 => List.filled_by(count, _ => rng.below(3))
      2..=4 => run(next_number, count)
      else => copy model[from..from + count]
    }

    next_number += count
    for i, number in numbers {
      before = device.work()
      writes += 1
      device.write(address + i, numbered(number)) catch :no_space(_) {
        expect device.usage().physical_used == capacity
        break
      }

      model[address + i] = number
      expect is_quick(before, device.work())
    }

    expect holds(device, address, model[address..address + count])
    expect device.usage().logical_used == model.count(number => number != 0)
  }

  expect holds(device, 0, model)
  expect device.work().index_reads > 0 and device.work().comparisons <= 3 * writes
  expect device.usage().index_bytes == index_bytes

  // Sharing is a best effort, but very little is missed.
  fewest = fewest_copies(model)
  expect fewest <= device.usage().physical_used <= fewest + fewest / 20

  device.discard(0, size)
  expect used(device) == (0, 0)
}
