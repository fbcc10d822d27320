// Does one thing with a kept device, for test/backups.sh. It prints what it read, or why it failed.

import dedup { Capacity, KeptDevice, block_size }
import grants

fn write_and_flush(path: Path, address: Int, numbers: [Int]) {
  var kept = KeptDevice.open(grants.writable(path)), block = [u8(0); block_size]
  for i, number in numbers {
    block.store_le64(0, u64(number))
    kept.write(address + i, block)
  }

  kept.flush()
}

fn show(path: Path) {
  var buffer = List.filled(3 * block_size, u8(0))
  KeptDevice.open(grants.writable(path)).read(0, edit buffer)
  Console.print("{buffer.chunks(block_size).map(block => block.load_le64(0))}")
}

fn main() {
  args = Env.args()
  [command, folder, ..] = args else panic("it takes a command and a folder")
  path: Path = "{folder}"
  numbers = args[2..].map(word => word.to_int() else panic("the rest are numbers"))
  match "{command}" {
    "create" => _ = KeptDevice.create(grants.writable(path), numbers[0], Capacity(numbers[1]))
    "write" => write_and_flush(path, numbers[0], numbers[1..])
    "show" => show(path)
    else => panic("there's no such command")
  } catch dedup.FolderError(e) {
    Console.print("{e}")
  }
}
