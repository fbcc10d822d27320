// A process that has a kept device, for test/processes.sh. It prints what happened, or why it
// failed.

import clock { Timer }
import dedup { KeptDevice, block_size, min_index_bytes }
import grants
import system { Stdout }
import ../test/support/builds { filled }

const blocks = 200

fn say(line: Str) {
  Console.print(line)
  _ = Stdout.flush()
}

// Flushes twice, and then keeps the folder for a minute, unless it's killed.
fn hold(path: Path) {
  var kept = KeptDevice.create(grants.writable(path), 1000, 100)
  kept.write(0, filled([1, 2, 1, 0]))
  kept.flush()
  kept.write(1, filled([3]))
  kept.discard(0, 1)
  kept.flush()
  kept.write(0, filled([4]))
  say("ready")
  _ = Timer.sleep(60s)
  say("{kept.size()} blocks were held")
}

fn show(path: Path) {
  var buffer = filled([9, 9, 9, 9])
  KeptDevice.open(grants.writable(path)).read(0, edit buffer)
  say("{buffer.chunks(block_size).map(block => Int(block[0]))}")
}

// Every block has its address and the round's number, and round 0 is all zeros.
fn round_blocks(round: u64) -> List<u8> {
  var data = List.filled(blocks * block_size, u8(0))
  if round == 0 { return data }
  for address in 0..blocks {
    data.store_le64(address * block_size, round)
    data.store_le64(address * block_size + 8, u64(address))
  }

  data
}

// Prints the round that it finds, which has to be whole, and then each that it has flushed.
fn churn(path: Path) {
  var kept = KeptDevice.open(grants.writable(path)) catch :no_device {
    KeptDevice.create(grants.writable(path), blocks, blocks, min_index_bytes)
  }

  var found = round_blocks(0)
  kept.read(0, edit found)
  first = found.load_le64(0)
  if found != round_blocks(first) { panic("it's a mixture of flushes") }
  say("{first}")
  for round in first + 1..first + 5000 {
    kept.write(0, round_blocks(round))
    kept.flush()
    say("{round}")
  }
}

fn main() {
  [command, folder] = Env.args() else panic("it takes a command and a folder")
  path: Path = "{folder}"
  match "{command}" {
    "hold" => hold(path)
    "show" => show(path)
    "churn" => churn(path)
    else => panic("there's no such command")
  } catch dedup.FolderError(e) {
    say("{e}")
  }
}
