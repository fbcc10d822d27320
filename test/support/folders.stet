// Kept devices on the real disk, for the scripts and benchmarks.

import dedup { KeptDevice }
import grants
import io

pub fn let_go(take _kept: KeptDevice) {}

pub fn reopen(take kept: KeptDevice, path: Path) -> KeptDevice {
  let_go(kept)
  KeptDevice.open(grants.writable(path))
}

pub fn folder_bytes(path: Path) -> Int { io.list(path).sum(entry => entry.stat.size) }
