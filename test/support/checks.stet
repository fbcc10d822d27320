// How the scripts and the programs in checks/ check their answers.

import dedup { Device }

pub data Wrong { what: Text }

pub fn check_use(device: Device, logical: Int, physical: Int) {
  usage = device.usage()
  if usage.logical_used != logical or usage.physical_used != physical {
    fail Wrong { what: "the use isn't {logical} and {physical}, in {usage}" }
  }
}
