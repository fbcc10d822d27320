// The unit that the device reads, writes and shares.

pub const block_size = 4096

pub inline fn is_zero(data: [u8]) -> Bool {
  require data.size == block_size
  claim result == every byte in data { byte == 0 }

  data.load_le64(0) == 0 and data == zeros
}

pub const zeros = [u8(0); block_size]
