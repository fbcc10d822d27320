// A device that outlives its process.

part of dedup

// Why `create`, `open` or `flush` failed.
pub type FolderError = folder.Error

// It has its folder until it's dropped, which loses whatever came after its last flush. This is a
// type of its own because an open file in a Device would limit how programs can hold one.
pub unique type KeptDevice { pub readonly device: Device, sizes: Sizes, folder: Folder }

// Makes a device that holds zeros, and flushes it. The folder is made if it's missing.
pub fn KeptDevice.create(
  take files: grants.Writable,
  logical_blocks: Size,
  physical_blocks: Capacity,
  index_bytes: IndexSize = default_index_bytes,
) -> KeptDevice fails FolderError uses files {
  claim if succeeds {
    result.size() == logical_blocks and result.usage().physical_blocks == physical_blocks
  }

  claim if succeeds {
    every address in 0..logical_blocks { result.device.contents(address) == zeros }
  }

  device = Device(logical_blocks, physical_blocks, index_bytes)
  var kept = KeptDevice {
    device,
    sizes: Sizes { logical_blocks, physical_blocks, index_bytes },
    folder: Folder.create(files) catch io.Error(e) { fail FolderError.disk(e) },
  }

  kept.flush()
  kept
}

// Gives the device as it was last flushed, with its counts of work at zero. It changes no file.
pub fn KeptDevice.open(take files: grants.Writable) -> KeptDevice fails FolderError uses files {
  claim never panics except [counter.add_one]
  claim never uses files except [files.read, grants.Writable.open, system.Disk.lock]
  claim before grants.Writable.open(_, _, mode, _) { mode is :read | :write }
  claim if succeeds {
    result.work() == Work { data_writes: 0, comparisons: 0, index_writes: 0, index_reads: 0 }
  }

  var loading: Loading? = none
  held = Folder.open(files, frame => read_frame(frame, edit loading)) catch io.Error(e) {
    fail FolderError.disk(e)
  }

  Loading { sizes, image } = take loading else fail FolderError.damaged
  var device = image.finish() else fail FolderError.damaged
  device.start_changes()
  KeptDevice { device, sizes, folder: held }
}

type Loading { sizes: Sizes, image: Image }

// Returns false if the frame isn't one that a flush could have written.
fn read_frame(frame: [u8], edit loading: Loading?) -> Bool {
  var at = 0
  while at < frame.size {
    decreases frame.size - at

    piece = binary.try_decode_at<Piece>(frame, edit at) else return false
    if edit loading is some(begun) {
      if not begun.image.add(piece) { return false }
    } else {
      :sizes(sizes) = piece else return false
      loading = Loading { sizes, image: Image(sizes) }
    }
  }

  true
}

// Saves every write, clone and discard so far. Once it succeeds, they survive a power cut. If it
// fails, the device goes on as it was, and the next flush that succeeds saves everything.
pub fn KeptDevice.flush(edit self) fails FolderError uses files {
  claim if succeeds { Folder.flush returned _ }
  claim if fails { identical(@device, old @device) }
  claim @usage() == (old self).usage() and @work() == (old self).work()
  claim every address in 0..@size() { @device.contents(address) == (old @device).contents(address) }

  @folder.flush(@device.changed_bytes(), @device.whole_bytes(), (edit writer, is_whole) => {
    if is_whole {
      writer.add(Piece.sizes(@sizes))
      @device.save_all(piece => writer.add(piece))
    } else {
      @device.save_changes(piece => writer.add(piece))
    }
  }) catch io.Error(e) {
    fail FolderError.disk(e)
  }

  @device.start_changes()
}

// These are Device's calls, and none of them touches the disk.

pub fn KeptDevice.size(self) -> Size { @device.size() }

pub fn KeptDevice.read(self, address: Int, edit buffer: [u8]) fails Error {
  @device.read(address, edit buffer)
}

pub fn KeptDevice.write(edit self, address: Int, data: [u8]) fails Error {
  @device.write(address, data)
}

pub fn KeptDevice.discard(edit self, address: Int, count: Int) fails Error {
  @device.discard(address, count)
}

pub fn KeptDevice.clone(edit self, source: Int, destination: Int, count: Int)
    fails Error | Overlap {
  @device.clone(source, destination, count)
}

pub fn KeptDevice.usage(self) -> Usage { @device.usage() }

pub fn KeptDevice.work(self) -> Work { @device.work() }
