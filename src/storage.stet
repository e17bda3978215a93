// Keeps the station in a folder, from one run to the next.
import bytes
import error
import io
import ./checksum
import ./station { Station }

pub type Storage { file: Path, _lock: io.Lock }

// Fails if another run is using the folder, since both would send the same products.
pub fn Storage.open(folder: Path) -> Storage {
  io.make_folders(folder)
  lock = io.lock("{folder}/", 0s) catch io.Error { reason: :busy, .. } {
    fail error.other("another downlink is using {folder.display()}")
  }

  Storage { file: "{folder}/station", _lock: lock }
}

pub fn Storage.load(self) -> Station {
  saved = io.read(@file) catch io.Error { reason: :missing, .. } { return Station.new() }
  decode(saved) else fail error.other("{@file.display()} is damaged")
}

fn decode(saved: [u8]) -> Station? { bytes.try_decode<Station>(try checksum.verify(saved)) }

// `encoded` is what `bytes.encode` made of a Station.
pub fn Storage.save(self, encoded: [u8]) {
  claim if succeeds {
    any io.save(_, file, is_durable) returned _ { is_durable and checksum.verify(file) == encoded }
  }

  io.save(@file, checksum.add(encoded))
}
