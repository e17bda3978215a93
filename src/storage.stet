// Keeps the station in a folder, from one run to the next.
import bytes
import error
import io
import ./checksum
import ./station { Station }

const file_name = "station"

// The folder is held open, so that the one that's saved to is always the one that's locked.
pub type Storage { folder: io.Folder, _lock: io.Lock }

// Fails if another run is using the folder, since both would send the same products.
pub fn Storage.open(path: Path) -> Storage {
  folder = io.Folder.open_or_create(path)
  lock = folder.lock(0s) catch io.Error { reason: :busy, .. } {
    fail error.other("another downlink is using {path.display()}")
  }

  Storage { folder, _lock: lock }
}

pub fn Storage.load(self) -> Station {
  saved = @folder.read(file_name) catch io.Error { reason: :missing, .. } { return Station.new() }
  decode(saved) else fail error.other("{@folder.name_of(file_name)} is damaged")
}

fn decode(saved: [u8]) -> Station? { bytes.try_decode<Station>(try checksum.verify(saved)) }

// `encoded` is what `bytes.encode` made of a Station.
pub fn Storage.save(self, encoded: [u8]) {
  claim if succeeds {
    any io.Folder.save(_, name, file, _, is_durable) returned _ {
      name == file_name and is_durable and checksum.verify(file) == encoded
    }
  }

  @folder.save(file_name, checksum.add(encoded))
}
