// Saved campaigns. A file is a whole Game, followed by its CRC-32.
import bytes
import crc
import file_details
import io
import ./game { Game }

pub type Damaged {}
pub type Linked {}

pub fn encode(game: Game) -> List<u8> {
  var contents = bytes.encode(game)
  contents.put_le32(crc.crc32(0, contents))
  contents
}

pub fn decode(contents: [u8]) -> Game? {
  checksum = try contents.le32(contents.size - 4)
  body = contents[..contents.size - 4]
  if crc.crc32(0, body) == checksum { bytes.try_decode<Game>(body) } else { none }
}

pub fn load(path: Path) -> Game? {
  // It returns none only if there's no such file, and otherwise the game that the file holds.
  claim if succeeds and result is none {
    any io.read(_, _) failed e { e.reason is :missing }
  }

  claim if succeeds and result is not none {
    any io.read(_, _) returned contents { decode(contents) == result }
  }

  // A link could be read but never saved to, so nothing is loaded or begun there.
  claim if succeeds {
    last file_details.metadata(path, follow: false) returned found and found?.kind != :link
  }

  if file_details.metadata(path, follow: false)?.kind == :link { fail Linked {} }
  contents = io.read(path) catch io.Error { reason: :missing, .. } { return none }
  decode(contents) else fail Damaged {}
}

// After a crash or a power cut, the file holds either the old game or the new one.
pub fn save(path: Path, game: Game) { io.save(path, encode(game)) }

pub proof fn loads_as_saved(game: Game) { claim decode(encode(game)) == game }
