// A ledger on a fake disk, and what may befall it, for the tests of listings and restores.
import io
import ./book { Verdict }
import ./layout { header_size }
import ./ledger { Ledger }
import ./samples { cod_entry }

// Starts a daemon, which records a sale for each of these ids in one batch.
pub fn sell(ids: Str, market: Path = "market") -> List<Verdict> {
  var running = Ledger.open(market)
  running.record(ids.words().map(id => cod_entry(id)))
}

// Returns the ledger's bytes after these sales.
pub fn ledger_after(ids: Str) -> List<u8> {
  _ = sell(ids)
  io.read("market/ledger")
}

// A version is the ledger as it was after that many batches.
pub type Version = u8 where it <= 4

pub fn every_version() -> List<List<u8>> {
  ["", "a", "b c", "d", "e f"].map(ids => ledger_after(ids))
}

// What a disk or an editor may do to a file's own bytes.
pub type Corruption =
  | flipped(at: u16)
  | zeroed(at: u16, size: u8)
  | removed(at: u16, size: u8)
  | inserted(at: u16, List<u8>)
  | lost_lines_from(at: u16)
  | torn_mark
  | cr_lf

pub fn corrupt(edit bytes: List<u8>, corruption: Corruption) {
  if bytes.is_empty() { return }
  match corruption {
    :flipped(at) => bytes[Int(at) % bytes.size] ^= 1
    :zeroed(at, size) | :removed(at, size) => {
      (front, back) = (bytes[..Int(at) % bytes.size], bytes[Int(at) % bytes.size..])
      lost = min(Int(size), back.size)
      zeros = List.filled(if corruption is :zeroed(_, _) { lost } else { 0 }, u8(0))
      bytes = concat([front, zeros, back[lost..]])
    }
    :inserted(at, added) => {
      bytes = concat([bytes[..Int(at) % bytes.size], added, bytes[Int(at) % bytes.size..]])
    }
    :lost_lines_from(at) => {
      bytes.truncate((bytes[..Int(at) % bytes.size].find_last('\n') else -1) + 1)
    }
    :torn_mark => bytes = bytes.replace("confirmed", "confirmes")
    :cr_lf => bytes = bytes.replace("\n", "\r\n")
  }
}

// These can also make a perfect older ledger, in which no restore could see what's lost.
pub type Mishap =
  | corrupted(Corruption)
  | old_header(Version)
  | joined(Version)
  | added(List<u8>)
  | cut(size: u16)

pub fn befall(edit bytes: List<u8>, mishap: Mishap, versions: [List<u8>]) {
  match mishap {
    :corrupted(corruption) => corrupt(edit bytes, corruption)
    :old_header(version) => {
      bytes = concat([versions[version][..header_size], bytes[min(header_size, bytes.size)..]])
    }
    :joined(version) => bytes.extend(versions[version])
    :added(more) => bytes.extend(more)
    :cut(size) => bytes.truncate(Int(size))
  }
}
