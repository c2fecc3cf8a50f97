// A clerk's own folder, which has a file for each entry that the daemon hasn't answered yet. The
// files are numbered in the order that they were entered. An entry that's set aside has an empty
// file beside it, its flag, until the clerk has been told.
import io
import ./checked_line
import ./sale { Entry }

// Another clerk's client holds the lock.
pub data InUse {}

pub type Desk { folder: Path, lock: io.Lock }

pub data Saved { place: Int, entry: Entry }

// What an earlier run left: the entries to send again, and the files that hold no entry.
pub data Leftovers { waiting: List<Saved> = [], damaged: List<Int> = [], last_place: Int = 0 }

// Where an entry that's set aside is kept, and its flag.
pub data Aside { kept: Path, flag: Path }

// An entry that was set aside by a run that may not have said so. `entry` is none if it's damaged.
pub data Untold { aside: Aside, entry: Entry? }

pub fn Desk.open(folder: Path) -> Desk {
  // What's found on the desk is on the disk, before the clerk is told that it's waiting.
  claim if succeeds { io.sync(folder) returned _ }

  io.make_folders(folder)
  lock = io.lock("{folder}/lock", 0s) catch io.Error { reason: :busy, .. } { fail InUse {} }

  // An earlier run may have been killed just before it made an entry's name durable.
  io.sync(folder)
  Desk { folder, lock }
}

pub fn Desk.leftovers(self) -> Leftovers {
  var found = Leftovers {}
  for name in io.list_names(@folder) {
    place = place_of(name) else continue
    found.last_place = max(found.last_place, place)
    if name != file_name(place, "waiting") { continue }
    match read_entry(io.read(@waiting_file(place))) {
      some(entry) => found.waiting.push(Saved { place, entry })
      none => found.damaged.push(place)
    }
  }

  found.waiting.sort_by(saved => saved.place)
  found
}

// The entry is durable when this returns.
pub fn Desk.save(self, saved: Saved) {
  claim if succeeds {
    any io.save_new(path, contents, _) returned _ {
      path == @waiting_file(saved.place) and read_entry(contents) == saved.entry
    }
  }

  claim never uses files except [io.save_new]

  io.save_new(@waiting_file(saved.place), checked_line.write(saved.entry.to_fields()))
}

pub fn Desk.forget(self, place: Int) {
  // No other entry goes with it.
  claim before io.remove(path, _) { path == @waiting_file(place) }
  claim never uses files except [io.remove]

  io.remove(@waiting_file(place))
}

// Keeps an entry that can't be recorded for a person to look at, and returns where it is. It counts
// as untold until `Aside.mark_told`.
pub fn Desk.set_aside(self, place: Int) -> Aside {
  // The entry never stops waiting without a flag on the disk for the next run to find.
  claim before io.rename_new(from, to, _) {
    from == @waiting_file(place)
      and any Desk.aside(_, _) returned aside {
        to == aside.kept and io.open_to_write(aside.flag, true, true) returned _
      }
  }

  claim if succeeds { io.rename_new(_, result.kept, _) returned _ }

  // No file is ever replaced or removed for it.
  claim never uses files except [files.read, io.open_to_write, io.rename_new]

  var attempt = 1
  while io.exists(@aside(kept_name(place, attempt)).kept) { attempt += 1 }
  aside = @aside(kept_name(place, attempt))
  _ = io.open_to_write(aside.flag)
  io.rename_new(@waiting_file(place), aside.kept)
  aside
}

pub fn Desk.untold(self) -> List<Untold> {
  var found = List<Untold>()
  for flag in io.list_names(@folder) {
    name = flag.strip_suffix(".untold") else continue
    if not is_kept_name(name) { continue }

    // A run that was stopped may have made the flag, and left the entry waiting.
    aside = @aside(name)
    contents = io.read(aside.kept) catch io.Error { reason: :missing, .. } { continue }
    found.push(Untold { aside, entry: read_entry(contents) })
  }

  found
}

pub fn Aside.mark_told(self) {
  claim before io.remove(path, _) { path == @flag }
  claim never uses files except [io.remove]

  io.remove(@flag)
}

fn Desk.aside(self, name: Str) -> Aside {
  Aside { kept: "{@folder}/{name}", flag: "{@folder}/{name}.untold" }
}

fn kept_name(place: Int, attempt: Int) -> Text {
  file_name(place, if attempt == 1 { "set-aside" } else { "{attempt}.set-aside" })
}

fn is_kept_name(name: Str) -> Bool {
  [digits, second, ..] = name.split('.').list() else return false
  place = digits.parse_digits(10) else return false
  name == kept_name(place, second.parse_digits(10) else 1)
}

fn Desk.waiting_file(self, place: Int) -> Path { "{@folder}/{file_name(place, "waiting")}" }

fn file_name(place: Int, kind: Str) -> Text { "{place.zero_pad(10)}.{kind}" }

// Returns none for a file that isn't one of the desk's own.
fn place_of(name: Str) -> Int? {
  (digits, some(kind)) = name.cut('.') else return none
  place = try digits.parse_digits(10)
  if kind is "waiting" | "set-aside" and name == file_name(place, kind) { place } else { none }
}

fn read_entry(contents: [u8]) -> Entry? {
  claim never panics
  claim terminates

  fields = try checked_line.read(contents)
  Entry.from_fields(fields.split('\t').list()) catch _ { none }
}
