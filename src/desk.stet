// A clerk's own folder, which has a file for each entry that the daemon hasn't answered yet. The
// files are numbered in the order that they were entered. An entry that's set aside has an empty
// file beside it, its flag, until the clerk has been told.
import io
import ./checked_line
import ./sale { Entry }

// Another clerk's client holds the lock.
pub data InUse {}

pub type Desk { folder: Path, lock: io.Lock }

pub data Saved { place: Int, entry: Entry }

// What an earlier run left: the entries to send again, and the files that hold no entry.
pub data Leftovers { waiting: List<Saved> = [], damaged: List<Int> = [], last_place: Int = 0 }

// The file of an entry that's set aside, and its flag.
pub data Aside { file: Path, flag: Path }

// An entry that was set aside by a run that may not have said so. `entry` is none if it's damaged.
pub data Untold { aside: Aside, entry: Entry? }

// The name of an entry's file. If an earlier entry was set aside from the same place, the next
// attempt gives another name.
type FileName = waiting(place: Int) | aside(place: Int, attempt: Int)

const flag_suffix = ".untold"

pub fn Desk.open(folder: Path) -> Desk {
  // What's found on the desk is on the disk, before the clerk is told that it's waiting.
  claim if succeeds { io.sync(folder) returned _ }

  io.make_folders(folder)
  lock = io.lock("{folder}/lock", 0s) catch io.Error { reason: :busy, .. } { fail InUse {} }

  // An earlier run may have been killed just before it made an entry's name durable.
  io.sync(folder)
  Desk { folder, lock }
}

pub fn Desk.leftovers(self) -> Leftovers {
  var found = Leftovers {}
  for listed in io.list_names(@folder) {
    name = FileName.read(listed) else continue

    // An entry that's under a later name doesn't hold its place, since `set_aside` skips that name.
    :waiting(place) | :aside(place, 1) = name else continue
    found.last_place = max(found.last_place, place)
    if name is not :waiting(_) { continue }
    match read_entry(io.read(@waiting_file(place))) {
      some(entry) => found.waiting.push(Saved { place, entry })
      none => found.damaged.push(place)
    }
  }

  found.waiting.sort_by(saved => saved.place)
  found
}

// The entry is durable when this returns.
pub fn Desk.save(self, saved: Saved) {
  claim if succeeds {
    any io.save_new(path, contents, _) returned _ {
      path == @waiting_file(saved.place) and read_entry(contents) == saved.entry
    }
  }

  claim never uses files except [io.save_new]

  io.save_new(@waiting_file(saved.place), checked_line.write(saved.entry.to_fields()))
}

pub fn Desk.forget(self, place: Int) {
  // No other entry goes with it.
  claim before io.remove(path, _) { path == @waiting_file(place) }
  claim never uses files except [io.remove]

  io.remove(@waiting_file(place))
}

// Leaves an entry that can't be recorded for a person to look at, and returns where it is. It
// counts as untold until `Aside.mark_told`.
pub fn Desk.set_aside(self, place: Int) -> Aside {
  // The entry never stops waiting without a flag on the disk for the next run to find.
  claim before io.rename_new(from, to, _) {
    from == @waiting_file(place)
      and any Desk.aside(_, _) returned aside {
        to == aside.file and io.open_to_write(aside.flag, true, true) returned _
      }
  }

  claim if succeeds { io.rename_new(_, result.file, _) returned _ }

  // No file is ever replaced or removed for it.
  claim never uses files except [files.read, io.open_to_write, io.rename_new]

  var attempt = 1
  while io.exists(@aside(:aside(place, attempt)).file) { attempt += 1 }
  aside = @aside(:aside(place, attempt))
  aside.mark_untold()
  io.rename_new(@waiting_file(place), aside.file)
  aside
}

pub fn Desk.untold(self) -> List<Untold> {
  var found = List<Untold>()
  for listed in io.list_names(@folder) {
    flagged = listed.strip_suffix(flag_suffix) else continue
    name = FileName.read(flagged) else continue
    if name is not :aside(_, _) { continue }

    // A run that was stopped may have made the flag, and left the entry waiting.
    aside = @aside(name)
    contents = io.read(aside.file) catch io.Error { reason: :missing, .. } { continue }
    found.push(Untold { aside, entry: read_entry(contents) })
  }

  found
}

// Opening the flag makes it, empty, and flushes its name. Unlike `io.save_new`, that also works if
// a run that was stopped has made it already.
fn Aside.mark_untold(self) { _ = io.open_to_write(@flag) }

pub fn Aside.mark_told(self) {
  claim before io.remove(path, _) { path == @flag }
  claim never uses files except [io.remove]

  io.remove(@flag)
}

fn Desk.aside(self, name: FileName) -> Aside {
  Aside { file: "{@folder}/{name.text()}", flag: "{@folder}/{name.text()}{flag_suffix}" }
}

fn Desk.waiting_file(self, place: Int) -> Path { "{@folder}/{FileName.waiting(place).text()}" }

fn FileName.text(self) -> Text {
  match self {
    :waiting(place) => "{place.zero_pad(10)}.waiting"
    :aside(place, 1) => "{place.zero_pad(10)}.set-aside"
    :aside(place, attempt) => "{place.zero_pad(10)}.{attempt}.set-aside"
  }
}

// Returns none for a name that isn't spelled just as the desk would spell it.
fn FileName.read(text: Str) -> FileName? {
  (digits, some(rest)) = text.cut('.') else return none
  place = try digits.parse_digits(10)
  name: FileName = if rest == "waiting" {
    :waiting(place)
  } else {
    :aside(place, rest.cut('.').0.parse_digits(10) else 1)
  }

  if name.text() == text { name } else { none }
}

fn read_entry(contents: [u8]) -> Entry? {
  claim never panics
  claim terminates

  fields = try checked_line.read(contents)
  Entry.from_fields(fields.split('\t').list()) catch _ { none }
}
