import system { FakeDisk }
import ./samples { cod_entry }

with Fs, Disk, FileInfo, FileControl = FakeDisk.new()

fn saved_at(place: Int) -> Saved { Saved { place, entry: cod_entry("id-{place}") } }

test "entries outlast a power cut, in order, until they're forgotten" {
  desk = Desk.open("desk")
  for place in 8..=11 { desk.save(saved_at(place)) }
  desk.forget(8)
  _ = take desk
  Disk.restart(each(0..10))
  expect Desk.open("desk").leftovers()
    == Leftovers { waiting: [saved_at(9), saved_at(10), saved_at(11)], last_place: 11 }
}

test "a damaged entry is reported, and one that's set aside keeps its place" {
  desk = Desk.open("desk")
  desk.save(saved_at(1))
  io.update("desk/0000000001.waiting", contents => (contents else []).replace("180", "130"))
  for name in ["notes", "9223372036854775807"] { io.save("desk/{name}.txt", "not an entry") }
  expect desk.leftovers() == Leftovers { damaged: [1], last_place: 1 }
  expect io.exists(desk.set_aside(1).file)
  expect desk.leftovers() == Leftovers { last_place: 1 }
}

test "two clerks can't share a desk" {
  _first = Desk.open("desk")
  expect Desk.open("desk") fails InUse {}
}

// The clerk won't enter that sale again, once it has been shown as waiting.
test "an entry that was found outlasts a power cut, even if its client was killed while saving it" {
  _ = Desk.open("desk")
  file = io.create_new("desk/0000000001.waiting", replacing: none)
  file.add(checked_line.write(saved_at(1).entry.to_fields()))
  file.sync()
  _ = take file

  expect Desk.open("desk").leftovers().waiting == [saved_at(1)]
  Disk.restart(each(0..10))
  expect Desk.open("desk").leftovers().waiting == [saved_at(1)]
}

test "an entry that can't be read just now isn't taken for a damaged one" {
  desk = Desk.open("desk")
  desk.save(saved_at(1))
  Fs.denied = ["desk/0000000001.waiting"]
  expect desk.leftovers() fails io.Error { reason: :denied, .. }
}

test "an entry that's set aside stays there after a power cut" {
  desk = Desk.open("desk")
  desk.save(saved_at(1))
  _ = desk.set_aside(1)
  _ = take desk
  Disk.restart(each(0..10))
  expect Desk.open("desk").leftovers() == Leftovers { last_place: 1 }
}

test "wherever the power fails, an entry is either still waiting or untold" {
  desk = Desk.open("desk")
  desk.save(saved_at(1))
  if each(false, true) { io.save("desk/0000000001.set-aside", "told long ago") }
  changes = each(0..=8)
  Disk.power_loss_after = changes
  _ = desk.set_aside(1) catch _ {
    expect changes < 8  // So no change was left out.
  }

  _ = take desk
  Disk.restart(each(0..10))
  found = Desk.open("desk")
  expect found.leftovers().waiting.map(saved => saved.entry)
      + found.untold().filter_map(untold => untold.entry)
    == [saved_at(1).entry]
}

test "an entry is untold until it's marked, and other files' names flag nothing" {
  desk = Desk.open("desk")
  desk.save(saved_at(1))
  for name in ["notes", "1.set-aside", "0000000002.1.set-aside", "0000000003.txt"] {
    for suffix in ["", ".untold"] { io.save("desk/{name}{suffix}", "a note") }
  }

  aside = desk.set_aside(1)
  expect desk.untold().size == 1
  aside.mark_told()
  expect desk.untold().is_empty() and io.exists(aside.file)
}

test "only a waiting entry, or one that's set aside under its first name, holds a place" {
  desk = Desk.open("desk")
  for kind in ["2.set-aside", "set-aside.untold", "2.waiting", "waiting.untold"] {
    io.save("desk/0000000007.{kind}", "")
  }

  expect desk.leftovers() == Leftovers {} and desk.untold().is_empty()
}

test "whatever else is on a desk, the entries that are saved next are found again, in order" {
  // These are the last numbers that fit an integer type, or the ten digits of a file's name.
  number = each(0, 0x7fff_ffff, 0xffff_ffff, 9_999_999_999, 1 << 62) - each(0, 1)
  desk = Desk.open("desk")
  io.save("desk/{number}{each("", ".txt", ".waiting", ".set-aside", ".waiting.bak")}", "a note")

  last_place = desk.leftovers().last_place
  entries: List<Saved> = [saved_at(last_place + 1), saved_at(last_place + 2)]
  for saved in entries { desk.save(saved) }
  expect desk.leftovers().waiting == entries
}

// With only three places, most of them are used again.
type Place = u8 where it < 3
type Places = List<Place> where it.size <= 16

test "each entry that's set aside stays where the clerk was told, whatever comes later" (
  places: Places,
) {
  desk = Desk.open("desk")
  var named = List<Path>()
  for at, place in places {
    io.save(desk.waiting_file(place), "entry {at}")
    named.push(desk.set_aside(place).file)
  }

  _ = take desk
  Disk.restart(0)
  for at, path in named { expect io.read_text(path) == "entry {at}" }
  expect Desk.open("desk").leftovers().damaged == []
}
