import file_details
import system { FakeDisk }
import ./helpers/cams { random_shaft }
import ./lever { Settings }
import ./units { Radius }

with Fs, Disk, FileInfo, FileControl = FakeDisk.new()

// A save makes no more changes to the disk than this.
const most_steps = 8

fn shaft_of(base: Radius, name: Str = "Carry") -> Shaft { Shaft.new(Settings { name, base }) }

// The shafts in these tests are told apart by their base radius.
fn base_on_disk() -> Radius {
  shaft = Folder.open("work").1 else panic("the file is gone")
  shaft.levers[0].profile.cam.base
}

// Returns a folder that an earlier session has saved in.
fn reopened() -> Folder {
  var earlier = Folder.open("work").0
  earlier.save(shaft_of(21))
  Folder.open("work").0
}

test "a power cut at any step of a save leaves the old shaft or the new one" {
  set_time_limit(120s)
  var folder = reopened()
  steps = each(0..=most_steps)
  Disk.power_loss_after = steps
  is_saved = {
    folder.save(shaft_of(22))
    true
  } catch _ {
    false
  }

  Disk.restart(each(0..10))
  expect base_on_disk() == 22 or (base_on_disk() == 21 and not is_saved)

  // So no step was left out.
  if steps == 0 or steps == most_steps { expect is_saved == (steps > 0) }
}

test "saves that fail at any step lose nothing, and don't stop a later one" {
  set_time_limit(120s)
  var folder = reopened(), possible: List<Radius> = [21]
  for radius in [Radius(22), Radius(23)] {
    Fs.failing_changes = [each(0..=most_steps)]
    possible.push(radius)
    {
      folder.save(shaft_of(radius))
      possible = [radius]
    } catch _ {}

    expect possible.has(base_on_disk())
  }

  Fs.failing_changes = []
  folder.save(shaft_of(24))
  Disk.restart(0)
  expect base_on_disk() == 24
}

test "what something else has written is left alone, however often the save is tried" {
  var folder = if each(true, false) { reopened() } else { Folder.open("work").0 }
  if each(true, false) { folder.save(shaft_of(22)) }

  other: Text = each(saved.encode(shaft_of(30)), "shopping list", "")
  io.make_folders("work")
  io.save("work/shaft.json", other)
  for _ in 0..2 { expect folder.save(shaft_of(23)) fails Failure { .. } }
  expect io.read_text("work/shaft.json") == other
}

test "a backup that's put back counts as someone else's change" {
  var folder = reopened()
  backup = io.read("work/shaft.json")
  folder.save(shaft_of(22))
  io.save("work/shaft.json", backup)
  expect folder.save(shaft_of(23)) fails Failure { .. }
  expect base_on_disk() == 21
}

test "a saved file counts as changed if it's gone or can't be read" {
  var folder = Folder.open("work").0
  folder.save(shaft_of(22))
  expect folder.is_unchanged()

  match each("denied", "folder", "broken link", "no folder") {
    "denied" => Fs.denied = ["work/shaft.json"]
    "folder" => {
      io.remove("work/shaft.json")
      io.make_folders("work/shaft.json")
    }
    "broken link" => {
      io.remove("work/shaft.json")
      file_details.make_symlink("nowhere", "work/shaft.json")
    }
    else => io.remove_tree("work")
  }

  expect not folder.is_unchanged()
}

test "a file that can't be read isn't taken for a new shaft" {
  _ = reopened()
  Fs.denied = ["work/shaft.json"]
  expect Folder.open("work") fails Failure { .. }
}

test "a shaft is set aside past whatever has the first name" {
  folder = reopened()
  io.save("elsewhere", "my note")
  match each("folder", "link", "broken link", "locked file") {
    "folder" => io.make_folders("work/unsaved-1.json")
    "link" => file_details.make_symlink("../elsewhere", "work/unsaved-1.json")
    "broken link" => file_details.make_symlink("nowhere", "work/unsaved-1.json")
    else => {
      io.save("work/unsaved-1.json", "my note")
      file_details.chmod("work/unsaved-1.json", 0)
    }
  }

  expect folder.save_aside(shaft_of(22)).display() == "work/unsaved-2.json"
  expect io.read_text("work/unsaved-2.json") == saved.encode(shaft_of(22))
  expect io.list_names("work") == ["shaft.json", "unsaved-1.json", "unsaved-2.json"]
  expect io.read_text("elsewhere") == "my note"
}

test "a folder that may not be written in is given up on, and not searched for a free name" {
  folder = reopened()
  file_details.chmod("work", each(0o555, 0))
  expect folder.save_aside(shaft_of(22)) fails Failure { .. }
}

test "a shaft that's been set aside survives a power cut, even in a new folder" {
  _ = Folder.open("work").0.save_aside(shaft_of(22))
  Disk.restart(each(0..10))
  expect io.read_text("work/unsaved-1.json") == saved.encode(shaft_of(22))
}

test "printing writes two files in the folder, whatever the cam is called" {
  name = each("shaft", "shaft.json", ".", "..", "x".repeat(200))
  (folder, shaft) = (reopened(), shaft_of(22, name))
  folder.print(shaft, 0)
  expect io.list_names("work") == ["{name}.csv", "{name}.svg", "shaft.json"].sorted()
  expect base_on_disk() == 21
}

// A file that starts with this counts as a printed table, whatever was done to its rows.
const table_heading = "degrees,radius_mm,lift_mm,is_measured,roller_can_follow\n"

test "printing writes nothing if either file is one that it didn't make" (other: List<u8>) {
  (folder, shaft) = (reopened(), shaft_of(22))
  (name, printed) =
    each(("Carry.svg", sheet.svg(shaft, 0)), ("Carry.csv", sheet.csv(shaft.levers[0].profile)))

  // The last two are printed files that an editor or a spreadsheet has saved in its own way.
  contents = each(
    other,
    concat([`<svg xmlns="http://www.w3.org/2000/svg" width="9mm">`, other]),
    concat([table_heading]),
    concat(["<?xml version='1.0'?>\n", printed]),
    concat([printed.replace("\n", "\r\n").replace(" width=", "\r\n width=")]),
  )
  io.save("work/{name}", contents)
  if name == "Carry.csv" and contents.starts_with(table_heading) {
    folder.print(shaft, 0)
    expect io.read_text("work/{name}") == printed
    return
  }

  expect folder.print(shaft, 0) fails Failure { .. }
  expect io.read("work/{name}") == contents and io.list_names("work") == [name, "shaft.json"]
}

test "printing replaces what an earlier session printed, however the cam has changed" (seed: u64) {
  earlier = random_shaft(seed)
  reopened().print(earlier, 0)
  shaft = shaft_of(22, earlier.levers[0].name)
  Folder.open("work").0.print(shaft, 0)
  expect io.read_text("work/Cam 0.svg") == sheet.svg(shaft, 0)
  expect io.read_text("work/Cam 0.csv") == sheet.csv(shaft.levers[0].profile)
}
