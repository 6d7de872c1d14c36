// The folder that a shaft is kept in. This is the only module that touches files.
import io
import ./saved
import ./shaft { Shaft }
import ./sheet

const wait_for_other_copy = 1s

pub data Failure { reason: Text }

// saver.stet says when a shaft is saved, and how these fields fit in with that.
pub type Folder {
  path: Path,
  // What this copy of the program last saw in the file.
  seen: List<u8>?,
  // A save that failed may have got there anyway, and mustn't be taken for someone else's.
  attempted: List<u8>? = none,
}

fn shaft_file(folder: Path) -> Path { "{folder}/shaft.json" }

// There's no shaft if the folder is new. Nothing is created until there's something to save.
pub fn Folder.open(path: Path) -> (Folder, Shaft?) {
  claim never uses files except [io.read]

  bytes = io.read(shaft_file(path)) catch e {
    if e.reason is :missing { return (Folder { path, seen: none }, none) }
    fail Failure { reason: e.unquoted() }
  }

  shaft = saved.decode(bytes) catch invalid {
    fail Failure { reason: "shaft.json isn't valid: {invalid.reason}" }
  }

  (Folder { path, seen: bytes }, shaft)
}

// Returns whether the file is still what this copy of the program last saw. If it's missing or
// can't be read, it isn't, and a save will either mend that or say why not.
pub fn Folder.is_unchanged(self) -> Bool {
  claim never uses files except [io.stat, io.read]
  claim result == any io.read(_, _) returned found { found == @seen }

  // Reading a pipe would wait for ever.
  path = shaft_file(@path)
  (io.stat(path)?.kind == :file and io.read(path) == @seen) catch _ { false }
}

// Fails, and leaves the file alone, if anything else has changed it.
pub fn Folder.save(edit self, shaft: Shaft) {
  // The file is only ever replaced whole, and a save that didn't happen is never passed over.
  claim never uses files except [io.make_folders, io.update]
  claim if succeeds { io.update returned _ }

  bytes = saved.encode(shaft).into_bytes()
  {
    io.make_folders(@path)
    io.update(shaft_file(@path), wait: wait_for_other_copy, contents => {
      if contents is some(found) {
        if found != @seen and found != @attempted {
          fail Failure { reason: "something else has changed shaft.json" }
        }

        @seen = copy found
      }

      @attempted = bytes
      bytes
    })
  } catch io.Error(e) {
    fail Failure { reason: e.unquoted() }
  }

  (@seen, @attempted) = (bytes, none)
}

// Keeps a shaft that couldn't be saved, under the first name that's free, and returns its path.
pub fn Folder.save_aside(self, shaft: Shaft) -> Path {
  // Nothing that's already there is replaced.
  claim never uses files except [io.make_folders, io.save_new]
  claim if succeeds { io.save_new returned _ }

  text = saved.encode(shaft)
  io.make_folders(@path) catch e { fail Failure { reason: e.unquoted() } }
  var number = 0
  loop {
    number += 1
    path: Path = "{@path}/unsaved-{number}.json"
    io.save_new(path, text, wait: wait_for_other_copy) catch e {
      // A name is busy while another copy of the program is saving there.
      if e.reason is :exists | :busy { continue }
      fail Failure { reason: e.unquoted() }
    }

    return path
  }
}

// Returns the name of the highest-numbered unsaved-N.json.
pub fn Folder.last_set_aside(self) -> Text? {
  claim never uses files except [io.list_names]

  names = io.list_names(@path) catch e {
    if e.reason is :missing { return none }
    fail Failure { reason: e.unquoted() }
  }

  numbered = names.filter_map(name => aside_number(name).map(number => (number, copy name)))
  numbered.max().map(((_, name)) => name)
}

fn aside_number(name: Str) -> Int? {
  (try name.strip_prefix("unsaved-")).strip_suffix(".json")?.parse_digits(10)
}

// Writes one cam's page and its table, under the cam's name. They replace any that were printed
// before. If anything else has either name, neither is written.
pub fn Folder.print(self, shaft: Shaft, index: Size) {
  lever = shaft.levers[index]
  (page, radii) = ("{lever.name}.svg", "{lever.name}.csv")
  {
    @check_replaceable(page, sheet.is_own_svg)
    @check_replaceable(radii, sheet.is_own_csv)
    io.make_folders(@path)
    io.save("{@path}/{page}", sheet.svg(shaft, index))
    io.save("{@path}/{radii}", sheet.csv(lever.profile))
  } catch io.Error(e) {
    fail Failure { reason: e.unquoted() }
  }
}

fn Folder.check_replaceable(self, name: Str, is_own: fn([u8]) -> Bool) {
  contents = io.read("{@path}/{name}") catch io.Error { reason: :missing, .. } { return }
  if not is_own(contents) {
    fail Failure { reason: "{name} wasn't made by camdraw. Move it, or rename the cam." }
  }
}
