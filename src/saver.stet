// Keeps the work that's done in this window safe, from its first change until it leaves.
//
// That takes three questions:
// - Does the shaft need saving? It does unless it equals `on_disk`. A save that succeeds sets that,
//   and one that fails clears it, so the save is tried again.
// - Is it still saved? Something else can change or delete shaft.json at any time. So once
//   `has_saved` is true, `check_file` clears `on_disk` unless the file is as this window left it.
// - May the file be replaced? The Folder decides that, byte for byte, by what it has `seen` there
//   and what it has `attempted` to put there. If the file is someone else's, the save fails.
//
// `failure` only tells her why the last try failed, and decides nothing.
import ./folder { Failure, Folder }
import ./saved
import ./shaft { Shaft }

// Advice on a shaft that was set aside. Each message ends the sentence in its own way.
const how_to_open = "To open it, copy it to an empty folder as shaft.json"

pub type Saver {
  pub readonly folder: Folder,
  // The shaft that opening the folder would give, or none if that's in doubt.
  on_disk: Shaft?,
  // Until this window has saved a change, the file has none of its work to lose.
  pub readonly has_saved: Bool = false,
  // This stays until a save succeeds.
  pub readonly failure: Text? = none,
}

// `opened` is the shaft that the window starts with, which needs no saving even in a new folder.
pub fn Saver.new(take folder: Folder, opened: Shaft) -> Saver { Saver { folder, on_disk: opened } }

pub fn Saver.is_saved(self, shaft: Shaft) -> Bool { @on_disk == shaft }

pub fn Saver.check_file(edit self) {
  if @has_saved and not @folder.is_unchanged() { @on_disk = none }
}

fn Saver.save(edit self, shaft: Shaft) {
  // A shaft counts as saved only once its save has succeeded. After a failure, even the shaft that
  // was there before has to be saved again.
  claim if succeeds { @is_saved(shaft) } else { @on_disk is none }
  claim if succeeds and not (old self).is_saved(shaft) {
    any Folder.save(_, written) returned _ { written == shaft }
  }

  claim @has_saved == (old @has_saved or Folder.save returned _)

  if @is_saved(shaft) { return }

  @on_disk = none
  @folder.save(shaft)
  (@on_disk, @has_saved) = (shaft, true)
}

// A failure is only noted, so that drawing can go on.
pub fn Saver.try_to_save(edit self, shaft: Shaft) {
  @failure = none
  @save(shaft) catch failure { @failure = failure.reason }
}

// If the shaft can't be saved, this keeps it some other way, and fails with where to find it.
pub fn Saver.leave(edit self, shaft: Shaft) {
  claim if succeeds {
    @is_saved(shaft)
  } else {
    (any Folder.save_aside(_, written) returned _ { written == shaft }) or Console.print called
  }

  // An earlier save isn't trusted: the file is saved now, or is seen to be as that save left it.
  claim if succeeds and old @has_saved {
    Folder.save returned _ or Folder.is_unchanged returned true
  }

  // There's no second file for a shaft that was saved, and printing is the last resort.
  claim before Folder.save_aside(_, _) { Saver.save failed }
  claim before Console.print(_) { Folder.save_aside failed }

  @check_file()
  @save(shaft) catch failure {
    path = @folder.save_aside(shaft) catch _ {
      Console.print(saved.encode(shaft))
      fail Failure { reason: "can't save the shaft, so it's printed above: {failure.reason}" }
    }

    advice = "{how_to_open}, and start camdraw with that folder."
    fail Failure {
      reason: "can't save the shaft, so it's in {path.display()}: {failure.reason}. {advice}",
    }
  }
}

// Returns what to say on starting, since a window that was closed couldn't say where it left its
// work.
pub fn Saver.notice_of_set_aside(self) -> Text? {
  found = @folder.last_set_aside() catch failure {
    return "Can't look for work that wasn't saved: {failure.reason}"
  }

  found.map(name => "Found {name}. {how_to_open}.")
}
