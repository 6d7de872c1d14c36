// camdraw FOLDER
//
// Draws replacement cams on the terminal, and saves them in FOLDER as they change.
import cli
import io
import screen_io { ScreenIo }
import sockets
import system
import terminal
import extra/term_ui as ui
import ./app { App }
import ./folder { Failure, Folder }
import ./saved
import ./shaft { Shaft }
import ./view

// Draws a cam from the motion of its lever, or the motion from the cam. The cams of one shaft are
// kept in FOLDER, which is created if it's new.
data Options { folder: cli.File }

Options is cli.Cli { folder as "FOLDER" }

// How long the program has to finish after a signal such as SIGTERM.
const time_to_stop = 5s
const save_interval = 250ms
const check_interval = 1s

// Advice on a shaft that was set aside. Each message ends the sentence in its own way.
const how_to_open = "To open it, copy it to an empty folder as shaft.json"

type State {
  app: App,
  folder: Folder,
  // The shaft that the folder holds, or none if a failed save or a check has left that in doubt.
  on_disk: Shaft?,
  // Until this window has saved a change, the file has none of its work to lose.
  has_saved: Bool = false,
}

fn State.is_saved(self) -> Bool { @on_disk == @app.shaft }

// Something else can replace or delete the file at any time, and then the shaft isn't saved.
fn State.check_file(edit self) {
  if @has_saved and not @folder.is_unchanged() { @on_disk = none }
}

fn State.save(edit self) {
  // A shaft counts as saved only once its save has succeeded. After a failure, even the shaft that
  // was there before has to be saved again.
  claim if succeeds { @is_saved() } else { @on_disk is none }
  claim if succeeds and not (old self).is_saved() {
    any Folder.save(_, shaft) returned _ { shaft == @app.shaft }
  }

  claim @has_saved == (old @has_saved or Folder.save returned _)

  if @is_saved() { return }

  @on_disk = none
  @folder.save(@app.shaft)
  (@on_disk, @has_saved) = (@app.shaft, true)
}

// If the shaft can't be saved, this keeps it some other way, and fails with where to find it.
fn State.leave(edit self) {
  claim if succeeds {
    @is_saved()
  } else {
    (any Folder.save_aside(_, shaft) returned _ { shaft == @app.shaft }) or Console.print called
  }

  // An earlier save isn't trusted: the file is saved now, or is seen to be as that save left it.
  claim if succeeds and old @has_saved {
    Folder.save returned _ or Folder.is_unchanged returned true
  }

  // There's no second file for a shaft that was saved, and printing is the last resort.
  claim before Folder.save_aside(_, _) { State.save failed }
  claim before Console.print(_) { Folder.save_aside failed }

  @check_file()
  @save() catch failure {
    path = @folder.save_aside(@app.shaft) catch _ {
      Console.print(saved.encode(@app.shaft))
      fail Failure { reason: "can't save the shaft, so it's printed above: {failure.reason}" }
    }

    advice = "{how_to_open}, and start camdraw with that folder."
    fail Failure {
      reason: "can't save the shaft, so it's in {path.display()}: {failure.reason}. {advice}",
    }
  }
}

// A window that was closed couldn't say where it left its work.
fn State.mention_set_aside(edit self) {
  found = @folder.last_set_aside() catch failure {
    return @app.notice.add("Can't look for work that wasn't saved: {failure.reason}")
  }

  if found is some(name) { @app.notice = "Found {name}. {how_to_open}." }
}

fn State.print(edit self) {
  name = @app.lever().name
  @app.notice = "Wrote {name}.svg to print, and {name}.csv, in the shaft's folder."
  @folder.print(@app.shaft, @app.selected) catch failure {
    @app.notice = "Not printed: {failure.reason}"
  }
}

// Drawing goes on after a failure, and the save is tried again.
fn autosave(edit state: State) {
  if state.has_saved and ui.every("check", check_interval) { state.check_file() }
  if not state.is_saved() and ui.every("save", save_interval) {
    state.app.save_failure = none
    state.save() catch failure { state.app.save_failure = failure.reason }
  }
}

// Takes over the terminal, runs the view until it ends, and then puts the terminal back.
fn run_on_screen(edit state: State) -> ui.Ending {
  (ending, received) = terminal.full_screen(time_to_stop, screen => with ScreenIo = screen.io() {
    ui.run(edit state, (edit draft, edit provider) => with ui.View = edit provider {
      view.show(edit draft.app)
      if replace(edit draft.app.wants_print, false) { draft.print() }
      autosave(edit draft)
    })
  }) catch e {
    fail Failure { reason: "can't use the terminal: {e}" }
  }

  // If a signal stopped the program, it exits by that signal once main has returned.
  if received is some(signal) { Signals.exit_with_signal(signal) }
  ending
}

fn report(failure: Failure) -> u8 {
  io.report(1, "camdraw: {system.unquoted_line(failure.reason)}")
}

// Returns the exit code.
fn draw_and_leave(edit state: State) -> u8 {
  code: u8 = match run_on_screen(edit state) {
    :quit => 0
    :interrupted => 130  // as a shell reports Ctrl-C
  } catch failure {
    report(failure)
  }

  // The last changes are kept however the screen ended.
  state.leave() catch failure { return report(failure) }
  code
}

fn main() -> u8 {
  options = cli.read<Options>("camdraw") catch e { return cli.report(e) }
  (folder, shaft) = Folder.open(options.folder.path()) catch failure { return report(failure) }
  app = if shaft is some(found) { App { shaft: found } } else { App.new() }
  var state = State { on_disk: app.shaft, app, folder }
  state.mention_set_aside()

  // The screen still gets these signals while it's up. Ignoring them only once it has ended would
  // leave an instant in which one could end the program before the last save.
  sockets.ignore_signals([:hup, :int, :term, :quit], () => draw_and_leave(edit state))
}
