// camdraw FOLDER
//
// Draws replacement cams on the terminal, and saves them in FOLDER as they change.
import cli
import io
import screen_io { ScreenIo }
import sockets
import system
import terminal
import extra/term_ui as ui
import ./app { App }
import ./folder { Failure, Folder }
import ./saver { Saver }
import ./shaft { Shaft }
import ./view

// Draws a cam from the motion of its lever, or the motion from the cam. The cams of one shaft are
// kept in FOLDER, which is created if it's new.
data Options { folder: cli.File }

Options is cli.Cli { folder as "FOLDER" }

// How long the program has to finish after a signal such as SIGTERM.
const time_to_stop = 5s
const save_interval = 250ms
const check_interval = 1s

type State { app: App, saver: Saver }

fn State.print(edit self) {
  name = @app.lever().name
  @app.notice = "Wrote {name}.svg to print, and {name}.csv, in the shaft's folder."
  @saver.folder.print(@app.shaft, @app.selected) catch failure {
    @app.notice = "Not printed: {failure.reason}"
  }
}

fn autosave(edit saver: Saver, shaft: Shaft) {
  if saver.has_saved and ui.every("check", check_interval) { saver.check_file() }
  if not saver.is_saved(shaft) and ui.every("save", save_interval) { saver.try_to_save(shaft) }
}

// Takes over the terminal, runs the view until it ends, and then puts the terminal back.
fn run_on_screen(edit state: State) -> ui.Ending {
  (ending, received) = terminal.full_screen(time_to_stop, screen => with ScreenIo = screen.io() {
    ui.run(edit state, (edit draft, edit provider) => with ui.View = edit provider {
      view.show(edit draft.app, draft.saver.failure)
      if replace(edit draft.app.wants_print, false) { draft.print() }
      autosave(edit draft.saver, draft.app.shaft)
    })
  }) catch e {
    fail Failure { reason: "can't use the terminal: {e}" }
  }

  // If a signal stopped the program, it exits by that signal once main has returned.
  if received is some(signal) { Signals.exit_with_signal(signal) }
  ending
}

fn report(failure: Failure) -> u8 {
  io.report(1, "camdraw: {system.unquoted_line(failure.reason)}")
}

// Returns the exit code.
fn draw_and_leave(edit state: State) -> u8 {
  // The shaft that's kept is the one that was last on the screen.
  claim (any Saver.leave(_, shaft) returned _ { shaft == state.app.shaft })
    or any Saver.leave(_, shaft) failed { shaft == state.app.shaft }

  code: u8 = match run_on_screen(edit state) {
    :quit => 0
    :interrupted => 130  // as a shell reports Ctrl-C
  } catch failure {
    report(failure)
  }

  // The last changes are kept however the screen ended.
  state.saver.leave(state.app.shaft) catch failure { return report(failure) }
  code
}

fn main() -> u8 {
  options = cli.read<Options>("camdraw") catch e { return cli.report(e) }
  (folder, shaft) = Folder.open(options.folder.path()) catch failure { return report(failure) }
  app = if shaft is some(found) { App { shaft: found } } else { App.new() }
  var state = State { saver: Saver.new(folder, app.shaft), app }
  if state.saver.notice_of_set_aside() is some(notice) { state.app.notice = notice }

  // The screen still gets these signals while it's up. Ignoring them only once it has ended would
  // leave an instant in which one could end the program before the last save.
  sockets.ignore_signals([:hup, :int, :term, :quit], () => draw_and_leave(edit state))
}
