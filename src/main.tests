// These tests run the real main on a simulated machine.
import extra/tui
import server/scenarios {
  HostProcess, becomes_true, main_host, power_loss, read_file, run_command, set_disk_fault,
  start_command, wait, write_file,
}
import ./cam { Point }
import ./helpers/cams { example, pivoted, random_shaft }
import ./lever { Settings }
import ./saved
import ./sheet
import ./units { Radius }

fn screen(program: HostProcess) -> Text {
  var pane = tui.Pane.new(80, 24, 0)
  _ = pane.push(program.terminal_output().bytes)
  pane.frame(0).text()
}

// Types the keys, and waits for the screen to show the text.
fn press(program: HostProcess, keys: Str, expected: Str) {
  program.type_text(keys)
  expect becomes_true(2s, () => screen(program).contains(expected))
}

fn start() -> HostProcess {
  program = start_command("work", has_terminal: true)
  press(program, "", "radius")
  program
}

fn files_in_folder() -> Map<Text, List<u8>> {
  main_host().edit_disk(disk => disk.files.filter((path, _) => path.starts_with("work/")))
}

fn saved_point(at: Int) -> Point {
  saved.decode(read_file("work/shaft.json") else panic("nothing was saved")).levers[0].point(at)
}

fn angles_measured_in(file: Text?) -> List<Int> {
  lever = saved.decode(file else panic("there's no such file")).levers[0]
  List.filled_by(360, at => at).filter(at => lever.point(at) is :measured(_))
}

// Returns a window that has saved measurements at 0° and 90°, in a new folder.
fn window_that_saved() -> HostProcess {
  program = start()
  press(program, "m0 20 90 24\r\r", "24.000")
  wait(500ms)
  expect angles_measured_in(read_file("work/shaft.json")) == [0, 90]
  program
}

// Returns a window whose measurement at 180° can't be saved, since another has added one at 90°.
fn second_window() -> HostProcess {
  var shaft = App.new().shaft
  shaft.redraw(0, [:place(0, :measured(20))])
  write_file("work/shaft.json", saved.encode(shaft))
  (first, second) = (start(), start())
  first.type_text("m90 22\r\rq")
  expect first.wait_for_exit(1s) == 0
  press(second, "m180 25\r\r", "Not saved")
  second
}

// The ways to leave, and their exit codes with the shaft saved and without.
table Exit     | if_saved: Int | if_not: Int {
  q            | 0             | 1
  ctrl_c       | 130           | 1
  end_of_input | 130           | 1
  hangup       | 129           | 129
  interrupt    | 130           | 130
  terminate    | 143           | 143
}

fn leave_by(exit: Exit, program: HostProcess) {
  match exit {
    :q => program.type_text("q")
    :ctrl_c => program.type_text("\x03")
    :end_of_input => program.close_input()
    :hangup => program.signal(:hup)
    :interrupt => program.signal(:int)
    :terminate => program.signal(:term)
  }
}

// Starting

test "it says so if there's no terminal" with scenarios {
  scenarios.run(main, autostart: false, () => {
    result = run_command("work")
    expect result.exit_code == 1 and result.stderr.contains("can't use the terminal")
    expect read_file("work/shaft.json") is none
  })
}

test "a file that isn't a shaft is left alone" with scenarios {
  scenarios.run(main, autostart: false, () => {
    write_file("work/shaft.json", "shopping list")
    result = run_command("work")
    expect result.exit_code == 1 and result.stderr.contains("shaft.json isn't valid")
    expect read_file("work/shaft.json") == "shopping list"
  })
}

test "a saved shaft whose lever can't reach is refused, and left alone" with scenarios {
  scenarios.run(main, autostart: false, () => {
    var shaft = Shaft.new(Settings { name: "Carry", linkage: pivoted(:right) })
    shaft.redraw(0, [:place(90, :measured(49))])
    file = saved.encode(shaft).replace("49.000", "49.001")
    write_file("work/shaft.json", file)
    result = run_command("work")
    expect result.exit_code == 1 and result.stderr.contains("radii from 12 to 49 mm")
    expect read_file("work/shaft.json") == file
  })
}

test "starting names the highest-numbered unsaved shaft, until the first key" with scenarios {
  scenarios.run(main, autostart: false, () => {
    if each(true, false) { write_file("work/shaft.json", saved.encode(App.new().shaft)) }
    for number in [2, 10] { write_file("work/unsaved-{number}.json", "shaft {number}") }
    before = files_in_folder()
    program = start()
    wait(2s)
    expect screen(program)
      .contains("Found unsaved-10.json. To open it, copy it to an empty folder as shaft.json.")

    // The second key does nothing else.
    program.type_text(each("s", "z"))
    expect becomes_true(2s, () => not screen(program).contains("unsaved"))
    program.type_text("q")
    expect program.wait_for_exit(1s) == 0 and files_in_folder() == before
  })
}

test "starting says nothing if no shaft has been set aside" with scenarios {
  scenarios.run(main, autostart: false, () => {
    if each(true, false) {
      for name in ["unsaved-.json", "unsaved--1.json", "unsaved-1.json.bak", "my unsaved-1.json"] {
        write_file("work/{name}", "my note")
      }
    }

    expect screen(start()).lines()[22].is_blank()
  })
}

// Saving as she works

test "the last change is saved however the program is stopped, and is there next time"
    with scenarios {
  scenarios.run(main, autostart: false, () => {
    program = start()
    press(program, "m0 21.5\r\r", "21.500")
    match each("q", "Ctrl-C", "SIGTERM") {
      "q" => {
        program.type_text("q")
        expect program.wait_for_exit(1s) == 0
      }
      "Ctrl-C" => {
        program.type_text("\x03")
        expect program.wait_for_exit(1s) == 130
      }
      else => {
        program.signal(:term)
        expect program.wait_for_exit(6s) is not none
      }
    }

    // This leaves the alternate screen.
    expect program.terminal_output().contains("\x1b[?1049l")
    press(start(), "", "radius 21.500  lift 1.500  ◆ measured")
  })
}

test "a change survives a power cut half a second later" with scenarios {
  scenarios.run(main, autostart: false, () => {
    press(start(), "m0 21.5\r", "21.500")
    wait(500ms)
    power_loss()
    expect saved_point(0) == :measured(21.5)
  })
}

test "a later session adds to the saved shaft, and keys that keep coming don't put off a save"
    with scenarios {
  scenarios.run(main, autostart: false, () => {
    var expected = random_shaft(1, cams: 3)
    expected.set_rule(0, 2, :independent)
    write_file("work/shaft.json", saved.encode(expected))
    program = start()
    for name in ["A", "B"] {
      program.type_text("n{name}\r")
      for _ in 0..6 {
        wait(50ms)
        program.type_text("s")
      }

      expected.add(Settings { ..expected.levers[0].settings(), name, phase: 0 })
      expect read_file("work/shaft.json") == saved.encode(expected)
    }

    // Going back to the shaft that was opened is a change too.
    program.type_text("uuq")
    expect program.wait_for_exit(1s) == 0
    for index in [4, 3] { expected.remove(index) }
    expect read_file("work/shaft.json") == saved.encode(expected)
  })
}

test "a failed save is shown, and tried again" with scenarios {
  scenarios.run(main, autostart: false, () => {
    program = start()
    set_disk_fault(each(:full, :error))
    press(program, "m0 21.5\r\r", "Not saved")
    press(program, "m5 22\r\r", "22.000")
    set_disk_fault(:ok)
    expect becomes_true(2s, () => not screen(program).contains("Not saved"))
    expect saved_point(0) == :measured(21.5) and saved_point(5) == :measured(22)
  })
}

// A shaft.json that something else changes

test "a file that's replaced meanwhile is left alone, and the work is set aside" with scenarios {
  scenarios.run(main, autostart: false, () => {
    write_file("work/shaft.json", saved.encode(App.new().shaft))
    (drawing, looking) = (start(), start())
    write_file("work/shaft.json", "restored")
    press(drawing, "m0 21.5\r\r", "Not saved: something else has changed shaft.json")
    for program in [drawing, looking] { program.type_text("q") }
    expect drawing.wait_for_exit(2s) == 1 and looking.wait_for_exit(2s) == 0
    expect read_file("work/shaft.json") == "restored"

    // It opens in the way that the message says.
    expect drawing.terminal_output().contains("copy it to an empty folder as shaft.json")
    write_file("rescued/shaft.json", read_file("work/unsaved-1.json") else panic("it wasn't kept"))
    press(start_command("rescued", has_terminal: true), "", "radius 21.500  lift 1.500  ◆ measured")
  })
}

test "measurements that were saved are set aside if the file is then replaced or cut short"
    with scenarios {
  scenarios.run(main, autostart: false, () => {
    program = window_that_saved()
    own = files_in_folder()["work/shaft.json"]
    other = each(concat([example]), concat([own[..50]]))
    write_file("work/shaft.json", other)
    if each(true, false) { press(program, "", "Not saved") }

    exit = each(Exit.q, Exit.hangup)
    leave_by(exit, program)
    expect program.wait_for_exit(6s) == exit.if_not
    expect files_in_folder()
      == Map.of_pairs([("work/shaft.json", other), ("work/unsaved-1.json", own)])
  })
}

test "measurements that were saved are saved again if the file is deleted" with scenarios {
  scenarios.run(main, autostart: false, () => {
    program = window_that_saved()
    before = files_in_folder()
    scenarios.remove_file("work/shaft.json")
    program.type_text("q")
    expect program.wait_for_exit(1s) == 0 and files_in_folder() == before
  })
}

test "putting her own file back ends the warning" with scenarios {
  scenarios.run(main, autostart: false, () => {
    program = window_that_saved()
    before = files_in_folder()
    write_file("work/shaft.json", example)
    press(program, "", "Not saved")
    write_file("work/shaft.json", before["work/shaft.json"])
    expect becomes_true(2s, () => not screen(program).contains("Not saved"))
    program.type_text("q")
    expect program.wait_for_exit(1s) == 0 and files_in_folder() == before
  })
}

test "a window that only turns the shaft leaves quietly, whatever becomes of the file"
    with scenarios {
  scenarios.run(main, autostart: false, () => {
    write_file("work/shaft.json", example)
    program = start()
    press(program, "g77\r", "77°")
    if each(true, false) {
      write_file("work/shaft.json", saved.encode(App.new().shaft))
    } else {
      scenarios.remove_file("work/shaft.json")
    }

    before = files_in_folder()
    wait(3s)
    program.type_text("q")
    expect program.wait_for_exit(1s) == 0 and files_in_folder() == before
    expect not program.terminal_output().contains("saved")
  })
}

test "of two copies that change one shaft at once, one saves it and the other sets it aside"
    with scenarios {
  scenarios.run(main, autostart: false, () => {
    (first, second) = (start(), start())
    first.type_text("m0 21\r\r")
    second.type_text("m0 22\r\r")
    for program in each([first, second], [second, first]) { program.type_text("q") }
    codes = (first.wait_for_exit(3s), second.wait_for_exit(3s))
    expect codes == (0, 1) or codes == (1, 0)

    (kept, loser, lost) = if codes.0 == 0 {
      (Point.measured(21), second, 22)
    } else {
      (Point.measured(22), first, 21)
    }

    expect saved_point(0) == kept and loser.terminal_output().contains("unsaved-1.json")
    expect read_file("work/unsaved-1.json") is some(aside)
      and aside.contains("\"measured\": {lost}.000")
  })
}

test "a window keeps what it saved when another window saves over it" with scenarios {
  scenarios.run(main, autostart: false, () => {
    (first, second) = (window_that_saved(), start())
    press(second, "g90\rMx", "90°")
    press(first, "", "Not saved: something else has changed shaft.json")
    for program in each([first, second], [second, first]) { program.type_text("q") }
    expect first.wait_for_exit(3s) == 1 and second.wait_for_exit(3s) == 0
    expect angles_measured_in(read_file("work/shaft.json")) == [0]
    expect angles_measured_in(read_file("work/unsaved-1.json")) == [0, 90]
  })
}

// What she does in the window, and what something else does to its file.
type Happening = measure | pause | replace | cut_short | delete | put_back

test "whatever happens to the file and whenever, her work and the other's are both kept" (
  happenings: [Happening; 6],
  starts_empty: Bool,
  exit: Exit,
) with scenarios {
  set_time_limit(120s)
  scenarios.run(main, autostart: false, () => {
    var shaft = App.new().shaft, has_worked = false
    if not starts_empty { write_file("work/shaft.json", saved.encode(shaft)) }
    program = start()

    // `other` is what something else has left in the file, and `own` is what it had before that.
    var other: Text? = none, own: Text? = none
    for at, happening in happenings {
      if other is none { own = read_file("work/shaft.json") else own }
      match happening {
        :measure => {
          press(program, "m{at} {21 + at}\r\r", "radius {21 + at}.000")
          shaft.redraw(0, [:place(at, :measured(Radius(21 + at)))])
          has_worked = true
        }
        :pause => {
          wait(2s)
          expect screen(program).contains("Not saved") == (has_worked and other is not none)
        }
        :replace | :cut_short => {
          text = saved.encode(if happening is :replace { random_shaft(1) } else { shaft })
          left = if happening is :replace { text } else { "{text.first_bytes(at * 10)}" }
          write_file("work/shaft.json", left)
          other = left
        }
        :delete => {
          scenarios.remove_file("work/shaft.json")
          other = none
        }
        :put_back => if other is not none and own is some(text) {
          write_file("work/shaft.json", text)
          other = none
        }
      }
    }

    var expected = files_in_folder()
    if other is some(text) { expected["work/shaft.json"] = copy text.bytes }
    name = if other is none { "shaft.json" } else { "unsaved-1.json" }
    if has_worked { expected["work/{name}"] = saved.encode(shaft).into_bytes() }

    leave_by(exit, program)
    is_set_aside = has_worked and other is not none
    expect program.wait_for_exit(6s) == if is_set_aside { exit.if_not } else { exit.if_saved }
    expect files_in_folder() == expected and files_in_folder().size <= 2
  })
}

// Leaving with a shaft that can't be saved

test "closing a window that can't save keeps its measurements" with scenarios {
  scenarios.run(main, autostart: false, () => {
    program = second_window()
    program.signal(:hup)
    expect program.wait_for_exit(6s) == 129
    expect angles_measured_in(read_file("work/shaft.json")) == [0, 90]
    expect read_file("work/unsaved-1.json") is not none
    expect angles_measured_in(read_file("work/unsaved-1.json")) == [0, 180]
  })
}

test "a note of hers that has the first name is passed over" with scenarios {
  scenarios.run(main, autostart: false, () => {
    write_file("work/unsaved-1.json", "my note")
    program = second_window()
    program.type_text("q")
    expect program.wait_for_exit(2s) == 1 and read_file("work/unsaved-1.json") == "my note"
    expect angles_measured_in(read_file("work/unsaved-2.json")) == [0, 180]
    expect program.terminal_output().contains("it's in work/unsaved-2.json")
  })
}

test "if nothing can be written in the folder, the shaft is printed" with scenarios {
  scenarios.run(main, autostart: false, () => {
    program = second_window()
    set_disk_fault(each(:full, :error))
    program.type_text("q")
    expect program.wait_for_exit(2s) == 1 and files_in_folder().keys() == ["work/shaft.json"]

    output = program.terminal_output()
    printed = output[(output.find_bytes("\{") else 0)..(output.find_last('}') else 0) + 1]
    expect angles_measured_in("{printed}") == [0, 180] and output.contains("it's printed above")
  })
}

test "a signal that comes while it's leaving doesn't cut the last save short" with scenarios {
  set_time_limit(120s)
  scenarios.run(main, autostart: false, () => {
    program = second_window()
    set_disk_fault(:slow(100ms))
    program.type_text("q")
    expect becomes_true(5s, () => program.terminal_output().contains("\x1b[?1049l"))
    leave_by(each(Exit.hangup, Exit.interrupt, Exit.terminate), program)
    expect program.wait_for_exit(6s) is not none
    expect angles_measured_in(read_file("work/unsaved-1.json")) == [0, 180]
  })
}

test "windows that are closed together each keep their own shaft" with scenarios {
  scenarios.run(main, autostart: false, () => {
    programs = [start(), start(), start()]
    write_file("work/shaft.json", "restored")
    for index, program in programs { press(program, "m{index} 21\r\r", "Not saved") }
    set_disk_fault(:slow(10ms))
    for program in programs { program.signal(:hup) }
    for program in programs { expect program.wait_for_exit(6s) == 129 }
    kept = [1, 2, 3].map(number => angles_measured_in(read_file("work/unsaved-{number}.json")))
    expect kept.sorted() == [[0], [1], [2]] and files_in_folder().size == 4
  })
}

type Obstacle = nothing | changed_file | denied_file

test "however it's left, the shaft is in one file or the other, and nothing else is touched"
    with scenarios {
  set_time_limit(120s)
  scenarios.run(main, autostart: false, () => {
    (exit, obstacle) = (each(Exit.all), each(Obstacle.all))
    is_taken = [each(false, true), each(false, true), each(false, true)]
    var shaft = App.new().shaft
    write_file("work/shaft.json", saved.encode(shaft))
    program = start()
    for index, taken in is_taken {
      if taken {
        write_file("work/unsaved-{index + 1}.json", "note ".repeat(index))
      }
    }

    match obstacle {
      :nothing => {}
      :changed_file => write_file("work/shaft.json", "restored")
      :denied_file => main_host().edit_disk(disk => disk.denied.push("work/shaft.json"))
    }

    var expected = files_in_folder()
    free = (is_taken.find(false) else 3) + 1
    name = if obstacle is :nothing { "shaft.json" } else { "unsaved-{free}.json" }
    shaft.redraw(0, [:place(0, :measured(21.5))])
    expected["work/{name}"] = saved.encode(shaft).into_bytes()

    press(program, "m0 21.5\r\r", "21.500")
    leave_by(exit, program)
    expect program.wait_for_exit(6s)
      == if obstacle is :nothing { exit.if_saved } else { exit.if_not }
    expect files_in_folder() == expected

    output = program.terminal_output()
    expect output.contains(name) == (obstacle is not :nothing) and not output.contains("\"cams\"")
  })
}

// Printing

test "p prints the cam that's on the screen, or says that it couldn't" with scenarios {
  scenarios.run(main, autostart: false, () => {
    program = start()
    press(program, "nCarry arm\rm0 21.5\r\rp", "Wrote Carry arm.svg")
    expect read_file("work/Carry arm.svg") is some(page) and page.contains(">21.500*<")
    expect read_file("work/Carry arm.csv") is some(radii)
      and radii.contains("\n0,21.500,1.500,true,true\n")
    expect read_file("work/Cam 1.svg") is none

    set_disk_fault(:full)
    press(program, "p", "Not printed")
  })
}

test "printing again gives the cam as it is now" with scenarios {
  scenarios.run(main, autostart: false, () => {
    var shaft = random_shaft(1, cams: 3)
    write_file("work/shaft.json", saved.encode(shaft))
    program = start()
    press(program, "cp", "Wrote Cam 1.svg")
    press(program, "e\t\t\x152", "This cam")
    press(program, "\rp", "Wrote Cam 1.svg")
    shaft.configure(1, Settings { ..shaft.levers[1].settings(), roller: 2 })
    expect read_file("work/Cam 1.svg") == sheet.svg(shaft, 1)
    expect read_file("work/Cam 1.csv") == sheet.csv(shaft.levers[1].profile)
  })
}

test "printing again drops what was added to a file, and renaming a cam leaves its old files"
    with scenarios {
  scenarios.run(main, autostart: false, () => {
    program = start()
    press(program, "p", "Wrote Cam 1.svg")
    printed = read_file("work/Cam 1.csv") else panic("nothing was printed")
    write_file("work/Cam 1.csv", "{printed}my note\n")
    program.type_text("p")
    expect becomes_true(2s, () => read_file("work/Cam 1.csv") == printed)

    press(program, "e\x15Lock\rp", "Wrote Lock.svg")
    for name in ["Cam 1.svg", "Cam 1.csv", "Lock.svg", "Lock.csv"] {
      expect read_file("work/{name}") is not none
    }
  })
}

test "printing leaves her own spreadsheet alone, though it has the cam's name" with scenarios {
  scenarios.run(main, autostart: false, () => {
    readings = "angle,radius\n0,20.125\n10,20.5\n"
    write_file("work/Cam 1.csv", readings)
    program = start()
    program.type_text("p")
    wait(500ms)
    expect read_file("work/Cam 1.csv") == readings
    expect screen(program).contains("Not printed: Cam 1.csv")
  })
}

test "a swinging lever is there next time, and on its page and in its table" with scenarios {
  scenarios.run(main, autostart: false, () => {
    first = start()
    first.type_text("m0 20 60 20 120 26 180 26 240 20\r\re\t\t\t\x1540\t\t50\t35\t\x15left\rq")
    expect first.wait_for_exit(1s) == 0

    program = start()
    press(program, "g130\r", "130° (90° on the cam)  radius 23.000  lift 3.931")
    press(program, "p", "Wrote Cam 1.svg")
    expect read_file("work/Cam 1.svg") is some(page)
      and page.contains("Pivot 50 mm from the center, on the left. Arm 35 mm.")
    expect read_file("work/Cam 1.csv") is some(radii)
      and radii.contains("\n90,23.000,3.931,false,true\n")
    press(program, "e\t\t\t\t\t\x15\t\x15\r", "radius 23.000  lift 3.374")
  })
}

test "a copy on a mounted cam is saved, and is printed as drawn and not as measured"
    with scenarios {
  scenarios.run(main, autostart: false, () => {
    program = start()
    press(program, "e\t\t\t\x1540\rm60 20 90 23\r\ry100 130 300\r", "300° (260° on the cam)")
    program.type_text("q")
    expect program.wait_for_exit(1s) == 0

    press(start(), "p", "Wrote Cam 1.svg")
    radii = read_file("work/Cam 1.csv") else panic("nothing was printed")
    expect radii.contains("\n260,20.000,") and radii.contains("\n290,23.000,")
    rows = radii.lines().map(row => row.split(',').list())
    expect rows.filter(row => row[3] == "true").map(row => row[0]) == ["60", "90"]
    expect read_file("work/Cam 1.svg") is some(page) and page.count("0*<") == 2
  })
}

// README.md's examples

test "README.md's first cam goes as it says" with scenarios {
  scenarios.run(main, autostart: false, () => {
    program = start()
    press(program, "", "0°  radius 20.000  lift 0.000")
    press(
      program,
      "m0 20 40 20 60 22 240 22 260 20\r\r",
      "260°  radius 20.000  lift 0.000  ◆ measured",
    )
    press(program, "\tg150\r\r6\r", "150°  radius 26.000  lift 6.000  + lift point")
    expect screen(program).contains("The roller follows the whole edge.")
    press(program, "\x1b[A", "lift 6.100")
    press(program, "p", "Wrote Cam 1.svg to print, and Cam 1.csv, in the shaft's folder.")
    expect read_file("work/Cam 1.svg") is some(page) and page.contains(">26.100<")
  })
}

test "README.md's shaft of three cams opens as it says" with scenarios {
  scenarios.run(main, autostart: false, () => {
    write_file("work/shaft.json", example)
    program = start()
    press(program, "", "The 8 mm roller can't follow 152°, 178°")
    expect screen(program).contains("Carry and Lock conflict at 245–266°")
    press(program, "t", "Carry and Lock are never up together")
    press(program, " ", "Carry is up only while Lock is")
  })
}
