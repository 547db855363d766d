// These tests run the real main on a simulated machine, whose clipboard is a script for xclip.
import exec { Script }
import extra/tui
import server/scenarios { CommandResult, HostProcess, becomes_true, run_command, start_command }
import ./helpers { bracketed, clear_day, denver, five_reports }

with scenarios

fn with_desktop(scene: fn()) {
  scenarios.run(main, autostart: false, settings: ["DISPLAY=:0"], () => {
    Exec.only_scripts = true
    scene()
  })
}

// Each call is what the next read of the clipboard finds.
fn copy_text(text: Str) {
  Exec.register_once("xclip", Script { steps: [:stdout(text)] })
}

const hint = "Type help to see the commands.\n"

test "the example in README.md" {
  input = """
    paste
    KORD 071251Z 27012KT 10SM FEW250 M11/M18 A3034
    KJFK 071251Z 04018KT 1 1/2SM -SN BKN008 M02/M03 A2971
    KBOS 071254Z 05012KT 10SM BKN0O4 M01/M03 A2980
    .
    list
    show 2
    below 1000 3SM
    """
  with_desktop(() => {
    expect run_command("PAGER=", input: input) == CommandResult {
      stderr: "The clipboard can't be read. Type paste to paste the reports here.\n",
      stdout: """
        Type help to see the commands.
        Paste the reports, and then type a full stop on a line by itself.
        Read 3 reports, with 1 flagged group.
        1  KORD  071251Z  VFR            -          10SM
        2  KJFK  071251Z  IFR            800 ft     1 1/2SM
        3  KBOS  071254Z  unknown        -          10SM        1 flagged
        Report 2 of 3: KJFK
        KJFK 071251Z 04018KT 1 1/2SM -SN BKN008 M02/M03 A2971
        IFR: ceiling 800 feet, visibility 1 1/2SM

          KJFK           Station      the ICAO code of the reporting station
          071251Z        Time         day 7 of the month, at 12:51 UTC
          04018KT        Wind         from 040 degrees true at 18 knots
          1 1/2SM        Visibility   1 1/2 statute miles
          -SN            Weather      light snow
          BKN008         Clouds       broken clouds (5 to 7 eighths of the sky) at 800
                                      feet above the ground
          M02/M03        Temperature  -2 °C, dew point -3 °C
          A2971          Pressure     altimeter setting 29.71 inches of mercury
        Below:
        2  KJFK  071251Z  IFR            800 ft     1 1/2SM
        Can't be ruled out:
        3  KBOS  071254Z  unknown        -          10SM        1 flagged

        """,
    }
  })
}

test "the command line takes only --help" {
  with_desktop(() => {
    expect run_command("--help").stdout.contains("usage")
    expect run_command("reports.txt").exit_code == 2
  })
}

test "the clipboard is read at the start, and again when asked" {
  with_desktop(() => {
    copy_text("KJFK 121251Z 1 1/2SM\nKLAX 11/2SM")
    copy_text("EGLL 9999")
    expect run_command("", input: "list\n\nread\nlist\nquit\nlist\n") == CommandResult {
      stdout: "Read 2 reports, with 1 flagged group.\n{hint}"
        + "1  KJFK  121251Z  IFR or worse   -          1 1/2SM\n"
        + "2  KLAX  no time  unknown        -          -           1 flagged\n"
        + "Read 1 report, with 0 flagged groups.\n"
        + "1  EGLL  no time  unknown        -          9999\n",
    }
  })
}

test "copied text over the limit is refused, and the earlier reports stay" {
  with_desktop(() => {
    copy_text("KJFK 10SM")
    copy_text("EGLL".pad_end(1_000_001))
    expect run_command("", input: "read\nlist\n") == CommandResult {
      stdout: "Read 1 report, with 0 flagged groups.\n{hint}"
        + "1  KJFK  no time  unknown        -          10SM\n",
      stderr: "The copied text is longer than 1,000,000 bytes, so none of it was read.\n",
    }
  })
}

test "an empty clipboard leaves the earlier reports" {
  with_desktop(() => {
    copy_text("KJFK 10SM")
    copy_text("")
    expect run_command("", input: "read\nlist\n") == CommandResult {
      stdout: "Read 1 report, with 0 flagged groups.\n{hint}"
        + "1  KJFK  no time  unknown        -          10SM\n",
      stderr: "There's no text on the clipboard.\n",
    }
  })
}

test "neither a missing clipboard nor a wrong command ends the session" {
  with_desktop(() => {
    expect run_command("", input: "fly\nnext\nhelp") == CommandResult {
      stdout: "{hint}{command.help()}\n",
      stderr: "The clipboard can't be read. Type paste to paste the reports here.\n"
        + "There's no such command. Type help to see them.\n"
        + "No reports have been read. Copy some, and type read.\n",
    }
  })
}

test "below lists the reports under my minimums, and then the others in doubt" {
  with_desktop(() => {
    copy_text(five_reports)
    copy_text(five_reports.lines()[0])
    input = "below 1000 3SM\nbelow 0 1/8SM\nread\nbelow 5000 10SM\nbelow 5000 11SM\n"
    expect run_command("", input: input) == CommandResult {
      stdout: """
        Read 5 reports, with 1 flagged group.
        Type help to see the commands.
        Below:
        2  KJFK  071251Z  IFR            800 ft     1 1/2SM
        5  KBUF  071254Z  LIFR           100 ft     M1/4SM
        Can't be ruled out:
        3  KBOS  071254Z  unknown        -          10SM        1 flagged
        Can't be ruled out:
        3  KBOS  071254Z  unknown        -          10SM        1 flagged
        5  KBUF  071254Z  LIFR           100 ft     M1/4SM
        Read 1 report, with 0 flagged groups.
        No report is below that.
        Below:
        1  KORD  071251Z  VFR            -          10SM

        """,
    }
  })
}

test "M is just under a minimum, and P just over" {
  with_desktop(() => {
    copy_text(
      "KJFK 071251Z 27099GP99KT P6SM R04/M0600VP2000FT CLR 18/12 A2992\n"
        + "KBOS 071254Z 27010KT 6SM CLR 18/12 A2992\n"
        + "KPHL 071254Z 27010KT M6SM CLR 18/12 A2992"
    )
    result = run_command("", input: "below 0 6SM\nbelow 0 7SM\nbelow 0 4800NDV\n")
    expect result.stderr.starts_with("Usage: below FEET VISIBILITY")
    expect result.stdout == """
      Read 3 reports, with 0 flagged groups.
      Type help to see the commands.
      Below:
      3  KPHL  071254Z  unknown        -          M6SM
      Below:
      1  KJFK  071251Z  VFR            -          P6SM
      2  KBOS  071254Z  VFR            -          6SM
      3  KPHL  071254Z  unknown        -          M6SM

      """
  })
}

test "a date line is a report in doubt, and below goes by no runway range or single direction" {
  with_desktop(() => {
    copy_text(
      "2027/01/07 12:51\n{clear_day}\n"
        + "EHAM 071225Z 27005KT 9999 0400N R18C/0300 BCFG FEW030 05/05 Q1013"
    )
    expect run_command("", input: "list\nbelow 1000 3SM\n").stdout == """
      Read 3 reports, with 2 flagged groups.
      Type help to see the commands.
      1  ????  no time  unknown        -          -           2 flagged
      2  KJFK  071251Z  VFR            -          10SM
      3  EHAM  071225Z  VFR            -          9999
      Can't be ruled out:
      1  ????  no time  unknown        -          -           2 flagged

      """
  })
}

test "a report that follows another on its line is listed, and found by below" {
  with_desktop(() => {
    copy_text("{clear_day} {each("RMK AO2 ", "")}{denver}")
    expect run_command("", input: "list\nbelow 1000 3SM\n").stdout == """
      Read 2 reports, with 0 flagged groups.
      Type help to see the commands.
      1  KJFK  071251Z  VFR            -          10SM
      2  KDEN  071253Z  LIFR           200 ft     1/4SM
      Below:
      2  KDEN  071253Z  LIFR           200 ft     1/4SM

      """
  })
}

test "a report that follows a trend isn't taken for its forecast" {
  with_desktop(() => {
    copy_text(
      "EGLL 071250Z 27010KT 9999 FEW030 18/12 Q1013 NOSIG "
        + "LFPG 071230Z 00000KT 0100 FG VV001 01/01 Q1013"
    )
    expect run_command("", input: "list\n").stdout == """
      Read 2 reports, with 0 flagged groups.
      Type help to see the commands.
      1  EGLL  071250Z  VFR            -          9999
      2  LFPG  071230Z  LIFR           100 ft     0100

      """
  })
}

test "a visibility in the remarks is explained, and changes no other command" {
  with_desktop(() => {
    copy_text("KJFK 071251Z 27010KT 10SM CLR 18/12 A2992 RMK TWR VIS 1/2")
    output = run_command("", input: "show\nlist\nbelow 1000 3SM\nflagged\n").stdout
    expect output.lines().last_items(4) == [
      "  TWR VIS 1/2    Visibility   from the control tower, 1/2 statute mile",
      "1  KJFK  071251Z  VFR            -          10SM",
      "No report is below that.",
      "No group is flagged.",
    ]
  })
}

fn screen(program: HostProcess) -> Text {
  var pane = tui.Pane.new(80, 24, 0)
  _ = pane.push(program.terminal_output().bytes)
  pane.frame(0).text()
}

// Types the keys, and waits for the screen to show the text.
fn press(program: HostProcess, keys: Str, expected: Str) {
  program.type_text(keys)
  expect becomes_true(1s, () => screen(program).contains(expected))
}

test "at a terminal, commands are completed and recalled" {
  with_desktop(() => {
    copy_text("KJFK 10SM\nKLAX 3SM")
    program = start_command("PAGER=", has_terminal: true)
    press(program, "", "metar>")
    press(program, "go\t", "metar> goto")
    press(program, " kl\t\r", "Report 2 of 2: KLAX")
    press(program, "nonsense\u{3}", "nonsense")
    press(program, "\u{1b}[A", "metar>")
    expect becomes_true(1s, () => screen(program).count("goto") == 2)
    program.type_text("\u{3}\u{4}")
    expect program.wait_for_exit(1s) == 0
  })
}

test "a pager that fails doesn't end the session" {
  with_desktop(() => {
    copy_text("KJFK 10SM")
    Exec.register("/bin/sh", Script { code: 1, steps: [:read_to_end] })
    program = start_command("PAGER=more", has_terminal: true)
    press(program, each("show\r", "below 1000 3SM\r"), "The pager failed")
    press(program, "help\r", "list the reports")
    program.type_text("quit\r")
    expect program.wait_for_exit(1s) == 0
  })
}

test "with no less, a page is only shown if PAGER is set, even to nothing" {
  (setting, answer) =
    each(("", "The pager failed: the pager didn't start"), ("PAGER=", "1  KJFK  071251Z  VFR"))
  with_desktop(() => {
    copy_text(clear_day)
    program = start_command(setting, has_terminal: true)
    press(program, "list\r", answer)
    press(program, "help\r", "list the reports")
  })
}

test "reports can be pasted in, up to a full stop or the end of the input" {
  with_desktop(() => {
    output = run_command("", input: "paste\nKJFK 1\n  1/2SM\n.\nlist\npaste\nEGLL\nEGKK").stdout
    expect output.contains(
      "Read 1 report, with 0 flagged groups.\n"
        + "1  KJFK  no time  IFR or worse   -          1 1/2SM\n"
    )
    expect output.ends_with("Read 2 reports, with 0 flagged groups.\n")
  })
}

test "a pasted text is read just as the same text on the clipboard is" {
  text = "KJFK 1\r\n  1/2SM RMK A.\n .\n..\n\n  BR=KLAX é\nquit\n"
  with_desktop(() => {
    copy_text(text)
    output = run_command("", input: "show all\npaste\n{text}.\nshow all\n").stdout
    (copied, some(pasted)) = output.replace(hint, "").cut_text("Paste the reports") else {
      panic("there was no prompt to paste")
    }

    expect copied.starts_with("Read 5 reports") and pasted.cut('\n').1 == copied
  })
}

test "a paste over the limit is refused whole, and none of it is taken for a command" {
  with_desktop(() => {
    copy_text("KJFK")
    longest = "EGLL".pad_end(999_999) + "\n"
    result = run_command("", input: "paste\n{longest}quit\n.\nlist\npaste\n{longest}.\nlist\n")
    expect result.stderr
      == "The copied text is longer than 1,000,000 bytes, so none of it was read.\n"
    expect result.stdout.lines().filter(line => line.starts_with("1 ")) == [
      "1  KJFK  no time  unknown        -          -",
      "1  EGLL  no time  unknown        -          -",
    ]
  })
}

test "a piped paste has the same limit as the clipboard, whatever ends its lines" {
  with_desktop(() => {
    over = run_command("", input: "paste\n{"EGLL".pad_end(999_999)}\r\n.\r\n")
    expect over.stderr.ends_with("longer than 1,000,000 bytes, so none of it was read.\n")
    within = run_command("", input: "paste\n{"EGLL".pad_end(1_000_000)}")
    expect within.stdout.ends_with("Read 1 report, with 0 flagged groups.\n")
  })
}

// Starts the program at a terminal, and runs the scene once `paste` is waiting for text.
fn at_paste_prompt(scene: fn(HostProcess)) {
  with_desktop(() => {
    program = start_command("PAGER=", has_terminal: true)
    press(program, "paste\r", "paste>")
    scene(program)
  })
}

test "at a terminal, a paste of several lines is read, and Ctrl-C abandons one" {
  at_paste_prompt(program => {
    press(program, bracketed("KJFK 10SM\rKLAX 3SM\r") + ".\r", "Read 2 reports")
    press(program, "paste\rEGLL\r", "paste> EGLL")
    press(program, "\u{3}list\r", "2  KLAX")
    program.type_text("quit\r")
    expect program.wait_for_exit(1s) == 0
  })
}

test "at a terminal, reports that are pasted one at a time stay apart" {
  at_paste_prompt(program => {
    press(program, bracketed("KJFK RMK AO2\r"), "AO2")
    press(program, bracketed("KLAX 18/19\r") + "\r.\r", "Read 2 reports, with 1 flagged")
  })
}

test "at a terminal that sends a paste as keys, a tab is still a space" {
  at_paste_prompt(program => {
    press(program, "KJFK 1\t1/2SM\r\tBR\r.\r", "Read 1 report, with 0 flagged")
  })
}

// Sends the text as tmux does, with no marks around it, and waits for the command's answer.
fn expect_after_keys(text: [u8], command: Str, answers: [Str]) {
  at_paste_prompt(program => {
    program.type_bytes(text)
    program.type_text(".\r{command}\r")
    for answer in answers {
      expect becomes_true(1s, () => screen(program).contains(answer))
    }
  })
}

test "in a paste that arrives as keys, CR LF and CR CR LF each end one line" {
  ending = each("\r\n", "\r\r\n")
  text = "KDEN 071253Z 00000KT 10SM{ending}     OVC002 M06/M06 A3011{ending}"
  expect_after_keys(text, "list", [
    "Read 1 report,",
    "KDEN  071253Z  LIFR           200 ft     10SM",
  ])
}

test "in a paste that arrives as keys, a vertical tab, a form feed or U+0085 ends a line" {
  text = "{clear_day} RMK AO2{each("\u{b}", "\u{c}", "\u{85}")}{denver}\r"
  expect_after_keys(text, "show", ["Report 1 of 2: KJFK\n{clear_day} RMK AO2\nVFR"])
}

test "in a paste that arrives as keys, a byte that isn't UTF-8 becomes U+FFFD" {
  text = concat(["KJFK 071251Z 27010KT 2", [0xbd], "SM ", [0x96], "RA OVC040 18/12 A2992\r"])
  expect_after_keys(text, "show", [
    "unknown: ceiling 4,000 feet, no visibility found",
    "! 2\u{fffd}SM           CORRUPT",
    "! \u{fffd}RA            UNKNOWN",
  ])
}

test "at the paste prompt, the cursor keys and Ctrl-D edit the line" {
  keys = each("KJFK 1SM\u{1b}[D\u{1b}[D0\r", "XKJFK 10SM\u{1b}[H\u{4}\r")
  expect_after_keys(keys, "show", ["Report 1 of 1: KJFK\nKJFK 10SM\n"])
}

test "at the paste prompt, Ctrl-U is text" {
  expect_after_keys("KJFK 10SM\u{15}\r", "show", ["! 10SM\u{fffd}          UNKNOWN"])
}
