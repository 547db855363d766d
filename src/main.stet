// Reads the reports on the clipboard, and then answers commands about them.
must only panic explicitly

import cli
import io
import user
import ./batch
import ./command { Command, Refusal }
import ./keyboard { Keyboard }
import ./session { Session }

// Spells out the aviation weather reports (METAR and SPECI) that are on the clipboard. Once it has
// started, type help to see its commands.
data Options {}

Options is cli.Cli

fn main() -> u8 {
  _ = cli.read<Options>("metar") catch e { return cli.report(e) }
  converse() catch e { return io.report(1, "metar: {e}") }
  0
}

fn converse() {
  var reports = Session.new(), input = Keyboard.new()
  obey(:read, edit reports, edit input) catch Refusal(refusal) { io.print_error(refusal.message) }
  Console.print("Type help to see the commands.")

  while input.read_command(start => command.complete(start, reports.stations())) is some(line) {
    {
      typed = command.parse(line) else continue
      if typed is :quit { return }
      obey(typed, edit reports, edit input)
    } catch Refusal(refusal) {
      io.print_error(refusal.message)
    }
  }
}

fn obey(typed: Command, edit reports: Session, edit input: Keyboard) {
  match typed {
    :read => Console.print(reports.load(read_clipboard()))
    :paste => if read_pasted(edit input) is some(text) { Console.print(reports.load(text)) }
    :look(request) => page(reports.look(request))
    :help => Console.print(command.help())
    :quit => {}
  }
}

fn read_clipboard() -> Text {
  match user.any_paste(batch.max_bytes) {
    :pasted(text) => text
    :empty => fail Refusal { message: "There's no text on the clipboard." }
    :too_large => fail session.too_long()
    :unavailable => fail Refusal {
      message: "The clipboard can't be read. Type paste to paste the reports here.",
    }
  }
}

fn read_pasted(edit input: Keyboard) -> Text? {
  Console.print("Paste the reports, and then type a full stop on a line by itself.")
  input.read_block(batch.max_bytes) catch keyboard.BlockError(reason) {
    fail match reason {
      :too_long => session.too_long()
      :line_cut_short => Refusal {
        message: "This terminal cuts lines at {keyboard.max_plain_line_bytes.with_commas()} bytes, "
          + "and the text has one that long, so none of it was read.",
      }
    }
  }
}

// A pager that fails, or is ended by Ctrl-C, doesn't end the session.
fn page(text: Str) {
  user.any_pager(add => add(text)) catch e { fail Refusal { message: "The pager failed: {e}" } }
}
