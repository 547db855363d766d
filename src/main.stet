// Explains each report on standard input.
import io
import ./batch
import ./view

fn main() -> u8 {
  copied = io.read_stdin() catch e { return io.report(1, "metar: {e}") }
  reports = batch.parse(copied.utf8_lossy()) catch _ { return io.report(1, "metar: too long") }
  for index in 0..reports.size { Console.print(view.explanation(reports, index)) }
  0
}
