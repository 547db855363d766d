// Prints the groups of each report on standard input.
import io
import ./batch

fn main() {
  for report in batch.parse(io.read_stdin().utf8_lossy()) {
    Console.print(report.groups.map(group => group.text).join(" | "))
  }
}
