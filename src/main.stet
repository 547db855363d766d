// Prints the groups of each report on standard input.
import io
import ./report { Report }

fn main() {
  io.each_stdin_line(line => {
    Console.print(Report.parse(line.utf8_lossy()).groups.map(group => group.text).join(" | "))
  })
}
