// Prints the groups of each report on standard input.
import io
import ./tokens

fn main() {
  io.each_stdin_line(line => Console.print(tokens.split(line.utf8_lossy()).join(" | ")))
}
