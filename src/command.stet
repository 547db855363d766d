// The commands that the user types.
import extra/term_ui { Completions }
import ./minimums { Minimums }

pub table Verb | operand: Str      | purpose: Str {
  read         | ""                | "read the copied text again"
  paste        | ""                | "paste the reports here, instead of using the clipboard"
  list         | ""                | "list the reports"
  show         | "[N|all]"         | "explain the current report, report N or all of them"
  next         | ""                | "explain the next report"
  previous     | ""                | "explain the report before"
  goto         | "STATION"         | "explain a station's reports"
  flagged      | ""                | "show only the flagged groups"
  below        | "FEET VISIBILITY" | "list the reports that may be below these minimums"
  help         | ""                | "show these commands"
  quit         | ""                | "leave"
}

// What to look at, among the reports that have been read.
pub type Request =
  | list
  | current
  | number(Int)
  | next
  | previous
  | station(Text)
  | every_report
  | flagged
  | below(Minimums)

pub type Command = read | paste | look(Request) | help | quit

// Why a command wasn't carried out.
pub data Refusal { message: Text }

// Returns none for a blank line.
pub fn parse(line: Str) -> Command? {
  lowered = line.lower_ascii()
  words = lowered.words().list()
  name = try words.first()
  verb = Verb.from_name(name)
    else fail Refusal { message: "There's no such command. Type help to see them." }

  match (verb, words[1..]) {
    (:read, []) => :read
    (:paste, []) => :paste
    (:list, []) => :look(:list)
    (:show, []) => :look(:current)
    (:show, ["all"]) => :look(:every_report)
    (:show, [number]) => :look(:number(number.parse_digits(10) else fail misuse(verb)))
    (:next, []) => :look(:next)
    (:previous, []) => :look(:previous)
    (:goto, [station]) => :look(:station(station.upper_ascii()))
    (:flagged, []) => :look(:flagged)
    (:below, [feet, ..]) =>
      :look(:below(Minimums.parse(feet, words[2..].join(" ")) else fail misuse(verb)))
    (:help, []) => :help
    (:quit, []) => :quit
    else => fail misuse(verb)
  }
}

// Offers the commands, or after "goto" the stations, that start with the word being typed.
pub fn complete(typed: Str, stations: [Text]) -> Completions {
  (before, word) = match typed.cut_last(' ') {
    (start, some(last)) => (start.trim().lower_ascii(), last)
    (only, none) => ("", only)
  }

  candidates = match before[..] {
    "" => Verb.all.map(verb => "{verb.name}").filter(name => name.starts_with(word.lower_ascii()))
    "goto" => stations.filter(station => station.starts_with(word.upper_ascii()))
    else => []
  }

  Completions { start: typed.size - word.size, candidates }
}

pub fn help() -> Text {
  Verb.all.map(verb => "  {verb.usage().pad_end(23)}{verb.purpose}").join("\n")
}

const below_hint = ", as in below 1000 3SM. FEET is from 0 to {minimums.max_feet}, "
  + "and VISIBILITY is a plain distance such as 1 1/2SM or 0800."

fn misuse(verb: Verb) -> Refusal {
  Refusal { message: "Usage: {verb.usage()}{if verb == :below { below_hint } else { "" }}" }
}

fn Verb.usage(self) -> Text {
  if @operand.is_empty() { @name } else { "{@name} {@operand}" }
}
