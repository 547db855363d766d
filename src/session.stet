// The reports that have been read, and the user's place in them.
import printf
import ./batch
import ./command { Refusal, Request }
import ./report { Report }
import ./spacing
import ./view

// `current` is the index of the report that was shown last.
pub type Session { reports: List<Report> = [], current: Size? = none }
  claim if @current is some(index) { index < @reports.size }

pub fn Session.new() -> Session { Session {} }

// Replaces the reports with those in this text, and sums them up.
pub fn Session.load(edit self, copied: Str) -> Text {
  // Text over the limit is refused, and no part of a refused text replaces the reports.
  claim if copied.size > 1_000_000 { fails }
  claim if fails { identical(self, old self) }

  // Any other text that has a word is accepted, and all of its words are kept, once and in order.
  claim if copied.size <= 1_000_000 and spacing.copied_words(copied).size > 0 { succeeds }
  claim if succeeds { batch.words_in(@reports) == spacing.copied_words(copied) }
  claim if succeeds {
    batch.parse(copied) returns _ and @reports == batch.parse(copied) and @current is none
  }

  reports = batch.parse(copied) catch batch.TooLong(_) { fail too_long() }
  if reports.is_empty() {
    fail Refusal { message: "The copied text has no reports in it." }
  }

  self = Session { reports }
  flags = @reports.flat_map(report => report.flagged_groups()).size
  "Read {@reports.size.with_noun("report", "reports")}, "
    + "with {flags.with_noun("flagged group", "flagged groups")}."
}

pub fn too_long() -> Refusal {
  limit = batch.max_bytes.with_commas()
  Refusal { message: "The copied text is longer than {limit} bytes, so none of it was read." }
}

// Lists each station once.
pub fn Session.stations(self) -> List<Text> {
  Set.of(@reports.filter_map(report => report.station()).map(code => "{code}")).keys()
}

// Returns the page that answers the request.
pub fn Session.look(edit self, request: Request) -> Text {
  if @reports.is_empty() {
    fail Refusal { message: "No reports have been read. Copy some, and type read." }
  }

  match request {
    :list => view.listing(@reports)
    :every_report =>
      List.filled_by(@reports.size, index => view.explanation(@reports, index)).join("\n")
    :flagged => {
      page = view.flagged(@reports)
      if page.is_empty() { "No group is flagged.\n" } else { page }
    }
    :below(minimums) => view.below(@reports, minimums)
    :current => @go_to(@current else 0)
    :number(number) => {
      if not (1 <= number <= @reports.size) {
        fail Refusal { message: "The reports are numbered from 1 to {@reports.size}." }
      }

      @go_to(number - 1)
    }
    :next => {
      index = if @current is some(shown) { shown + 1 } else { 0 }
      if index == @reports.size { fail Refusal { message: "There's no next report." } }
      @go_to(index)
    }
    :previous => {
      index = @current else 0
      if index == 0 { fail Refusal { message: "There's no previous report." } }
      @go_to(index - 1)
    }
    :station(code) => @go_to_station(code)
  }
}

fn Session.go_to(edit self, index: Size) -> Text {
  require index < @reports.size

  @current = index
  view.explanation(@reports, index)
}

// Shows them all, since the first of a station's reports may not be its latest.
fn Session.go_to_station(edit self, code: Str) -> Text {
  var pages = List<Text>()
  for index in 0..@reports.size {
    if @reports[index].station() == code {
      @current = index
      pages.push(view.explanation(@reports, index))
    }
  }

  if pages.is_empty() {
    fail Refusal { message: "No report is from {printf.replace_control_chars(code)}." }
  }

  pages.join("\n")
}
