// A group of a report, and what it was read as.

pub table Kind  | label: Str {
  report_type   | "Type"
  correction    | "Status"
  station       | "Station"
  time          | "Time"
  status        | "Status"
  wind          | "Wind"
  visibility    | "Visibility"
  runway_range  | "Runway range"
  weather       | "Weather"
  cloud         | "Clouds"
  temperature   | "Temperature"
  pressure      | "Pressure"
  trend         | "Forecast"
  remarks_start | "Remarks"
  remark        | "Remarks"
  maintenance   | "Status"
}

// Why a group was rejected.
pub type Problem = corrupt(reason: Text) | ambiguous(one: Text, other: Text) | unknown

pub type Reading = accepted(kind: Kind, meaning: Text) | rejected(Problem)

pub data Group { text: Text, reading: Reading }

pub fn Problem.label(self) -> Str {
  match self {
    :corrupt(_) => "CORRUPT"
    :ambiguous(_, _) => "AMBIGUOUS"
    :unknown => "UNKNOWN"
  }
}

pub fn Problem.explanation(self) -> Text {
  match self {
    :corrupt(reason) => reason
    :ambiguous(one, other) => "could be {one}, or {other}"
    :unknown => "doesn't have the form of any group that this program reads"
  }
}

pub fn Group.is_flagged(self) -> Bool { @reading is :rejected(_) }

// This is none for a rejected group.
pub fn Group.kind(self) -> Kind? {
  if @reading is :accepted(kind, _) { kind } else { none }
}
