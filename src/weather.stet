// Weather groups, such as +TSRA: a qualifier, a descriptor and the phenomena, in that order.
import ./group { Problem }

table Qualifier | code: Str {
  light         | "-"
  heavy         | "+"
  nearby        | "VC"
  recent        | "RE"
}

// `describes` lists the phenomena that may come straight after the descriptor.
table Descriptor | code: Str | describes: Str {
  shallow        | "MI"      | "FG"
  partial        | "PR"      | "FG"
  patches        | "BC"      | "FG"
  drifting       | "DR"      | "DU SA SN"
  blowing        | "BL"      | "DU SA SN PY"
  showers        | "SH"      | "RA SN PL GR GS UP"
  thunderstorm   | "TS"      | "DZ RA SN PL GR GS UP"
  freezing       | "FZ"      | "DZ RA FG UP"
}

table Phenomenon | code: Str | words: Str                   | is_precipitation: Bool {
  drizzle        | "DZ"      | "drizzle"                    | true
  rain           | "RA"      | "rain"                       | true
  snow           | "SN"      | "snow"                       | true
  snow_grains    | "SG"      | "snow grains"                | true
  ice_crystals   | "IC"      | "ice crystals"               | true
  ice_pellets    | "PL"      | "ice pellets"                | true
  hail           | "GR"      | "hail"                       | true
  small_hail     | "GS"      | "small hail or snow pellets" | true
  unidentified   | "UP"      | "unidentified precipitation" | true
  mist           | "BR"      | "mist"                       | false
  fog            | "FG"      | "fog"                        | false
  smoke          | "FU"      | "smoke"                      | false
  ash            | "VA"      | "volcanic ash"               | false
  dust           | "DU"      | "dust"                       | false
  sand           | "SA"      | "sand"                       | false
  haze           | "HZ"      | "haze"                       | false
  spray          | "PY"      | "spray"                      | false
  whirls         | "PO"      | "dust or sand whirls"        | false
  squalls        | "SQ"      | "squalls"                    | false
  funnel_cloud   | "FC"      | "funnel cloud"               | false
  sandstorm      | "SS"      | "sandstorm"                  | false
  duststorm      | "DS"      | "duststorm"                  | false
}

type Weather { qualifier: Qualifier?, descriptor: Descriptor?, phenomena: List<Phenomenon> }

pub fn explain(text: Str) -> Text? {
  claim if succeeds and result is not none { is_sound(text) }

  if text == "//" { return "not observed" }
  if text == "+FC" { return "tornado or waterspout" }

  weather = try parse(text)
  if weather.fault() is some(reason) { fail Problem.corrupt(reason) }
  weather.meaning()
}

// Returns none unless the text starts as weather does.
fn parse(text: Str) -> Weather? {
  claim if succeeds and result is some(weather) {
    spelling(weather) == text
      and has_no_repeat(weather.phenomena)
      and (weather.descriptor is not none or weather.phenomena.size > 0)
  }

  qualifier = Qualifier.all.first_where(each => text.starts_with(each.code))
  var rest = text.trim_prefix(qualifier?.code else "")
  descriptor = Descriptor.all.first_where(each => rest.starts_with(each.code))
  rest = rest.trim_prefix(descriptor?.code else "")

  var phenomena = List<Phenomenon>()
  while Phenomenon.all.first_where(each => rest.starts_with(each.code)) is some(phenomenon) {
    invariant (qualifier?.code else "").bytes
        + (descriptor?.code else "").bytes
        + codes(phenomena)
        + rest.bytes
      == text

    if phenomena.has(phenomenon) { fail Problem.corrupt("{phenomenon.code} is given twice") }
    phenomena.push(phenomenon)
    rest = rest.trim_prefix(phenomenon.code)
  }

  if descriptor is none and phenomena.is_empty() { return none }
  if not rest.is_empty() {
    fail Problem.corrupt(
      "starts as weather, but {rest.first_chars(2)} isn't a code that can come next"
    )
  }

  Weather { qualifier, descriptor, phenomena }
}

// Says why these codes can't make one group, if they can't.
fn Weather.fault(self) -> Text? {
  if @phenomena.size > 1 and not @phenomena.all(each => each.is_precipitation) {
    return "only kinds of precipitation can share a group"
  }

  if @descriptor is some(descriptor) {
    if @phenomena.first() is some(first) {
      if not descriptor.describes.words().has(first.code) {
        return "{descriptor.code} can't describe {first.words}"
      }
    } else if not (descriptor is :thunderstorm
        or (descriptor is :showers and @qualifier == :nearby)) {
      return "{descriptor.code} needs the weather that it describes after it"
    }
  }

  if @qualifier is some(:light | :heavy) and not @has_intensity() {
    return "only precipitation, sandstorms and duststorms are light or heavy"
  }

  none
}

fn Weather.has_intensity(self) -> Bool {
  @phenomena.any(each => each.is_precipitation or each is :sandstorm | :duststorm)
}

fn Weather.meaning(self) -> Text {
  (intensity, suffix) = match @qualifier {
    some(:light) => ("light ", "")
    some(:heavy) => ("heavy ", "")
    some(:nearby) => ("", " in the vicinity")
    some(:recent) => ("", " since the last report, but not now")
    none => (if @is_moderate() { "moderate " } else { "" }, "")
  }

  what = @phenomena.map(each => each.words).join(" and ")
  described = match @descriptor {
    none => "{intensity}{what}"
    some(:shallow) => "shallow {what}"
    some(:partial) => "{what} over part of the airport"
    some(:patches) => "patches of {what}"
    some(:drifting) => "{intensity}low drifting {what}"
    some(:blowing) => "{intensity}blowing {what}"
    some(:freezing) => "{intensity}freezing {what}"
    some(:showers) => if what.is_empty() { "showers" } else { "{intensity}showers of {what}" }
    // The intensity is the precipitation's, and says nothing about the storm.
    some(:thunderstorm) => if what.is_empty() {
      "thunderstorm"
    } else {
      "thunderstorm with {intensity}{what}"
    }
  }

  described + suffix
}

// Whether having no sign means "moderate". Some precipitation is never given an intensity.
fn Weather.is_moderate(self) -> Bool {
  @descriptor is not some(:drifting | :blowing)
    and @phenomena.any(each => each is :drizzle | :rain | :snow | :snow_grains | :ice_pellets)
}

// The whole text spells out codes that go together.
pub spec fn is_sound(text: [u8]) -> Bool {
  text is "//" | "+FC"
    or any weather: Weather { spelling(weather) == text and goes_together(weather) }
}

// Weather is told from most other groups by its second byte.
pub proof fn second_byte_is_a_letter(text: [u8]) {
  require is_sound(text)
  claim text == "//" or (text.size >= 2 and 'A' <= text[1] <= 'Z')
}

spec fn spelling(weather: Weather) -> [u8] {
  (weather.qualifier?.code else "").bytes
    + (weather.descriptor?.code else "").bytes
    + codes(weather.phenomena)
}

spec fn codes(phenomena: [Phenomenon]) -> [u8] { phenomena.flat_map(each => each.code.bytes) }

// Which phenomena a descriptor can describe is left to the tests.
spec fn goes_together(weather: Weather) -> Bool {
  phenomena = weather.phenomena
  has_no_repeat(phenomena)
    and (phenomena.size <= 1 or every each in phenomena { each.is_precipitation })
    and (phenomena.size > 0
      or weather.descriptor == :thunderstorm
      or (weather.descriptor == :showers and weather.qualifier == :nearby))
    and (weather.qualifier is not some(:light | :heavy)
      or any each in phenomena { each.is_precipitation or each is :sandstorm | :duststorm })
}

spec fn has_no_repeat(phenomena: [Phenomenon]) -> Bool {
  every at, each in phenomena { not phenomena[..at].has(each) }
}
