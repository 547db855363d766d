import ./helpers { explained, verdict }

test "winds" {
  expect explained("27015KT") == "Wind: from 270 degrees true at 15 knots"
  expect explained("01008G21KT") == "Wind: from 010 degrees true at 8 knots, gusting to 21"
  expect explained("360105G130KT") == "Wind: from 360 degrees true at 105 knots, gusting to 130"
  expect explained("18004MPS") == "Wind: from 180 degrees true at 4 meters per second"
  expect explained("18020KMH") == "Wind: from 180 degrees true at 20 kilometers per hour"
  expect explained("240P99KT") == "Wind: from 240 degrees true at more than 99 knots"
  expect explained("24099GP99KT")
    == "Wind: from 240 degrees true at 99 knots, gusting to more than 99"
  expect explained("VRB03KT") == "Wind: variable direction, at 3 knots"
  expect explained("///05KT") == "Wind: direction not measured, at 5 knots"
  expect explained("00000KT") == "Wind: calm"
  expect explained("/////KT") == "Wind: not measured"
  expect explained("350V040") == "Wind: direction varying between 350 and 040 degrees true"
}

test "a wind of 1 is singular" {
  expect explained("27001KT") == "Wind: from 270 degrees true at 1 knot"
  expect explained("27001MPS") == "Wind: from 270 degrees true at 1 meter per second"
  expect explained("27001KMH") == "Wind: from 270 degrees true at 1 kilometer per hour"
}

test "winds that can't be right" {
  expect explained(each("37010KT", "300V370")) == "CORRUPT: a direction of 370 degrees is past 360"
  expect explained("27510KT")
    == "CORRUPT: directions are given in tens of degrees, and 275 isn't one"
  expect explained("27020G20KT") == "CORRUPT: a gust of 20 isn't above the steady speed of 20"
  expect explained("27020G12KT") == "CORRUPT: a gust of 12 isn't above the steady speed of 20"
}

test "damaged winds" {
  text = each("KT", "2701KT", "270010KT", "2701000KT", "27O10KT", "27010GKT", "270+5KT", "27é10KT")
  expect explained(text) == "CORRUPT: {malformed}"
}

test "a speed with the direction of a calm" {
  expect explained("00005KT")
    == "AMBIGUOUS: could be a calm (00000), or a wind from the north (360)"
}

fn is_in_tens(direction: Str) -> Bool { direction <= "360" and direction.ends_with("0") }

fn plural(speed: Int) -> Str {
  if speed == 1 { "" } else { "s" }
}

// Each speed as it's written, from 00 to 999.
fn speeds() -> List<Text> { List.filled_by(1000, speed => speed.zero_pad(2)) }

test "every direction with every speed" {
  written = speeds()
  for degrees in 0..1000 {
    direction = degrees.zero_pad(3)
    for knots, speed in written {
      expect verdict("{direction}{speed}KT")
        == if degrees == 0 {
          if knots == 0 { "Wind: calm" } else { "AMBIGUOUS" }
        } else if is_in_tens(direction) {
          "Wind: from {direction} degrees true at {knots} knot{plural(knots)}"
        } else {
          "CORRUPT"
        }
    }
  }
}

test "every speed with every gust" {
  written = speeds()
  for knots, speed in written {
    for peak, gust in written {
      expect explained("270{speed}G{gust}KT")
        == if peak > knots {
          "Wind: from 270 degrees true at {knots} knot{plural(knots)}, gusting to {peak}"
        } else {
          "CORRUPT: a gust of {peak} isn't above the steady speed of {knots}"
        }
    }
  }
}

test "every speed in each unit, with each sort of direction, bound and gust" {
  (direction, from) = each(
    ("090", "from 090 degrees true"),
    ("VRB", "variable direction,"),
    ("///", "direction not measured,"),
  )
  (unit, noun, rate) =
    each(("KT", "knot", ""), ("MPS", "meter", " per second"), ("KMH", "kilometer", " per hour"))
  (bound, bound_words) = each(("", ""), ("P", "more than "))
  for value, speed in speeds() {
    start = "{direction}{bound}{speed}"
    steady = "Wind: {from} at {bound_words}{value} {noun}{plural(value)}{rate}"
    expect verdict("{start}{unit}") == steady
    expect verdict("{start}G50{unit}")
      == if value < 50 { "{steady}, gusting to 50" } else { "CORRUPT" }
    expect verdict("{start}GP99{unit}")
      == if value <= 99 { "{steady}, gusting to more than 99" } else { "CORRUPT" }
  }
}

test "every pair of directions that a wind varies between" {
  directions = List.filled_by(1000, degrees => degrees.zero_pad(3))
  for first in directions {
    for second in directions {
      expect verdict("{first}V{second}")
        == if is_in_tens(first) and is_in_tens(second) {
          "Wind: direction varying between {first} and {second} degrees true"
        } else {
          "CORRUPT"
        }
    }
  }
}

test "the reason for every rejected direction gives its number" {
  for degrees in 0..1000 {
    direction = degrees.zero_pad(3)
    if is_in_tens(direction) { continue }
    reason = if degrees > 360 {
      "CORRUPT: a direction of {degrees} degrees is past 360"
    } else {
      "CORRUPT: directions are given in tens of degrees, and {degrees} isn't one"
    }

    for text in ["{direction}10KT", "{direction}V090", "090V{direction}"] {
      expect explained(text) == reason
    }
  }
}
