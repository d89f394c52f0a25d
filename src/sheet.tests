// Writes MusicXML for tests.

// Each measure is on a line of its own, and has that line's number. A quarter note lasts 6.
pub fn piece(measures: [Str]) -> Text {
  var text = "<score-partwise><part>"
  for i, measure in measures {
    opening = if i == 0 { divisions("6") } else { "" }
    text.add("<measure number='{i + 1}'>{opening}{measure}</measure>\n")
  }

  text + "</part></score-partwise>"
}

pub fn divisions(count: Str) -> Text { "<attributes><divisions>{count}</divisions></attributes>" }

// `key` is a step, an octave and any alteration, as in C4 or B3-1.
pub fn note(key: Str, duration: Int = 6, more: Str = "") -> Text {
  alter = if key.size > 2 { "<alter>{key[2..]}</alter>" } else { "" }
  written = "<pitch><step>{key[..1]}</step>{alter}<octave>{key[1..2]}</octave></pitch>"
  "<note>{written}<duration>{duration}</duration>{more}</note>"
}

pub fn rest(duration: Int) -> Text { "<note><rest/><duration>{duration}</duration></note>" }

pub fn backup(duration: Int) -> Text { "<backup><duration>{duration}</duration></backup>" }

pub fn forward(duration: Int) -> Text { "<forward><duration>{duration}</duration></forward>" }

pub fn voice(number: Int) -> Text { "<voice>{number}</voice>" }

pub fn tempo(beats_a_minute: Str) -> Text { "<sound tempo='{beats_a_minute}'/>" }

pub fn staff(number: Int) -> Text { "<staff>{number}</staff>" }

pub fn direction(signs: Str, more: Str = "") -> Text {
  "<direction><direction-type>{signs}</direction-type>{more}</direction>"
}

pub fn dynamic(name: Str, more: Str = "") -> Text {
  direction("<dynamics><{name}/></dynamics>", more)
}

pub fn barline(location: Str, signs: Str) -> Text {
  "<barline location='{location}'>{signs}</barline>"
}

pub fn ending(numbers: Str, kind: Str) -> Text { "<ending number='{numbers}' type='{kind}'/>" }

pub fn backward_sign(times: Str) -> Text {
  "<repeat direction='backward'{if times.is_empty() { "" } else { " times='{times}'" }}/>"
}

pub const forward_sign = "<repeat direction='forward'/>"
pub const chord = "<chord/>"
pub const tie_start = "<tie type='start'/>"
pub const tie_stop = "<tie type='stop'/>"
