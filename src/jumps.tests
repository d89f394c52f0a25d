import random { Rng }
import ./repeats { order_played }
import ./sheet

test "a jump is refused, whether it's a sound or only words" {
  jump = each(
    "<sound dacapo='yes'/>",
    "<sound tocoda='c'/>",
    sheet.direction("", "<sound dalsegno='s'/>"),
    sheet.direction("<words>D. S. al Coda</words>"),
    sheet.direction("<words>Da capo</words>"),
  )
  expect order_played([jump]) == "measure 1: da capo, dal segno and coda jumps can't be imported"
  expect order_played([sheet.direction("<words>dolce</words>", "<sound dacapo='no' fine='yes'/>")])
    == "A"
}

// The text between bars goes into `words` of its own.
fn is_refused_as_jump(runs: Str) -> Bool {
  words = runs.split('|').map(run => "<words>{run}</words>").join("")
  found = order_played([sheet.rest(6), sheet.rest(6) + sheet.direction(words)])
  expect found is "AB" | "measure 2: da capo, dal segno and coda jumps can't be imported"
  found != "AB"
}

test is_refused_as_jump {
  "Da&#160;Capo"    => true
  "Da |Capo"        => true
  "Da&#160;|Capo"   => true
  "Menuetto D.C."   => true
  "Menuetto D.C"    => true
  "Menuetto |D.|C." => true
  "Menuetto|D.C."   => true
  "D.C al Fine"     => true
  "DS al Coda"      => true
  "(D.C. al Fine)"  => true
  "D. S. Miller"    => true
  "m.d. solo"       => false
  "soft chords"     => false
  "pieds|"          => false
  "D. Scarlatti"    => false
  "molto coda-like" => false
}

const jump_names = ["dacapo", "dalsegno", "tocoda", "dc", "ds"]
const fillers = [".", " ", "\t", "\n", "\u{a0}", "\u{2009}", "\u{202f}", "\u{3000}", "\u{200b}"]
const letters = ["a", "D", "s", "C", "é", "ß", "я"]
const signs = ["(", ")", ",", "-", "2", "»", "𝄋"]

// A jump's name, now and then with a slip in it, among other characters.
fn any_wording(edit rng: Rng) -> List<Text> {
  others =
    fillers.map(each => copy each) + letters.map(each => copy each) + signs.map(each => copy each)
  var chars = List<Text>()
  for _ in 0..rng.below(3) { chars.push(others[rng.below(others.size)]) }
  for letter in jump_names[rng.below(jump_names.size)].chars {
    chars.push(if rng.below(2) == 0 { "{letter}" } else { "{letter}".upper_ascii() })
    while rng.below(3) == 0 { chars.push(fillers[rng.below(fillers.size)]) }
    if rng.below(12) == 0 { chars.push(others[rng.below(others.size)]) }
  }

  for _ in 0..rng.below(3) { chars.push(others[rng.below(others.size)]) }
  chars
}

// Tries every stretch of the characters.
fn plain_is_jump(chars: [Text]) -> Bool {
  is_letter = chars.map(char => letters.has(char) or char[0].is_letter())
  for start in 0..chars.size {
    for end in start + 1..=chars.size {
      name = chars[start..end].filter(char => not fillers.has(char)).join("").lower_ascii()
      is_apart = is_letter.get(start - 1) != true and is_letter.get(end) != true
      if jump_names.has(name) and is_apart { return true }
    }
  }

  false
}

test "words are a jump just if one's name stands in them, singly or joined" (seed: u64) {
  var rng = random.new(seed)
  chars = any_wording(edit rng)
  var runs: List<List<Text>> = [[]]
  for char in chars {
    if rng.below(4) == 0 { runs.push([]) }
    runs[runs.size - 1].push(char)
  }

  between = each("", "</direction-type><direction-type>")
  words = runs.map(run => "<words>{run.join("")}</words>").join(between)
  is_jump = plain_is_jump(chars) or runs.any(run => plain_is_jump(run))
  expect order_played([sheet.direction(words)])
    == if is_jump {
      "measure 1: da capo, dal segno and coda jumps can't be imported"
    } else {
      "A"
    }
}
