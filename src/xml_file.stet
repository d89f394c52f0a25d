// Reads XML into a tree, and refuses it if it's broken. A DOCTYPE is passed over, so nothing is
// fetched, and the only entities are XML's own.
import scan { LineIndex, Scanner }
import ./lines { Mistake }

pub data Element {
  name: Text,
  line: Int,
  attributes: Map<Text, Text> = Map(),
  full_text: Text = "",  // what's directly inside it
  children: List<Element> = [],
}

// Without the blanks around it.
pub fn Element.text(self) -> Str { @full_text.trim() }

pub fn Element.attribute(self, name: Str) -> Str? { (try @attributes.get(name)).trim() }

pub fn Element.child(self, name: Str) -> read Element? {
  @children.first_where(child => child.name == name)
}

pub fn Element.has(self, name: Str) -> Bool { @child(name) is not none }

pub fn Element.text_of(self, name: Str) -> Str? { (try @child(name)).text() }

pub fn Element.mistake(self, message: Str) -> Mistake { Mistake { line: @line, message } }

pub fn Element.expected(self, wanted: Str, found: Str) -> Mistake {
  @mistake("expected {wanted}, but found \"{found}\"")
}

pub fn Element.required(self, name: Str) -> read Element {
  @child(name) else fail @mistake("<{@name}> has no <{name}>")
}

// Returns the root.
pub fn parse(bytes: [u8]) -> Element {
  text = decode(bytes)
  read_document(text.trim_prefix("\u{feff}")) catch e {
    fail match e {
      scan.ParseError(error) => Mistake { line: error.line, message: "broken XML: {error.message}" }
      TooDeep(_) => Mistake { line: none, message: "elements are nested more than 256 deep" }
    }
  }
}

// All that matters in a piece is in ASCII, so Latin-1 can stand in for any encoding that extends
// it.
fn decode(bytes: [u8]) -> Text {
  if bytes is [0xff, 0xfe, ..] | [0xfe, 0xff, ..] and bytes.size % 2 == 0 {
    return Text.from_utf16(List.filled_by(bytes.size / 2, i => {
      if bytes[0] == 0xff { bytes.load_le16(2 * i) } else { bytes.load_be16(2 * i) }
    }))
  }

  if bytes.utf8() is some(text) { return text }

  first = bytes.cut('>').0.lower_ascii()
  if first.starts_with("<?xml") and first.contains("encoding") and not first.contains("utf") {
    return Text.from_latin1(bytes)
  }

  fail Mistake { line: none, message: "expected uncompressed MusicXML, but this isn't text" }
}

const blanks = ascii_set(" \t\r\n")
const markup = ascii_set("<&")

fn is_allowed(char: Char) -> Bool {
  char is '\t' | '\n' | '\r' or (char >= ' ' and char is not '\u{fffe}' | '\u{ffff}')
}

fn read_document(text: Str) -> Element {
  var input = scan.new(text), whole = scan.new(text)
  _ = whole.eat_chars_while(is_allowed)
  if not whole.is_at_end() {
    fail whole.error("there's a character that XML doesn't allow")
  }

  skip_between_elements(edit input)
  if input.eat("<!DOCTYPE") {
    skip_doctype(edit input)
    skip_between_elements(edit input)
  }

  root = read_element(edit input, LineIndex(text))
  skip_between_elements(edit input)
  if not input.is_at_end() { fail input.error("there's more after </{root.name}>") }
  root
}

fn skip(edit input: Scanner, wanted: Str) {
  if not input.eat(wanted) { fail input.error("expected {wanted}") }
}

fn read_through(edit input: Scanner, end: Str) -> Text {
  before: Text = input.eat_until_text(end)
  skip(edit input, end)
  before
}

// Skips a comment or a processing instruction, and returns whether one came next.
fn skip_aside(edit input: Scanner) -> Bool {
  is_first = input.offset() == 0
  if input.eat("<!--") {
    _ = input.eat_until_text("--")
    skip(edit input, "-->")
  } else if input.eat("<?") {
    if read_name(edit input).lower_ascii() == "xml" and not is_first {
      fail input.error("<?xml can only come at the very start")
    }

    _ = read_through(edit input, "?>")
  } else {
    return false
  }

  true
}

fn skip_between_elements(edit input: Scanner) {
  input.skip_while(blanks)
  while skip_aside(edit input) { input.skip_while(blanks) }
}

fn skip_doctype(edit input: Scanner) {
  var open = 1
  while open > 0 {
    if skip_aside(edit input) { continue }
    match input.next() else fail input.error("the DOCTYPE never ends") {
      '<' => open += 1
      '>' => open -= 1
      '"' => _ = read_through(edit input, "\"")
      '\'' => _ = read_through(edit input, "'")
      else => {}
    }
  }
}

fn read_name(edit input: Scanner) -> Text {
  name: Text = input.eat_chars_while(char => {
    char is 'a'..='z' | 'A'..='Z' | '0'..='9' | '_' | ':' | '-' | '.' or char >= '\u{b7}'
  })

  if name.is_empty() or name[0] is '0'..='9' | '-' | '.' { fail input.error("expected a name") }
  name
}

table entity(name: Str) -> Char? {
  "amp"  => '&'
  "lt"   => '<'
  "gt"   => '>'
  "quot" => '"'
  "apos" => '\''
  else   => none
}

fn referred_to(name: Str) -> Char? {
  number = name.strip_prefix("#") else return entity(name)
  code = if number.starts_with("x") {
    number[1..].parse_digits(16)
  } else {
    number.parse_digits(10)
  }

  Char.of(try u32.of(try code))
}

// Reads what follows an ampersand.
fn read_reference(edit input: Scanner) -> Char {
  start = input.offset()
  if referred_to(input.eat_until(';')) is some(char) and is_allowed(char) and input.eat(";") {
    return char
  }

  fail input.error_at(start, "expected &amp;, &lt;, &gt;, &quot;, &apos; or a character's number")
}

fn read_value(edit input: Scanner) -> Text {
  quote = input.peek() else '<'
  if not (input.eat("\"") or input.eat("'")) { fail input.error("expected a value in quotes") }

  var value = ""
  loop {
    value.add(input.eat_chars_while(char => char != quote and char is not '<' | '&'))
    if not input.eat("&") { break }
    value.push_char(read_reference(edit input))
  }

  if input.next() != quote { fail input.error("expected a closing quote") }
  value
}

fn read_attributes(edit input: Scanner) -> Map<Text, Text> {
  var attributes = Map<Text, Text>()
  while not input.eat_while(blanks).is_empty() and input.peek() is not some('>' | '/') {
    name = read_name(edit input)
    if attributes.has(name) { fail input.error("{name} is given twice") }
    input.skip_while(blanks)
    skip(edit input, "=")
    input.skip_while(blanks)
    attributes[name] = read_value(edit input)
  }

  attributes
}

fn read_element(edit input: Scanner, index: LineIndex) -> Element {
  max_depth 256  // MusicXML's elements are nested less than 10 deep.

  line = index.line_at(input.offset())
  skip(edit input, "<")
  var element = Element { name: read_name(edit input), line }
  element.attributes = read_attributes(edit input)
  if input.eat("/>") { return element }
  skip(edit input, ">")

  var text = ""
  while not input.eat("</") {
    if input.is_at_end() { fail input.error("expected </{element.name}>") }
    if input.eat("&") {
      text.push_char(read_reference(edit input))
    } else if input.peek() != '<' {
      text.add(read_plain_text(edit input))
    } else if input.eat("<![CDATA[") {
      text.add(read_through(edit input, "]]>"))
    } else if not skip_aside(edit input) {
      element.children.push(read_element(edit input, index))
    }
  }

  if read_name(edit input) != element.name { fail input.error("expected </{element.name}>") }
  input.skip_while(blanks)
  skip(edit input, ">")
  element.full_text = text
  element
}

fn read_plain_text(edit input: Scanner) -> Text {
  text: Text = input.eat_until_one_of(markup)
  if text.contains("]]>") { fail input.error("]]> comes outside CDATA") }
  text
}
