import ./complaints

test "a document with every kind of markup" {
  root = parse("""
    \u{feff}<?xml version="1.0" encoding="UTF-8"?>
    <!-- <a> -->
    <!DOCTYPE a PUBLIC "x>y" 'a.dtd' [ <!-- it's --> <!ENTITY e "<"> ]>
    <a xml:lang = ' "é" &amp; >' n="1">
      <b-1/><?skip <c/> ?>
      <c > &#x47;&#52;<!-- x --><![CDATA[<&>]]>&lt; </c >
    </a>
    <!-- the end -->
    """)

  expect root.attribute("xml:lang") == `"é" & >` and root.attribute("m") is none
  expect root.children.map(child => "{child.name} {child.line}") == ["b-1 5", "c 6"]
  expect root.text_of("c") == "G4<&><" and root.has("b-1") and not root.has("b")
}

test "UTF-16 is read either way round, and Latin-1 if it's declared" {
  var units = List<u16>(), little = List<u8>(), big = List<u8>()
  units.extend_utf16("\u{feff}<a>é</a>")
  for unit in units {
    little.put_le16(unit)
    big.put_be16(unit)
  }

  latin = concat([`<?xml version="1.0" encoding="ISO-8859-1"?><a>`, [0xe9], "</a>"])
  expect parse(each(little, big, latin)).text() == "é"
  expect mistake_in_xml(concat([each("<a>", `<?xml encoding="utf-8"?><a>`), [0xe9], "</a>"]))
    == "0: expected uncompressed MusicXML, but this isn't text"
}

fn mistake_in_xml(bytes: [u8]) -> Text {
  complaints.about(() => parse(bytes)).replace("broken XML: ", "")
}

test mistake_in_xml {
  ""                    => "1: expected <"
  "bar 1"               => "1: expected <"
  "<a>\n<b>\n</a>"      => "3: expected </b>"
  "<a>\n"               => "2: expected </a>"
  "<a/>\n<a/>"          => "2: there's more after </a>"
  "<1/>"                => "1: expected a name"
  "<a b/>"              => "1: expected ="
  "<a b=1/>"            => "1: expected a value in quotes"
  "<a b='<'/>"          => "1: expected a closing quote"
  "<a b='1'c='2'/>"     => "1: expected >"
  "<a b='1' b='2'/>"    => "1: b is given twice"
  "<a>]]></a>"          => "1: ]]> comes outside CDATA"
  "<a><![CDATA[</a>"    => "1: expected ]]>"
  "<!-- -- --><a/>"     => "1: expected -->"
  "<!DOCTYPE a [<a/>"   => "1: the DOCTYPE never ends"
  "\n<?xml v='1'?><a/>" => "2: <?xml can only come at the very start"
  "<a>\n\0</a>"         => "2: there's a character that XML doesn't allow"
}

test "an ampersand has to begin a reference that XML knows" {
  reference = each("& b", "&amp", "&nbsp;", "&#0;", "&#xd800;", "&#99999999999;", "&#;")
  expect mistake_in_xml("<a>{reference}</a>").starts_with("1: expected &amp;")
  expect mistake_in_xml("<a b='{reference}'/>").starts_with("1: expected &amp;")
}

test "deep nesting is refused, and doesn't overflow the stack" {
  expect mistake_in_xml("<a>".repeat(256) + "</a>".repeat(256)) == "none"
  expect mistake_in_xml("<a>".repeat(100_000)) == "0: elements are nested more than 256 deep"
}
