fn words_of(text: Str) -> List<Str> {
  var line = Line { number: 0, words: [] }
  _ = line.advance(text, 0)
  line.words
}

test words_of {
  "  F#4\t1 #loud  x" => ["F#4", "1"]
  "# a comment"       => []
}
