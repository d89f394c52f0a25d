import ./complaints

test "reach lines lose their comments and spacing, and each voice has its limb" {
  player = parse("""
    # Who plays what.
    reach right  G4 C6\tstretch 9 travel 30  # the stronger hand
    voice 1 right melody

    reach feet C3 G4 stretch 12 travel 15
    voice 5 feet # melody
    """)

  expect player.reach_lines
    == "reach right G4 C6 stretch 9 travel 30\nreach feet C3 G4 stretch 12 travel 15\n"
  expect player.voices == Map.of_pairs([
    ("1", Voice { limb: "right", is_melody: true }),
    ("5", Voice { limb: "feet", is_melody: false }),
  ])
}

fn mistake_after_reach(text: Str) -> Text {
  complaints.about(() => parse("reach hand C4 G4 stretch 5 travel 30\n{text}"))
}

test mistake_after_reach {
  ""                                    => "none"
  "bar 1"                               => `2: expected reach or voice, but found "bar"`
  "reach hand C4 G4 stretch 0 travel 1" => `2: "hand" already has a reach`
  "voice 1"                             => "2: expected a line such as: voice 1 right melody"
  "voice 1 hand melodie"                => "2: expected a line such as: voice 1 right melody"
  "voice 1 melody"                      => `2: expected the limb that plays the voice before "melody"`
  "voice 1 hand\nvoice 1 hand melody"   => "3: voice 1 already has a line"
  "voice 1 foot\nreach foot C4 G4 stretch 0 travel 1" => `2: no reach has been given for "foot"`
  "# a\rvoice 1 hand"                   => "2: lines have to end in LF or CR LF, and not in CR alone"
}
