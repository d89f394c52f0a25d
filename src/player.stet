// The player's file, which gives their reach, and the limb that plays each voice of a piece.
import ./lines { Line }
import ./score { Limb }
import ./score_file

pub data Voice { limb: Text, is_melody: Bool }

pub data Player {
  reach_lines: Text = "",  // as a score begins with them
  voices: Map<Text, Voice> = Map(),
}

pub fn parse(text: Str) -> Player {
  var player = Player {}, limbs = Map<Text, Limb>()
  lines.each_line(text, line => {
    match line.words[0] {
      "reach" => {
        score_file.add_limb(edit limbs, line)
        player.reach_lines.add("{line.words.join(" ")}\n")
      }
      "voice" => {
        (name, voice) = read_voice(line)
        if not limbs.has(voice.limb) {
          fail line.mistake("no reach has been given for \"{voice.limb}\"")
        }

        if player.voices.has(name) { fail line.mistake("voice {name} already has a line") }
        player.voices[name] = voice
      }
      else => fail line.expected("reach or voice", line.words[0])
    }
  })

  player
}

fn read_voice(line: Line) -> (Text, Voice) {
  // What the player marked as melody is what's imported as melody.
  claim if succeeds { result.1.is_melody == (line.words.last() == "melody") }

  match line.words {
    [_, _, "melody"] =>
      fail line.mistake("expected the limb that plays the voice before \"melody\"")
    [_, name, limb] => (name, Voice { limb, is_melody: false })
    [_, name, limb, "melody"] => (name, Voice { limb, is_melody: true })
    else => fail line.mistake("expected a line such as: voice 1 right melody")
  }
}
