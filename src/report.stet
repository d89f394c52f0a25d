// The text that the command prints.
import unicode
import ./acoustics { Points }
import ./roughness { Roughness }
import ./score { Score }

const chart_width = 40

fn points(amount: Points) -> Text { amount.to_fixed(2) }

pub fn summary(score: Score, measured: Roughness) -> Text {
  size =
    "{score.notes.size.with_noun("note", "notes")} in {score.bars.size.with_noun("bar", "bars")}"
  ring_out = "{points(measured.ring_out)} of them after the last bar"
  "{size}. Total roughness: {points(measured.total())} points, {ring_out}.\n"
}

// `roughest` holds indexes of bars, with the roughest first.
pub fn chart(score: Score, measured: Roughness, roughest: [Size]) -> Text {
  worst = roughest.first() else return "No bar has any roughness to speak of.\n"
  rows: List<List<Text>> = roughest.map(bar => {
    share = measured.by_bar[bar] / measured.by_bar[worst]
    length = (share * F64(chart_width)).ceil().to_int() else panic("a charted bar is rough")
    ["  bar {score.bars[bar].number}", points(measured.by_bar[bar]), "█".repeat(length)]
  })

  "Roughest bars\n{unicode.format_table(rows, [:left, :right, :left])}"
}
