// Hands out the candidates, best first. It has the referee order those whose merits are equal to
// within rounding, as those of two notes are if they clash only with each other.
//
// A piece that repeats itself can have thousands of such equals. Those that sound alike share one
// verdict, and there's only so much effort for the rest. After that, the earlier note comes first.
// It always does in a passage, since the referee's merits are for the whole piece.
import ./acoustics { Acoustics, doubt_in }
import ./candidates { Candidate, Candidates }
import ./focus { Focus }
import ./instrument { Instrument }
import ./packs
import ./referee { Referee }
import ./score { Score }

// Effort is counted in overtones times notes. All of it takes some tens of milliseconds at most.
const effort_in_all = 1_000_000_000
const effort_for_a_call = 500_000
const effort_for_a_comparison = 2_000
const effort_to_compare_a_note = 16

pub type Ranking {
  instrument: read Instrument,
  acoustics: read Acoustics,
  score: read Score,
  effort_left: Int,
  referee: Referee? = none,
  // The candidates that the referee has seen, with the merit that it gave them.
  verdicts: List<(Candidate, F64)> = [],
  // The rest of the latest run of equals, with the next one last.
  waiting: List<Candidate> = [],
}

pub fn Ranking.new(
  instrument: Instrument,
  acoustics: Acoustics,
  score: Score,
  focus: Focus,
) -> Ranking {
  effort_left = if focus.is_whole_piece() { effort_in_all } else { 0 }
  Ranking { instrument, acoustics, score, effort_left }
}

pub inline fn Ranking.next(edit self, edit candidates: Candidates) -> Candidate? {
  from constants

  if @waiting.pop() is some(candidate) { return candidate }
  candidate = try candidates.next()
  if not has_equal(candidate, candidates) { return candidate }

  @settle(candidate, edit candidates)
  @waiting.pop()
}

inline fn has_equal(candidate: Candidate, rest: Candidates) -> Bool {
  candidate.merit - rest.best_merit() <= doubt_in(candidate.merit)
}

fn Ranking.settle(edit self, first: Candidate, edit candidates: Candidates) {
  from constants

  var equals: List<Candidate> = [first]
  while has_equal(equals[equals.size - 1], candidates) {
    equals.push(candidates.next() else panic("it has an equal"))
  }

  equals.sort_by(each => (each.note, each.rank_for(@score.notes[each.note])))
  @waiting = (@refereed(equals) else equals).reversed()
}

// Sorts candidates by the referee's merits, unless the effort runs out. Equals keep their order.
fn Ranking.refereed(edit self, equals: [Candidate]) -> List<Candidate>? {
  var merits = List<(F64, Size)>()
  for i, candidate in equals {
    if @effort_left <= 0 { return none }
    merits.push((-@verdict(candidate), i))
  }

  merits.sorted().map(each => equals[each.1])
}

fn Ranking.verdict(edit self, candidate: Candidate) -> F64 {
  if @referee is none { @referee = Referee(@instrument, @acoustics.horizon) }
  edit referee = @referee else panic("it was just made")
  around = referee.heard_with(@score, candidate.note)
  heard = around.end - around.start
  for (other, merit) in @verdicts.reversed() {
    @effort_left -= effort_for_a_comparison + effort_to_compare_a_note * heard
    is_alike = (other.change, other.is_doubled) == (candidate.change, candidate.is_doubled)
    if is_alike and referee.hears_alike(@score, other.note, candidate.note) { return merit }
  }

  @effort_left -= effort_for_a_call + @acoustics.groups().size * packs.size * heard
  merit = candidate.merit_of(referee.saving(@score, candidate.note, candidate.change))
  @verdicts.push((candidate, merit))
  merit
}
