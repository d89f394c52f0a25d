// Has the referee order the candidates whose merits agree to within rounding, as those of two notes
// do if they clash only with each other.
//
// A piece that repeats itself can have thousands of such ties, all as good as each other, so
// there's only so much effort for them. After that they're left in the order of the fast sums.
import ./acoustics { Acoustics }
import ./candidates { Candidate, Candidates }
import ./instrument { Instrument }
import ./packs
import ./referee { Referee }
import ./score { Score }

// Effort is counted in overtones times notes. All of it takes a few milliseconds.
const effort_in_all = 100_000_000
const effort_for_a_call = 100_000

pub type TieBreak {
  instrument: read Instrument,
  acoustics: read Acoustics,
  score: read Score,
  effort_left: Int = effort_in_all,
  referee: Referee? = none,
  // The rest of the latest tie, with the next one last.
  waiting: List<Candidate> = [],
}

pub fn TieBreak.new(instrument: Instrument, acoustics: Acoustics, score: Score) -> TieBreak {
  TieBreak { instrument, acoustics, score }
}

pub inline fn TieBreak.next(edit self, edit candidates: Candidates) -> Candidate? {
  from constants

  if @waiting.pop() is some(candidate) { return candidate }
  candidate = try candidates.next()
  if @effort_left <= 0 or not are_tied(candidate, candidates) { return candidate }

  @settle(candidate, edit candidates)
  @waiting.pop()
}

inline fn are_tied(candidate: Candidate, rest: Candidates) -> Bool {
  candidate.merit - rest.best_merit() <= candidate.merit.mul_add(1e-13, 1e-11)
}

fn TieBreak.settle(edit self, first: Candidate, edit candidates: Candidates) {
  from constants

  var tied: List<Candidate> = [first]
  @charge(first)
  while @effort_left > 0 and are_tied(tied[tied.size - 1], candidates) {
    next = candidates.next() else panic("a tie is with a candidate")
    @charge(next)
    tied.push(next)
  }

  if @effort_left > 0 {
    if @referee is none { @referee = Referee(@instrument, @acoustics.horizon) }
    edit referee = @referee else panic("it was just made")
    var judged =
      tied.map(each => (each.merit_of(referee.saving(@score, each.note, each.change)), each))
    judged.sort_by(((merit, each)) => (-merit, each.note, each.rank_for(@score.notes[each.note])))
    tied = judged.map(each => each.1)
  }

  @waiting = tied.reversed()
}

fn TieBreak.charge(edit self, candidate: Candidate) {
  (onset, horizon) = (@score.notes[candidate.note].onset, @acoustics.horizon)
  notes = @score.first_note_from(onset + horizon) - @score.first_note_from(onset - horizon)
  @effort_left -= effort_for_a_call + @acoustics.groups().size * packs.size * notes
}
