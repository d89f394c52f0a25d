// Keeps account of what each suggestion is sure to save, whichever others are taken.
//
// That's its own saving, less its overlap with each other one. Two changes may also help each
// other, but neither can count on the other being taken. A change is let in if it and all the
// others are then still sure of enough.
//
// Most suggestions have plenty to spare. Their accounts count only the overlaps nearby, and set
// aside the most that all those further off could come to. As an account runs low it moves to a
// tier that looks further, then to one that counts everything, and at last to the referee. So each
// answer is the one that counting everything would give.
import ./acoustics { Acoustics, noticeable }
import ./far_overlaps { Ceilings, Crowding }
import ./instrument { Instrument }
import ./packs
import ./referee { Referee }
import ./savings { Swap }
import ./score { Microseconds, Score, Span }
import ./spectrum { Points }
import ./voicing { Change }

pub type SureSaving = Points where it > 0.0

// Keeping half spreads the suggestions over different clashes, and is a wide margin for rounding.
fn least_to_keep(saving: Points) -> Points { max(noticeable, saving / 2.0) }

type Account {
  swap: Swap,
  // Its saving, less the overlaps that have been counted.
  balance: Points,
  least: Points,
  sure_saving: SureSaving,
  // How many were let in before it.
  turn: Size,
  // Its note's place among those of its page.
  offset: u8,
  change: Change,
  tier: u8 = 0,
}

// The fast sums and the referee's differ by far less than this.
inline fn Account.doubt(self) -> Points { @least.mul_add(2e-13, 1e-11) }

inline fn Account.cannot_afford(self, overlap: Points) -> Bool {
  @balance - overlap < @least - @doubt()
}

// Its accounts count the overlaps within a radius. The referee keeps the last tier's.
type Tier { radius: Microseconds, beyond: Ceilings }

// The radii of the tiers that stop short of the horizon, in hundredths of it.
const near_radii = [10, 17, 27, 42, 65]

// An account that's past this many tiers is tight. Few are, but they turn away most changes.
const loose_tiers = 2

const notes_on_a_page = 64

// Where an account is: its page times the notes on a page, plus its index there.
type Place = Size

type Page {
  // The onsets of its first and last notes.
  start: Microseconds,
  end: Microseconds,
  accounts: List<Account> = [],
  // The tight accounts whose radius reaches it.
  watchers: List<Place> = [],
}

// A newcomer's overlap with an account.
type Debit { place: Place, overlap: Points = 0.0 }

pub type Ledger {
  instrument: read Instrument,
  acoustics: read Acoustics,
  score: read Score,
  tiers: List<Tier>,
  pages: List<Page>,
  count: Size = 0,
  referee: Referee? = none,
  debits: List<Debit> = [],  // scratch space
}

// With `is_crowded` false, every account counts everything, which is quicker if there are few.
pub fn Ledger.new(
  instrument: Instrument,
  acoustics: Acoustics,
  score: Score,
  is_crowded: Bool,
) -> Ledger {
  var tiers = List<Tier>()
  if is_crowded {
    crowding = Crowding(acoustics, score.notes)
    for hundredths in near_radii {
      radius = acoustics.horizon * hundredths / 100
      tiers.push(Tier { radius, beyond: crowding.beyond(acoustics, radius) })
    }
  }

  tiers.grow_by(2, Tier { radius: acoustics.horizon, beyond: far_overlaps.nothing_left })
  pages = score.notes.chunks(notes_on_a_page)
    .map(notes => Page { start: notes[0].onset, end: notes[notes.size - 1].onset })
  Ledger { instrument, acoustics, score, tiers, pages }
}

// What the change to a note is sure to save. It has to have been let in.
pub fn Ledger.sure_saving(self, note: Size) -> SureSaving {
  account = @pages[note / notes_on_a_page].accounts.first_where(
    account => account.offset == note % notes_on_a_page
  ) else panic("the note has an account")
  account.sure_saving
}

// A quick look, which finds most of the changes that `admit` would turn away.
pub simd fn Ledger.is_blocked(edit self, note: Size, change: Change) -> Bool {
  swap = Swap(@score.notes[note], change)
  page = note / notes_on_a_page
  for i in 0..@pages[page].watchers.size {
    other = @account(@pages[page].watchers[i])
    if @sees(other, swap) and other.cannot_afford(savings.overlap(@acoustics, swap, other.swap)) {
      // It's likely to block the next one too.
      @pages[page].watchers.swap(0, i)
      return true
    }
  }

  false
}

// Lets a change in if there's room for it. Its note mustn't have one already.
pub simd fn Ledger.admit(edit self, note: Size, change: Change, saving: Points) -> Bool {
  least = least_to_keep(saving)
  if not saving >= least { return false }

  (page, offset) = (note / notes_on_a_page, u8(note % notes_on_a_page))
  swap = Swap(@score.notes[note], change)
  var newcomer = Account {
    swap,
    balance: saving,
    least,
    sure_saving: saving,
    turn: @count,
    offset,
    change,
  }

  var debits = @debits.take()
  @list_neighbors(page, swap, edit debits)
  has_room = @work_out(edit newcomer, edit debits)
    and @settle(page, edit newcomer, 0.0)
    and @settle_all(page, newcomer, edit debits)
  if has_room {
    for debit in debits { @take_off(debit) }
    place = page * notes_on_a_page + @pages[page].accounts.size
    @pages[page].accounts.push(newcomer)
    @take_off(Debit { place })
    @watch(place, 0)
    @count += 1
  }

  @debits = debits
  has_room
}

inline fn Ledger.account(self, place: Place) -> edit Account {
  @pages[place / notes_on_a_page].accounts[place % notes_on_a_page]
}

inline fn Ledger.sees(self, account: Account, swap: Swap) -> Bool {
  (account.swap.onset - swap.onset).abs() <= @tiers[account.tier].radius
}

inline fn Ledger.is_refereed(self, account: Account) -> Bool { account.tier == @tiers.size - 1 }

inline fn Ledger.set_aside(self, account: Account) -> Points {
  @tiers[account.tier].beyond.of(account.swap)
}

// An account may be unable to tell, and then both this and `cannot_afford` are false.
inline fn Ledger.can_afford(self, account: Account, overlap: Points) -> Bool {
  (account.balance - overlap - @set_aside(account) >= account.least + account.doubt())
    & (not @is_refereed(account))
}

inline fn Ledger.take_off(edit self, debit: Debit) {
  set_aside = @set_aside(@account(debit.place))
  edit account = @account(debit.place)
  account.balance -= debit.overlap
  account.sure_saving = account.balance - set_aside
}

// The pages that may have a note within `radius` of one on `page`.
inline fn Ledger.pages_near(self, page: Size, onset: Microseconds, radius: Microseconds) -> Span {
  var start = page, end = page + 1
  while start > 0 and onset - @pages[start - 1].end <= radius { start -= 1 }
  while end < @pages.size and @pages[end].start - onset <= radius { end += 1 }
  Span { start, end }
}

// Lists the accounts on the pages within `radius` that `is_wanted` picks, without a branch for
// each.
inline fn Ledger.list_near(
  self,
  page: Size,
  onset: Microseconds,
  radius: Microseconds,
  edit debits: List<Debit>,
  is_wanted: fn(Account) -> Bool,
) {
  near = @pages_near(page, onset, radius)
  debits.grow_to(@pages[near.start..near.end].sum(other => other.accounts.size), Debit { place: 0 })
  var count: Size = 0
  for at in near.start..near.end {
    for index, account in @pages[at].accounts {
      debits[count].place = at * notes_on_a_page + index
      count += Int(is_wanted(account))
    }
  }

  debits.truncate(count)
}

// Lists the accounts that see a newcomer. They include all those that it sees.
inline fn Ledger.list_neighbors(self, page: Size, swap: Swap, edit debits: List<Debit>) {
  @list_near(
    page,
    swap.onset,
    @tiers[loose_tiers - 1].radius,
    edit debits,
    other => (other.tier < loose_tiers) & @sees(other, swap),
  )
  for place in @pages[page].watchers {
    if @sees(@account(place), swap) { debits.push(Debit { place }) }
  }
}

// Works out a newcomer's overlaps, and returns false if one is plainly too much.
inline fn Ledger.work_out(self, edit newcomer: Account, edit debits: [Debit]) -> Bool {
  var is_too_much = false
  for edit debit in debits {
    other = @account(debit.place)
    debit.overlap = packs.greater(savings.overlap(@acoustics, newcomer.swap, other.swap), 0.0)
    newcomer.balance -= debit.overlap * F64(Int(@sees(newcomer, other.swap)))
    is_too_much |= other.cannot_afford(debit.overlap)
  }

  not is_too_much
}

// Whether every account can afford its debit, which the referee may correct.
inline fn Ledger.settle_all(
  edit self,
  page: Size,
  newcomer: Account,
  edit debits: [Debit],
) -> Bool {
  for edit debit in debits {
    if @can_afford(@account(debit.place), debit.overlap) { continue }

    var account = @account(debit.place)
    (home, tier) = (debit.place / notes_on_a_page, account.tier)
    has_room = @settle(home, edit account, debit.overlap)
    @account(debit.place) = account
    @watch(debit.place, tier)
    if not has_room { return false }
    if @is_refereed(account) {
      debit.overlap = @refereed_overlap((page, newcomer), (home, account))
      if account.balance - debit.overlap < account.least { return false }
    }
  }

  true
}

// Whether an account can afford `overlap`. It moves to a higher tier if that's needed to tell. Once
// the referee has it, the overlap is left for the caller to ask about.
fn Ledger.settle(edit self, page: Size, edit account: Account, overlap: Points) -> Bool {
  while not @is_refereed(account) {
    if account.cannot_afford(overlap) { return false }
    if @can_afford(account, overlap) { return true }
    if account.tier + 2 < @tiers.size {
      @widen(page, edit account)
    } else {
      @hand_to_referee(page, edit account)
    }
  }

  account.balance >= account.least
}

// Has a tight account watch the pages that it didn't in its earlier tier.
fn Ledger.watch(edit self, place: Place, earlier_tier: u8) {
  (page, onset, tier) = (place / notes_on_a_page, @account(place).swap.onset, @account(place).tier)
  if tier < loose_tiers or tier == earlier_tier { return }
  watched = if earlier_tier < loose_tiers {
    Span {}
  } else {
    @pages_near(page, onset, @tiers[earlier_tier].radius)
  }

  near = @pages_near(page, onset, @tiers[tier].radius)
  for at in near.start..near.end {
    if not watched.start <= at < watched.end { @pages[at].watchers.push(place) }
  }
}

// Moves an account up a tier, and counts the overlaps that it can now see.
simd fn Ledger.widen(self, page: Size, edit account: Account) {
  (seen, radius, swap) =
    (@tiers[account.tier].radius, @tiers[account.tier + 1].radius, account.swap)
  var others = List<Debit>()
  @list_near(page, swap.onset, radius, edit others, other => {
    distance = (other.swap.onset - swap.onset).abs()
    (distance > seen) & (distance <= radius)
  })

  for other in others {
    account.balance -= packs.greater(
      savings.overlap(@acoustics, swap, @account(other.place).swap),
      0.0,
    )
  }

  account.tier += 1
}

// Works an account out afresh, with its overlaps in the order in which they arose.
fn Ledger.hand_to_referee(edit self, page: Size, edit account: Account) {
  var near = List<Debit>()
  (turn, swap) = (account.turn, account.swap)
  @list_near(
    page,
    swap.onset,
    @acoustics.horizon,
    edit near,
    other => other.turn != turn and @sees(account, other.swap),
  )
  var others = near.map(other => (other.place / notes_on_a_page, copy @account(other.place)))
  others.sort_by(other => if other.1.turn < turn { (0, note_of(other)) } else { (1, other.1.turn) })

  if @referee is none { @referee = Referee(@instrument, @acoustics.horizon) }
  edit referee = @referee else panic("it was just made")
  saving = referee.saving(@score, note_of((page, account)), account.change)
  (account.balance, account.least) = (saving, least_to_keep(saving))
  account.tier += 1
  own = (page, account)
  for other in others {
    account.balance -= if other.1.turn < turn {
      @refereed_overlap(own, other)
    } else {
      @refereed_overlap(other, own)
    }
  }
}

// An account, after its page.
type Paged = (Size, Account)

fn note_of(paged: Paged) -> Size { paged.0 * notes_on_a_page + paged.1.offset }

fn Ledger.refereed_overlap(edit self, newcomer: Paged, other: Paged) -> Points {
  (a, b) = (@score.notes[note_of(newcomer)], @score.notes[note_of(other)])
  if b.onset >= a.onset + @acoustics.horizon { return 0.0 }
  edit referee = @referee else panic("it has an account")
  max(referee.overlap((a, newcomer.1.change), (b, other.1.change)), 0.0)
}
