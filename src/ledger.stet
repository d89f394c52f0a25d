// Keeps account of what each suggestion is sure to save in a focus, whichever others are taken.
//
// That's its own saving, less its overlap with each other one. Two changes may also help each
// other, but neither can count on the other being taken. A change is let in if it and all the
// others are then still sure of enough.
//
// Most suggestions have plenty to spare. Their accounts only estimate the overlaps nearby, and set
// aside the most that all those further off could come to. An account that runs low is tight. It
// moves to a tier that works its overlaps out, then to tiers that look further, and at last to the
// referee. So each answer is the one that counting everything would give.
import ./acoustics { Acoustics, doubt_in, noticeable }
import ./estimates { Estimates, Sketch }
import ./far_overlaps { Ceilings, Crowding }
import ./focus { Focus }
import ./instrument { Instrument }
import ./overlaps { Swap }
import ./packs { greater }
import ./referee { Referee }
import ./score { Microseconds, Note, Score, Span }
import ./spectrum { Points }
import ./voicing { Change }

// What a newcomer has to spare before its overlaps are looked at. It isn't sure of anything, so
// unless an estimate replaces this, `settle` moves it up a tier and works them out.
const not_yet_known: Points = -F64.infinity()

type Account {
  swap: Swap,
  saving: Points,
  // Its saving, less the overlaps that have been counted. It's sure of no more than this.
  balance: Points,
  // It's sure of at least this much more than it has to keep. Only a newcomer's can be below zero.
  spare: Points = not_yet_known,
  // How many were let in before it.
  turn: Size,
  sketch: Sketch = estimates.no_sketch,
  // Its note's place among those of its page.
  offset: u8,
  change: Change,
  tier: u8,
}

inline fn Account.doubt(self) -> Points { doubt_in(@saving) }

// Whether it's sure of what it has to keep.
inline fn Account.is_covered(self) -> Bool { @saving >= noticeable and @spare >= 0.0 }

// Its accounts count the overlaps within a radius.
type Tier { radius: Microseconds, beyond: Ceilings }

// The first tier is the one that estimates.
const loose = 0

// The radii of the tiers that stop short of the horizon, in hundredths of it.
const near_radii = [16, 24, 36, 60]

// The tiers that an account moves up through, in order.
fn tiers_for(acoustics: Acoustics, notes: [Note], is_crowded: Bool) -> List<Tier> {
  to_the_horizon = Tier { radius: acoustics.horizon, beyond: far_overlaps.nothing_left }
  var tiers = List<Tier>()
  if is_crowded {
    crowding = Crowding(acoustics, notes)
    for hundredths in near_radii {
      radius = acoustics.horizon * hundredths / 100
      tiers.push(Tier { radius, beyond: crowding.beyond(acoustics, radius) })
    }
  } else {
    tiers.push(to_the_horizon)  // Nothing is estimated, so a newcomer leaves this tier at once.
  }

  tiers.push(to_the_horizon)  // This one counts every overlap by the fast sums.
  tiers.push(to_the_horizon)  // The last counts them by the referee's.
  tiers
}

const notes_on_a_page = 32

// Where an account is: its page times the notes on a page, plus its index there.
type Place = Size

type Page {
  // The onsets of its first and last notes.
  start: Microseconds,
  end: Microseconds,
  accounts: List<Account> = [],
  // The tight accounts whose radius reaches it.
  watchers: List<Place> = [],
}
  // No account is ever left short, whatever is let in after it.
  claim every account in @accounts { account.is_covered() }

// Bounds on a newcomer's overlap with an account. An overlap below zero counts as none.
type Debit { place: Place, least: Points = 0.0, most: Points = 0.0 }

// What an account will be left with once it has paid its debit. It's stored as it was checked.
type Posting { place: Place, balance: Points = 0.0, spare: Points = 0.0 }

// A change that there's room for, with what letting it in does to the other accounts.
pub type Entry { page: Size, newcomer: Account, postings: List<Posting> }
  claim @newcomer.is_covered() and @newcomer.offset < notes_on_a_page
  claim every posting in @postings { posting.spare >= 0.0 }

pub spec fn Entry.note(self) -> Int { @page * notes_on_a_page + @newcomer.offset }

pub type Ledger {
  instrument: read Instrument,
  acoustics: read Acoustics,
  score: read Score,
  focus: Focus,
  // Whether each account has to keep half of its saving, and not just a noticeable part.
  pub readonly keeps_half: Bool,
  tiers: List<Tier>,
  // Without them, no account is loose.
  estimates: Estimates?,
  pages: List<Page>,
  count: Size = 0,
  referee: Referee? = none,
  // Scratch space.
  debits: List<Debit> = [],
  postings: List<Posting> = [],
}

// With `is_crowded` false, every account counts everything, which is quicker if there are few.
pub fn Ledger.new(
  instrument: Instrument,
  acoustics: Acoustics,
  score: Score,
  take focus: Focus,
  is_crowded: Bool,
  keeps_half: Bool = true,
) -> Ledger {
  tiers = tiers_for(acoustics, score.notes, is_crowded)
  estimates = if is_crowded { Estimates(acoustics, score.notes, tiers[loose].radius) } else { none }
  pages = score.notes.chunks(notes_on_a_page)
    .map(notes => Page { start: notes[0].onset, end: notes[notes.size - 1].onset })
  Ledger { instrument, acoustics, score, focus, keeps_half, tiers, estimates, pages }
}

// Whether a change to the note has been let in.
pub spec fn Ledger.has_account(self, note: Size) -> Bool {
  note / notes_on_a_page < @pages.size
    and @pages[note / notes_on_a_page].accounts.any(each => each.offset == note % notes_on_a_page)
}

// Whether no account has been opened, closed or given to another note.
spec fn have_same_notes(pages: [Page], before: [Page]) -> Bool {
  pages.size == before.size and every at in 0..pages.size {
    pages[at].accounts.size == before[at].accounts.size and every i in 0..pages[at].accounts.size {
      pages[at].accounts[i].offset == before[at].accounts[i].offset
    }
  }
}

// What the change to a note is sure to save, at least.
pub fn Ledger.sure_saving(self, note: Size) -> Points {
  proved require @has_account(note)
  claim never panics
  claim result >= noticeable

  // Where half has to be kept, it's also at least half of the saving in the note's own account.
  claim not @keeps_half or any account in @pages[note / notes_on_a_page].accounts {
    account.offset == note % notes_on_a_page and result >= account.saving / 2.0
  }

  account = @pages[note / notes_on_a_page].accounts.first_where(
    account => account.offset == note % notes_on_a_page
  ) else panic("the note has an account")
  @least(account) + (if @is_refereed(account) { 0.0 } else { account.doubt() }) + account.spare
}

// A quick look, which finds most of the changes that `review` would turn away.
pub simd fn Ledger.is_blocked(edit self, note: Size, change: Change) -> Bool {
  swap = Swap(@score.notes[note], change)
  page = note / notes_on_a_page
  for i in 0..@pages[page].watchers.size {
    other = @account(@pages[page].watchers[i])
    if @sees(other, swap) and @cannot_afford(other, @overlap(swap, other.swap)) {
      // It's likely to block the next one too.
      @pages[page].watchers.swap(0, i)
      return true
    }
  }

  false
}

// Finds whether there's room for a change, without letting it in. Its note mustn't have one
// already.
pub simd fn Ledger.review(edit self, note: Size, change: Change, saving: Points) -> Entry? {
  claim if result is some(entry) { saving >= noticeable and entry.note() == note }
  claim every other: Size {
    if (old self).has_account(other) { @has_account(other) }
  }

  if not saving >= noticeable { return none }

  (page, offset) = (note / notes_on_a_page, u8(note % notes_on_a_page))
  swap = Swap(@score.notes[note], change)
  var newcomer = Account {
    swap,
    saving,
    balance: saving,
    turn: @count,
    offset,
    change,
    tier: loose,
  }

  var debits = @debits.take(), postings = @postings.take()
  has_room = @list_debits(page, edit newcomer, edit debits)
    and @settle(page, edit newcomer, 0.0)
    and @settle_all((page, newcomer), debits, edit postings)
  @debits = debits
  if has_room { return Entry { page, newcomer, postings } }
  @postings = postings
  none
}

// Lets in the change that was reviewed last.
pub simd fn Ledger.enter(edit self, take entry: Entry) {
  claim @has_account(old entry.note())
  claim every other: Size {
    if (old self).has_account(other) { @has_account(other) }
  }

  Entry { page, newcomer, postings } = take entry
  for posting in postings {
    edit account = @account(posting.place)
    (account.balance, account.spare) = (posting.balance, posting.spare)
  }

  @pages[page].accounts.push(newcomer)
  @watch(page * notes_on_a_page + @pages[page].accounts.size - 1, loose)
  @count += 1
  @postings = postings
}

// Keeping half spreads the suggestions over different clashes, and is a wide margin for rounding.
inline fn Ledger.least(self, account: Account) -> Points {
  if @keeps_half { greater(noticeable, account.saving / 2.0) } else { noticeable }
}

inline fn Ledger.cannot_afford(self, account: Account, overlap: Points) -> Bool {
  account.balance - overlap < @least(account) - account.doubt()
}

inline fn Ledger.account(self, place: Place) -> edit Account {
  @pages[place / notes_on_a_page].accounts[place % notes_on_a_page]
}

inline fn Ledger.overlap(self, a: Swap, b: Swap) -> Points {
  overlaps.between(@acoustics, a, b) - @focus.overlap_beyond(@acoustics, a, b)
}

inline fn Ledger.sees(self, account: Account, swap: Swap) -> Bool {
  (account.swap.onset - swap.onset).abs() <= @tiers[account.tier].radius
}

inline fn Ledger.refereed_tier(self) -> Int { @tiers.size - 1 }

inline fn Ledger.is_refereed(self, account: Account) -> Bool { account.tier == @refereed_tier() }

// What an account would have to spare if no overlap within its radius counted.
inline fn Ledger.allowance(self, account: Account) -> Points {
  account.saving - @least(account) - account.doubt() - @tiers[account.tier].beyond.of(account.swap)
}

// The pages that may have a note within `radius` of `onset`, which is on `page`.
inline fn Ledger.pages_near(self, page: Size, onset: Microseconds, radius: Microseconds) -> Span {
  var start = page, end = page + 1
  while start > 0 and onset - @pages[start - 1].end <= radius { start -= 1 }
  while end < @pages.size and @pages[end].start - onset <= radius { end += 1 }
  Span { start, end }
}

// Lists a newcomer's overlaps with the accounts that see it, and opens its own account. Returns
// false if one of them is plainly too much.
inline fn Ledger.list_debits(
  self,
  page: Size,
  edit newcomer: Account,
  edit debits: List<Debit>,
) -> Bool {
  claim newcomer.offset == old newcomer.offset and identical(newcomer.saving, old newcomer.saving)

  if @estimates is some(table) {
    newcomer.sketch = table.sketch(newcomer.swap)
    (least, most) = @estimate_debits(table, page, newcomer, edit debits)

    // The table's overlaps run on past the focus, so an account that does too can't be loose.
    if not @focus.is_outlasted_by(@acoustics, newcomer.swap) {
      (newcomer.balance, newcomer.spare) = (newcomer.saving - least, @allowance(newcomer) - most)
    }
  } else {
    debits.clear()
  }

  for place in @pages[page].watchers {
    other = @account(place)
    if not @sees(other, newcomer.swap) { continue }
    overlap = greater(@overlap(newcomer.swap, other.swap), 0.0)
    if @cannot_afford(other, overlap) { return false }

    // Only the referee can say what one of its accounts owes.
    most = if @is_refereed(other) { F64.infinity() } else { overlap }
    debits.push(Debit { place, least: overlap, most })
  }

  true
}

// Sets `debits` to those for the loose accounts, and returns the least and the most that the
// newcomer owes nearby. Most of the ledger's work is here, and it has no branch that depends on an
// account.
simd fn Ledger.estimate_debits(
  self,
  table: Estimates,
  page: Size,
  newcomer: Account,
  edit debits: List<Debit>,
) -> (Points, Points) {
  (onset, sketch) = (newcomer.swap.onset, newcomer.sketch)
  near = @pages_near(page, onset, table.radius)
  debits.grow_to(@pages[near.start..near.end].sum(other => other.accounts.size), Debit { place: 0 })
  var count: Size = 0, all_least = 0.0, all_most = 0.0
  for at in near.start..near.end {
    for index, other in @pages[at].accounts {
      delay = other.swap.onset - onset
      is_near = delay.abs() <= table.radius
      (low, high) = table.bounds(sketch, other.sketch, delay)
      (least, most) =
        (greater(low, 0.0) * F64(Int(is_near)), greater(high, 0.0) * F64(Int(is_near)))
      (all_least, all_most) = (all_least + least, all_most + most)
      debits[count] = Debit { place: at * notes_on_a_page + index, least, most }
      count += Int((most > 0.0) & (other.tier == loose))
    }
  }

  debits.truncate(count)
  (all_least, all_most)
}

// An account, after its page.
type Paged = (Size, Account)

fn note_of(paged: Paged) -> Size { paged.0 * notes_on_a_page + paged.1.offset }

// Works out a posting for each debit. Returns false if an account can't afford its own.
inline fn Ledger.settle_all(
  edit self,
  newcomer: Paged,
  debits: [Debit],
  edit postings: List<Posting>,
) -> Bool {
  claim if result {
    every posting in postings { posting.spare >= 0.0 }
  }

  claim have_same_notes(@pages, old @pages)

  postings.grow_to(debits.size, Posting { place: 0 })
  postings.truncate(debits.size)
  for i, debit in debits {
    account = @account(debit.place)
    postings[i] = account.after(debit)
    if postings[i].spare >= 0.0 { continue }
    if @cannot_afford(account, debit.least) { return false }
    postings[i] = @settle_closely(newcomer, debit.place) else return false
  }

  true
}

inline fn Account.after(self, debit: Debit) -> Posting {
  Posting { place: debit.place, balance: @balance - debit.least, spare: @spare - debit.most }
}

// Makes a debit exact, where its bounds leave it in doubt. It's none if it can't be afforded.
simd fn Ledger.settle_closely(edit self, newcomer: Paged, place: Place) -> Posting? {
  claim if result is some(posting) { posting.spare >= 0.0 }
  claim have_same_notes(@pages, old @pages)

  var account = @account(place)
  (page, tier) = (place / notes_on_a_page, account.tier)
  overlap = greater(@overlap(newcomer.1.swap, account.swap), 0.0)
  has_room = @settle(page, edit account, overlap)

  // If the referee's rounding leaves it a hair short, it stays with the sums that let it in.
  if not account.is_covered() { return none }
  @account(place) = account
  @watch(place, tier)
  if not has_room { return none }

  var posting = account.after(Debit { place, least: overlap, most: overlap })
  if @is_refereed(account) {
    posting.balance = account.balance - @refereed_overlap(newcomer, (page, account))
    posting.spare = posting.balance - @least(account)
  }

  if posting.spare >= 0.0 { posting } else { none }
}

// Whether an account can afford `overlap`. It moves to a higher tier if that's needed to tell. Once
// the referee has it, the overlap is left for the caller to ask about.
fn Ledger.settle(edit self, page: Size, edit account: Account, overlap: Points) -> Bool {
  claim identical(@pages, old @pages) and account.offset == old account.offset
  claim if result and overlap >= 0.0 and old account.saving >= noticeable { account.is_covered() }

  loop {
    invariant @is_refereed(account) or identical(account.saving, old account.saving)

    if @cannot_afford(account, overlap) { return false }
    if @is_refereed(account) { return account.is_covered() }
    if overlap <= account.spare { return true }
    next_tier = account.tier + 1
    if next_tier < @refereed_tier() {
      @widen(page, edit account)
    } else {
      @hand_to_referee(page, edit account)
    }
  }
}

// Has a tight account watch the pages that it didn't in its earlier tier.
fn Ledger.watch(edit self, place: Place, earlier_tier: u8) {
  claim have_same_notes(@pages, old @pages)

  (page, onset, tier) = (place / notes_on_a_page, @account(place).swap.onset, @account(place).tier)
  if tier == earlier_tier { return }
  watched = if earlier_tier == loose {
    Span {}
  } else {
    @pages_near(page, onset, @tiers[earlier_tier].radius)
  }

  near = @pages_near(page, onset, @tiers[tier].radius)
  for at in near.start..near.end {
    if not watched.start <= at < watched.end { @pages[at].watchers.push(place) }
  }
}

// Calls `visit` on each other account that's within `radius` of one, and further than `seen`.
inline fn Ledger.each_near(
  self,
  own: Paged,
  seen: Int,
  radius: Microseconds,
  visit: fn(Size, Account),
) {
  near = @pages_near(own.0, own.1.swap.onset, radius)
  for at in near.start..near.end {
    for other in @pages[at].accounts {
      if seen < (other.swap.onset - own.1.swap.onset).abs() <= radius and other.turn != own.1.turn {
        visit(at, other)
      }
    }
  }
}

// Moves an account up a tier, and works out the overlaps that it hasn't yet.
simd fn Ledger.widen(self, page: Size, edit account: Account) {
  var (seen, balance) = if account.tier == loose {
    (-1, account.saving)
  } else {
    (@tiers[account.tier].radius, account.balance)
  }

  account.tier += 1
  @each_near((page, account), seen, @tiers[account.tier].radius, (_, other) => {
    balance -= greater(@overlap(account.swap, other.swap), 0.0)
  })

  // What it was sure of before still holds.
  account.spare = max(account.spare, @allowance(account) - (account.saving - balance))
  account.balance = balance
}

// Works an account out afresh, with its overlaps in the order in which they arose.
fn Ledger.hand_to_referee(edit self, page: Size, edit account: Account) {
  var others = List<Paged>()
  @each_near((page, account), -1, @acoustics.horizon, (at, other) => others.push((at, other)))
  turn = account.turn
  others.sort_by(other => if other.1.turn < turn { (0, note_of(other)) } else { (1, other.1.turn) })

  if @referee is none { @referee = Referee(@instrument, @acoustics.horizon) }
  edit referee = @referee else panic("it was just made")
  saving = referee.saving(@score, note_of((page, account)), account.change)
    - @focus.saving_beyond(@acoustics, account.swap)

  account = Account { ..account, saving, balance: saving, tier: u8(@refereed_tier()) }
  own = (page, account)
  for other in others {
    account.balance -= if other.1.turn < turn {
      @refereed_overlap(own, other)
    } else {
      @refereed_overlap(other, own)
    }
  }

  account.spare = account.balance - @least(account)
}

fn Ledger.refereed_overlap(edit self, newcomer: Paged, other: Paged) -> Points {
  (a, b) = (@score.notes[note_of(newcomer)], @score.notes[note_of(other)])
  if b.onset >= a.onset + @acoustics.horizon { return 0.0 }
  beyond = @focus.overlap_beyond(@acoustics, newcomer.1.swap, other.1.swap)
  edit referee = @referee else panic("it has an account")
  max(referee.overlap((a, newcomer.1.change), (b, other.1.change)) - beyond, 0.0)
}
