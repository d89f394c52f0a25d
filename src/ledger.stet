// Keeps account of what each suggestion is sure to save, whichever others are taken.
//
// That's its own saving, less its overlap with each other one. Two changes may also help each
// other, but neither can count on the other being taken. A change is let in if it and all the
// others are then still sure of enough.
//
// Most suggestions have plenty to spare. Their accounts count only the overlaps nearby, and set
// aside the most that all those further off could come to. As an account runs low it moves to a
// tier that looks further, then to one that counts everything, and at last to the referee. So each
// answer is the one that counting everything would give.
import ./acoustics { Acoustics, noticeable }
import ./far_overlaps { Ceilings, Crowding }
import ./instrument { Instrument }
import ./note_set { NoteSet }
import ./referee { Referee }
import ./savings { Swap }
import ./score { Microseconds, Score }
import ./spectrum { Points }
import ./voicing { Change }

pub type SureSaving = Points where it > 0.0

// Keeping half spreads the suggestions over different clashes, and is a wide margin for rounding.
fn least_to_keep(saving: Points) -> Points { max(noticeable, saving / 2.0) }

type Account {
  swap: Swap,
  // Its saving, less the overlaps that have been counted.
  balance: Points,
  least: Points,
  // The most that the overlaps that aren't counted could come to.
  set_aside: Points,
  sure_saving: SureSaving,
  note: Size,
  change: Change,
  // The account counts the overlaps within this tier's radius. The referee keeps the last tier's.
  tier: u8 = 0,
}

// The fast sums and the referee's differ by far less than this.
inline fn Account.doubt(self) -> Points { @least.mul_add(2e-13, 1e-11) }

// An account may be unable to tell, and then both of these are false.
inline fn Account.can_afford(self, overlap: Points) -> Bool {
  @balance - overlap - @set_aside >= @least + @doubt()
}

inline fn Account.cannot_afford(self, overlap: Points) -> Bool {
  @balance - overlap < @least - @doubt()
}

type Tier { radius: Microseconds, members: NoteSet, beyond: Ceilings }

// A newcomer's overlap with an account.
type Debit { slot: Size, overlap: Points }

pub type Ledger {
  instrument: read Instrument,
  acoustics: read Acoustics,
  score: read Score,
  tiers: List<Tier>,
  // In the order in which their changes were let in.
  accounts: List<Account> = [],
  // The notes that have an account, and by note, where it is.
  changed: NoteSet,
  slots: List<Size>,
  debits: List<Debit> = [],
  referee: Referee? = none,
}

// The radii of the tiers that stop short of the horizon, in hundredths of it.
const near_radii = [10, 17, 27, 42, 65]

// With `is_crowded` false, every account counts everything, which is quicker if there are few.
pub fn Ledger.new(
  instrument: Instrument,
  acoustics: Acoustics,
  score: Score,
  is_crowded: Bool,
) -> Ledger {
  nobody = NoteSet(score.notes)
  var tiers = List<Tier>()
  if is_crowded {
    crowding = Crowding(acoustics, score.notes)
    for hundredths in near_radii {
      radius = acoustics.horizon * hundredths / 100
      tiers.push(Tier { radius, members: nobody, beyond: crowding.beyond(acoustics, radius) })
    }
  }

  tiers.grow_by(2, Tier {
    radius: acoustics.horizon,
    members: nobody,
    beyond: far_overlaps.nothing_left,
  })

  Ledger {
    instrument,
    acoustics,
    score,
    tiers,
    changed: nobody,
    slots: List.filled(score.notes.size, 0),
  }
}

// What the change that was let in after `slot` others is sure to save.
pub fn Ledger.sure_saving(self, slot: Size) -> SureSaving { @accounts[slot].sure_saving }

// Lets a change in if there's room for it. Its note mustn't have one already.
pub fn Ledger.admit(edit self, note: Size, change: Change, saving: Points) -> Bool {
  least = least_to_keep(saving)
  if not saving >= least { return false }

  swap = Swap(@score.notes[note], change)
  set_aside = @tiers[0].beyond.of(swap)
  var newcomer = Account {
    swap,
    balance: saving,
    least,
    set_aside,
    sure_saving: saving,
    note,
    change,
  }

  if not @list_debits(edit newcomer) or not @settle(edit newcomer, 0.0) { return false }

  for at in 0..@debits.size {
    if not @settle_debit(at, newcomer) { return false }
  }

  for debit in @debits { @accounts[debit.slot].take_off(debit.overlap) }
  newcomer.take_off(0.0)
  @tiers[newcomer.tier].members.add(note)
  @changed.add(note)
  @slots[note] = @accounts.size
  @accounts.push(newcomer)
  true
}

inline fn Account.take_off(edit self, overlap: Points) {
  @balance -= overlap
  @sure_saving = @balance - @set_aside
}

// Works out the newcomer's overlaps, and returns false as soon as one is plainly too much.
simd fn Ledger.list_debits(edit self, edit newcomer: Account) -> Bool {
  @debits.clear()
  for rank, tier in reverse @tiers {
    is_refereed = rank == @tiers.size - 1
    has_room = tier.members.all_near(@score.notes, newcomer.note, tier.radius, note => {
      slot = @slots[note]
      other = @accounts[slot]
      overlap = savings.overlap(@acoustics, newcomer.swap, other.swap)
      if overlap > 0.0 or is_refereed { @debits.push(Debit { slot, overlap }) }
      if (other.swap.onset - newcomer.swap.onset).abs() <= @tiers[0].radius {
        newcomer.balance -= max(overlap, 0.0)
      }

      not other.cannot_afford(overlap) and not newcomer.cannot_afford(0.0)
    })

    if not has_room { return false }
  }

  true
}

fn Ledger.is_refereed(self, account: Account) -> Bool { account.tier == @tiers.size - 1 }

// Whether an account can afford `overlap`. It moves to a higher tier if that's needed to tell. Once
// the referee has it, the overlap is left for the caller to ask about.
fn Ledger.settle(edit self, edit account: Account, overlap: Points) -> Bool {
  while not @is_refereed(account) {
    if account.cannot_afford(overlap) { return false }
    if account.can_afford(overlap) { return true }
    if account.tier + 2 < @tiers.size {
      @widen(edit account)
    } else {
      @hand_to_referee(edit account)
    }
  }

  account.balance >= account.least
}

fn Ledger.settle_debit(edit self, at: Size, newcomer: Account) -> Bool {
  debit = @debits[at]
  if @accounts[debit.slot].can_afford(debit.overlap) and not @is_refereed(@accounts[debit.slot]) {
    return true
  }

  var account = @accounts[debit.slot]
  tier = account.tier
  can_afford = @settle(edit account, debit.overlap)
  if account.tier != tier {
    @tiers[tier].members.remove(account.note)
    @tiers[account.tier].members.add(account.note)
    @accounts[debit.slot] = account
  }

  if not can_afford or not @is_refereed(account) { return can_afford }
  overlap = @refereed_overlap(newcomer, account)
  @debits[at].overlap = overlap
  account.balance - overlap >= account.least
}

// Moves an account up a tier, and counts the overlaps that it can now see.
simd fn Ledger.widen(self, edit account: Account) {
  (seen, tier) = (@tiers[account.tier].radius, @tiers[account.tier + 1])
  _ = @changed.all_near(@score.notes, account.note, tier.radius, note => {
    if (@score.notes[note].onset - account.swap.onset).abs() > seen {
      account.balance -= max(
        savings.overlap(@acoustics, account.swap, @accounts[@slots[note]].swap),
        0.0,
      )
    }

    true
  })

  (account.tier, account.set_aside) = (account.tier + 1, tier.beyond.of(account.swap))
}

// Works an account out afresh, with its overlaps in the order in which they arose.
fn Ledger.hand_to_referee(edit self, edit account: Account) {
  var slots = List<Size>()
  _ = @changed.all_near(@score.notes, account.note, @acoustics.horizon, note => {
    slots.push(@slots[note])
    true
  })

  own_slot = if @changed.has(account.note) { @slots[account.note] } else { @accounts.size }
  slots.sort_by(slot => if slot < own_slot { (0, @accounts[slot].note) } else { (1, slot) })
  if @referee is none { @referee = Referee(@instrument, @acoustics.horizon) }
  edit referee = @referee else panic("it was just made")
  saving = referee.saving(@score, account.note, account.change)
  (account.balance, account.least) = (saving, least_to_keep(saving))
  account.tier += 1
  for slot in slots {
    other = @accounts[slot]
    account.balance -= if slot < own_slot {
      @refereed_overlap(account, other)
    } else {
      @refereed_overlap(other, account)
    }
  }
}

fn Ledger.refereed_overlap(edit self, newcomer: Account, other: Account) -> Points {
  if other.swap.onset >= newcomer.swap.onset + @acoustics.horizon { return 0.0 }
  edit referee = @referee else panic("it has an account")
  (a, b) = (@score.notes[newcomer.note], @score.notes[other.note])
  max(referee.overlap((a, newcomer.change), (b, other.change)), 0.0)
}
