// The forecaster's desk: what was issued, her draft, and what she has decided about each change.
import json { Json }
import ./changes { Change, are_the_differences, compare }
import ./compose { compose }
import ./draft { Draft }
import ./handover { Handover, is_numbered }
import ./messages { Message }
import ./notices { Notice, lane }
import ./places { Place }
import ./proposals { Proposal, settle }
import ./record { Record, agree_until_they_part }
import ./repeating { RepeatRefusal, repeat_of }
import ./sending
import ./takeover { Question, TakeoverRefusal }
import ./terms { Hour }
import ./warnings { gather }
import ./weather { District }

pub type Choice = accept | keep
pub data Decision { proposal: Proposal, choice: Choice }

// All that isn't sent yet, and so all that Undo may bring back.
pub data Work { draft: Draft, decisions: List<Decision> = [] }

// `unread` is the text of a saved desk that couldn't be read, which this one stands in for. It's
// saved with the rest, so the one write that replaces this desk is also what frees its room.
pub type Desk { pub readonly record: Record, pub work: Work, pub readonly unread: Text? = none }
  // These hold for any method that's added later, too.
  claim every method except [take_over] { @unread == old @unread }
  claim every method except [take_over] {
    @unread is none or @record.bulletins == old @record.bulletins
  }
  claim every method except [take_over] { @record.keeps_past_of(old @record) }
  claim every method { (old @record.bulletins).is_prefix_of(@record.bulletins) }
  claim every method {
    if (old @record).is_as_told() { @record.is_as_told() }
  }
  claim every method {
    if is_numbered(old @record.bulletins) { is_numbered(@record.bulletins) }
  }
  claim every method except [send, repeat, take_over] {
    @record.entries == old @record.entries and @record.bulletins == old @record.bulletins
  }

pub Desk is Json

pub type SendRefusal = unread | undecided | nothing_to_send | outdated

pub fn Desk.new(now: Hour) -> Desk {
  claim result.record.is_as_told() and is_numbered(result.record.bulletins)

  Desk { record: Record(now), work: Work { draft: Draft([]) } }
}

// The desk that a saved text opens as.
pub fn read(text: Str, now: Hour) -> Desk {
  claim if json.try_decode<Desk>(text) is some(saved) {
    result == saved
  } else {
    result.unread == text
      and result.record.bulletins.is_empty()
      and result.record.entries.is_empty()
      and result.work.draft.items.is_empty()
  }

  json.try_decode<Desk>(text) else Desk { ..Desk(now), unread: text }
}

pub fn Desk.advance(edit self, hour: Hour) {
  claim @record.keeps_past_of(old @record) and @work == old @work
  claim @record.now == max(old @record.now, hour)

  @record.advance(hour)
}

pub fn Desk.drafted(self) -> List<Notice> { @work.draft.notices(@record.now) }

pub fn Desk.changes(self) -> List<Change> { compare(@record.in_force(), @drafted()) }

pub fn Desk.proposals(self) -> List<Proposal> {
  claim are_the_differences(result, @record.in_force(), @drafted())

  @changes().flat_map(change => change.proposals)
}

// A decision holds for just what was proposed. So if she accepts yellow and then redraws it as red,
// she's asked again. Time passing only undoes it if what's left is no longer the same proposal.
pub fn Desk.choice_for(self, proposal: Proposal) -> Choice? {
  claim (result is none)
    == every decision in @work.decisions { not decision.is_about(proposal, @record.now) }

  claim result is none or any decision in @work.decisions {
    decision.choice == result and decision.proposal.since(@record.now).is_same_as(proposal)
  }

  @work.decisions.last_where(decision => decision.is_about(proposal, @record.now))?.choice
}

pub fn Decision.is_about(self, proposal: Proposal, now: Hour) -> Bool {
  @proposal.since(now).is_same_as(proposal)
}

pub fn Desk.undecided(self) -> List<Proposal> {
  claim every proposal: Proposal {
    result.has(proposal) == (@proposals().has(proposal) and @choice_for(proposal) is none)
  }

  @proposals().filter(proposal => @choice_for(proposal) is none)
}

// A choice of none leaves them undecided again.
pub fn Desk.decide(edit self, proposals: [Proposal], choice: Choice?) {
  claim @record == old @record and @work.draft == old @work.draft
  claim every proposal in proposals {
    if proposal.since(@record.now).is_same_as(proposal) { @choice_for(proposal) == choice }
  }

  // Nothing else is decided along with them.
  claim every decision in @work.decisions {
    (old @work.decisions).has(decision)
      or (proposals.has(decision.proposal) and decision.choice == choice)
  }

  claim every decision in old @work.decisions {
    @work.decisions.has(decision)
      or any proposal in proposals { decision.is_about(proposal, @record.now) }
  }

  now = @record.now
  @work.decisions.retain(
    decision => not proposals.any(proposal => decision.is_about(proposal, now))
  )
  chosen = choice else return
  for proposal in proposals { @work.decisions.push(Decision { proposal, choice: chosen }) }
}

// The proposals that can be accepted all at once.
pub fn Desk.undecided_minor(self) -> List<Proposal> {
  claim every proposal in result { proposal.raises_nothing(@record.in_force()) }
  claim every proposal in result { proposal.revision(@record.in_force()).keeps_levels() }

  // Nothing that's accepted unread gives a district a level that it didn't have for those hours.
  claim every proposal in result {
    every terms in proposal.begun {
      every hour in terms.from..terms.to {
        any had in lane(@record.in_force(), proposal.place()) {
          had.level == terms.level and had.covers(hour)
        }
      }
    }
  }

  claim every proposal: Proposal {
    result.has(proposal) == (@undecided().has(proposal) and proposal.is_minor(@record.in_force()))
  }

  issued = @record.in_force()
  @undecided().filter(proposal => proposal.is_minor(issued))
}

// Changes the draft, and forgets the decisions about what it no longer proposes.
pub fn Desk.redraft(edit self, change: fn(edit Draft)) {
  now = @record.now
  @work.draft = @work.draft.since(now)
  change(edit @work.draft)
  proposals = @proposals()
  @work.decisions.retain(decision => proposals.any(proposal => decision.is_about(proposal, now)))
}

// Starts the draft again from what's issued.
pub fn Desk.discard_draft(edit self) {
  claim @record == old @record and @work.decisions.is_empty()
  claim every notice: Notice {
    @record.in_force().has(notice) == any item in @work.draft.items { item.warning.gives(notice) }
  }

  @work = Work { draft: Draft(gather(@record.in_force())) }
}

pub fn Desk.accepted(self) -> List<Proposal> {
  claim every proposal in result {
    any decision in @work.decisions {
      decision.choice == :accept and decision.is_about(proposal, @record.now)
    }
  }

  @proposals().filter(proposal => @choice_for(proposal) == :accept)
}

// The districts in which she has turned down a rise.
pub fn Desk.held_back(self) -> List<District> {
  claim every district: District {
    result.has(district) == any proposal in @proposals() {
      proposal.district == district
        and @choice_for(proposal) == :keep
        and not proposal.raises_nothing(@record.in_force())
    }
  }

  issued = @record.in_force()
  rises =
    @proposals().filter(proposal => @choice_for(proposal) == :keep and proposal.is_rise(issued))
  District.all.filter(district => rises.any(proposal => proposal.district == district))
}

// Whether she has made this choice about a proposal that ends or begins this notice.
pub spec fn Desk.has_chosen(self, choice: Choice?, notice: Notice) -> Bool {
  any proposal in @proposals() {
    proposal.concerns(notice) and @choice_for(proposal) == choice
  }
}

// The picture that gets sent: the draft where she has accepted it, and as issued everywhere else.
pub fn Desk.settled(self) -> List<Notice> {
  claim every notice in result { notice.terms.from >= @record.now }
  claim every notice: Notice {
    result.has(notice)
      == if @has_chosen(:accept, notice) {
        @drafted().has(notice)
      } else {
        @record.in_force().has(notice)
      }
  }

  settle(@record.in_force(), @drafted(), @accepted())
}

// The picture that's still on offer: the draft, less what she has turned down.
pub fn Desk.proposed(self) -> List<Notice> {
  claim every notice: Notice {
    result.has(notice)
      == if @has_chosen(:accept, notice) or @has_chosen(none, notice) {
        @drafted().has(notice)
      } else {
        @record.in_force().has(notice)
      }
  }

  settle(
    @record.in_force(),
    @drafted(),
    @proposals().filter(proposal => @choice_for(proposal) != :keep),
  )
}

// Whether this notice is drafted or issued but not both, and so is put to her in the review.
spec fn Desk.differs_in(self, notice: Notice) -> Bool {
  @drafted().has(notice) != @record.in_force().has(notice)
}

pub fn Desk.messages(self) -> List<Message> { compose(@record, @settled()) }

// Sends the messages that she has read. If an hour has ended since, or the draft has changed in
// another tab, they may no longer be the right ones, and then nothing goes out.
pub fn Desk.send(edit self, reviewed: [Message]) {
  claim succeeds
    == (old @unread is none
      and (old self).undecided().is_empty()
      and not reviewed.is_empty()
      and (old self).messages() == reviewed)
  claim if fails { identical(self, old self) }
  claim if succeeds {
    sending.keeps_promises(reviewed, old @record, @record, (old self).settled())
  }

  // The draft outlasts sending. What's left to review is just what she turned down, undecided
  // again.
  claim @work.draft == old @work.draft and @record.now == old @record.now
  claim if succeeds { @work.decisions.is_empty() }
  claim if succeeds {
    every notice: Notice { @differs_in(notice) == (old self).has_chosen(:keep, notice) }
  }

  if @unread is not none { fail SendRefusal.unread }
  if not @undecided().is_empty() { fail SendRefusal.undecided }
  if @messages() != reviewed { fail SendRefusal.outdated }
  if reviewed.is_empty() { fail SendRefusal.nothing_to_send }
  settled = @settled()
  spec before = @record
  _ = sending.send(edit @record, settled)
  proof handover.numbers_carry_on(before, @record, reviewed)
  @work.decisions.clear()
}

// Sends a message again, provided that it would go to the districts that she was asked about.
pub fn Desk.repeat(edit self, picked: Message, asked: [District]) {
  claim succeeds
    == (old @unread is none
      and repeat_of(old @record, picked) returns message
      and message.districts == asked)
  claim if fails { identical(self, old self) }

  // The brief's promises are kept, and the settled picture is just what was already issued.
  claim if succeeds and repeat_of(old @record, picked) returns message {
    sending.keeps_promises([message], old @record, @record, (old @record).in_force())
  }

  // Her draft and her decisions are as they were, and so is what the draft differs in.
  claim identical(@work, old @work) and @record.now == old @record.now
  claim every notice: Notice { @differs_in(notice) == (old self).differs_in(notice) }

  if @unread is not none { fail RepeatRefusal.unread }
  message = repeat_of(@record, picked)
  if message.districts != asked { fail RepeatRefusal.outdated }
  repeating.send(edit @record, message)
}

// Takes a file over, keeping her own draft in the places that she picked. If another tab or the
// clock has made the question that she answered untrue, nothing changes.
pub fn Desk.take_over(edit self, file: Handover, asked: Question, kept: [Place], real_hour: Hour) {
  claim succeeds == (takeover.ask(old self, file, real_hour) returns question and question == asked)
  claim if fails { identical(self, old self) }

  // Nothing is sent, and the issued warnings and the past are just what the bulletins give.
  claim if succeeds {
    @record.bulletins == file.record.bulletins and @record.is_as_told()
  }

  claim if succeeds { @record.now == max(old @record.now, file.record.now) }

  // No hour before the first new bulletin changes. If there's none, no hour does.
  claim if succeeds and (old @record).is_as_told() {
    every told: Notice {
      every hour: Int {
        (any added in @record.bulletins[(old @record.bulletins.size)..] { added.hour <= hour })
          or @record.says(told, hour) == (old @record).says(told, hour)
      }
    }
  }

  claim if succeeds {
    @work.decisions.is_empty() and @work != old @work and @unread is none
  }

  claim if succeeds {
    every notice: Notice {
      @drafted().has(notice)
        == if asked.offers(notice.place()) and kept.has(notice.place()) {
          (old @work.draft).notices(@record.now).has(notice)
        } else {
          file.draft.notices(@record.now).has(notice)
        }
    }
  }

  // Whatever she had added to the issued warnings, or taken from them, stays so unless she was
  // asked.
  claim if succeeds and @drafted() returns after {
    every notice: Notice {
      drafted = (old @work.draft).notices(@record.now).has(notice)
      drafted == (old @record).as_of(@record.now).in_force().has(notice)
        or drafted == after.has(notice)
        or asked.offers(notice.place())
    }
  }

  question = takeover.ask(self, file, real_hour) catch _ { fail TakeoverRefusal.outdated }
  if question != asked { fail TakeoverRefusal.outdated }
  spec now = max(@record.now, file.record.now)
  spec mine = @work.draft.notices(now)
  spec issued = @record.as_of(now).in_force()
  spec theirs = file.draft.notices(now)
  prove every notice: Notice {
    mine.has(notice) == issued.has(notice)
      or mine.has(notice) == theirs.has(notice)
      or asked.offers(notice.place())
  } by {
    takeover.work_is_offered(asked, mine, issued, theirs, notice)
  }

  picked = kept.filter(place => asked.offers(place))
  @work = Work { draft: takeover.combine(@work.draft, file.draft, picked) }
  @unread = none
  spec before = @record
  @record = file.record.as_of(@record.now)
  prove every told: Notice {
    every hour: Int {
      not before.is_as_told()
        or (any added in @record.bulletins[before.bulletins.size..] { added.hour <= hour })
        or @record.says(told, hour) == before.says(told, hour)
    }
  } by {
    if before.is_as_told() { agree_until_they_part(before, @record, told, hour) }
  }
}
