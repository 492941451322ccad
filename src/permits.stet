// One work permit, and who has signed for what on it.
import server/store
import ./piping { Position, Tag }
import ./plans { Plan }
import ./shifts { Shift }

pub type Title = Text where 1 <= it.size <= 500
pub type Reason = Text where 1 <= it.size <= 500
pub data Person { id: Text, name: Text }

pub type Signature { pub readonly by: Person, pub readonly at: Moment, pub readonly shift: Shift }
pub Signature is store.Row
pub Signature is Equal

pub fn Signature.new(take by: Person, at: Moment) -> Signature {
  claim result.at == at and result.shift == shifts.at(at)

  Signature { by, at, shift: shifts.at(at) }
}

// An operator's word that a valve is in its position, and a second one's that they've seen it so.
pub data Setting { set: Signature, verified: Signature? = none }

// The position that an operator has seen a valve in.
pub data Sighting { tag: Tag, position: Position }

// The area authority's leave for one crew lead to work for one shift, once that lead accepts it.
pub data Issue { issued: Signature, crew_lead: Person, accepted: Signature? = none }

// Who stopped the work and why, with the valve if it was for one that failed.
pub data Stop { signature: Signature, reason: Reason, tag: Tag? = none }

// The area authority's moving of work from one permit to another, by their ids.
pub data Transfer { from: Text, to: Text, reason: Reason }

pub type Step =
  | set(Sighting)
  | verify(Sighting)
  | issue(crew_lead: Person)
  | accept
  | finish
  | cancel
  | stop(Reason)

pub table Refusal  | message: Str {
  not_in_plan      | "The plan doesn't list that valve."
  wrong_position   | "The plan demands the other position."
  barriers_first   | "Nothing is opened until every valve to close has been verified."
  not_set          | "That valve hasn't been set."
  already_verified | "That valve has been verified already."
  same_operator    | "A valve has to be verified by someone other than the operator who set it."
  not_isolated     | "Every valve has to be set and verified first."
  not_issued       | "The area authority hasn't issued the permit for this shift."
  other_crew       | "The permit is issued to another crew lead."
  already_accepted | "The permit has been accepted for this shift already."
  not_accepted     | "The crew lead hasn't accepted the permit for this shift."
  work_has_begun   | "The pipe may be open, so a crew lead has to finish this permit."
  ended            | "The permit has been finished, canceled or transferred."
  not_stopped      | "Only a stopped permit's work can be transferred."
  not_covered      | "It takes another permit with all of the work, and no lower required_closed."
}

// Work may go on only while a permit is `working`. It's `suspended` once its shift is over.
pub type Status =
  | isolating
  | isolated
  | issued
  | working
  | suspended
  | stopped
  | finished
  | canceled
  | transferred

// Each permit has its own settings, even of a valve that another permit already holds.
pub type Permit {
  pub readonly title: Title,
  pub readonly plan: Plan,
  pub readonly planned: Signature,
  pub readonly settings: Map<Tag, Setting> = Map(),
  pub readonly issue: Issue? = none,
  pub readonly has_work_begun: Bool = false,
  pub readonly ended: Signature? = none,
  pub readonly stopped: Stop? = none,  // The latest stop, unless it has been issued since.

  // Its closed valves were all verified, and then one of them failed.
  pub readonly has_lost_barriers: Bool = false,
  pub readonly transferred_to: Text? = none,
}
  // Nobody verifies their own work.
  claim @settings.all((_, setting) => setting.verified?.by.id != setting.set.by.id)

  // Nothing is opened until every valve to close is verified.
  // allow(slow-guard): a plan has at most 400 valves.
  claim @settings.all((tag, _) => @plan.close.has(tag))
    or every tag in @plan.close { @settings.get(tag)?.verified is not none }

  // It's issued only once every valve is verified.
  claim @issue is none
    or every tag in @plan.close + @plan.open { @settings.get(tag)?.verified is not none }

  // A stop withdraws the issue, and a new issue ends the stop.
  claim @issue is none or @stopped is none

  claim @transferred_to is none or @ended is not none

  // It's accepted only by the lead that it's issued to, and in the same shift.
  claim if @issue is some(issue) and issue.accepted is some(accepted) {
    accepted.by.id == issue.crew_lead.id
      and accepted.shift == issue.issued.shift
      and @has_work_begun
  }

pub Permit is store.Row
pub Permit is Equal

pub fn Permit.new(take title: Title, take plan: Plan, take planned: Signature) -> Permit {
  Permit { title, plan, planned }
}

// A live permit relies on every valve in its plan.
pub fn Permit.is_live(self) -> Bool { @ended is none }

fn Permit.is_verified(self, tag: Tag) -> Bool { @settings.get(tag)?.verified is not none }

pub fn Permit.has_barriers(self) -> Bool {
  claim result == every tag in @plan.close { @has_two_signatures(tag) }

  @plan.close.all(tag => @is_verified(tag))
}

// Once this is so, an operator may have opened something behind its closed valves.
pub fn Permit.has_ever_had_barriers(self) -> Bool { @has_lost_barriers or @has_barriers() }

fn Permit.is_isolated(self) -> Bool { @has_barriers() and @plan.open.all(tag => @is_verified(tag)) }

// One person has set the valve, and another has verified it.
spec fn Permit.has_two_signatures(self, tag: Tag) -> Bool {
  @settings.get(tag) is some(setting)
    and setting.verified is some(verified)
    and verified.by.id != setting.set.by.id
}

pub fn Permit.status(self, now: Moment) -> Status {
  claim (result is :finished | :canceled | :transferred) == not @is_live()
  claim (result is :stopped) == (@is_live() and @stopped is not none)
  claim if @is_live() and result is not :stopped {
    (result is not :isolating) == every tag in @plan.close + @plan.open { @has_two_signatures(tag) }
  }

  // Nobody works on a permit that wasn't issued and accepted in the current shift.
  claim if result is :working {
    @is_live()
      and @issue is some(issue)
      and issue.accepted is some(accepted)
      and issue.issued.shift == shifts.at(now)
      and accepted.shift == shifts.at(now)
  }

  if @transferred_to is not none { return :transferred }
  if not @is_live() {
    return if @has_work_begun { :finished } else { :canceled }
  }

  if @stopped is not none { return :stopped }
  issue = @issue else return if @is_isolated() { :isolated } else { :isolating }
  if issue.issued.shift != shifts.at(now) { return :suspended }
  if issue.accepted is none { :issued } else { :working }
}

// The step puts its signature in one place, and in no other. So a valve gets one only from a
// sighting of that very valve.
pub spec fn Permit.has_signed(self, before: Permit, step: Step, signature: Signature) -> Bool {
  @planned == before.planned
    and @transferred_to is none
    and (every tag: Tag {
      match step {
        :set(seen) if seen.tag == tag => @settings.get(tag) == Setting { set: signature }
        :verify(seen) if seen.tag == tag => before.settings.get(tag) is some(setting)
          and @settings.get(tag) == Setting { set: setting.set, verified: signature }
        else => @settings.get(tag) == before.settings.get(tag)
      }
    })
    and match step {
      :issue(crew_lead) => @issue == Issue { issued: signature, crew_lead }
      :accept => before.issue is some(issue)
        and issue.accepted is none
        and @issue == Issue { ..issue, accepted: signature }
      :stop(_) => @issue is none
      else => @issue == before.issue
    }
    and match step {
      :stop(reason) => @stopped == Stop { signature, reason }
      :issue(_) => @stopped is none
      else => @stopped == before.stopped
    }
    and match step {
      :finish => @ended == signature and @has_work_begun
      :cancel => @ended == signature and not @has_work_begun
      else => @ended == before.ended
    }
}

pub fn Permit.sign_step(edit self, step: Step, take signature: Signature) {
  claim @plan == old @plan
  claim if succeeds { (old self).is_live() }
  claim @has_work_begun or not old @has_work_begun

  // A valve is set or verified only in the position that the plan demands, and as open only
  // behind the plan's verified barriers.
  claim if succeeds and step is :set(seen) | :verify(seen) {
    @plan.demands(seen.tag, seen.position) and (seen.position is :closed or @has_barriers())
  }

  claim if succeeds { @has_signed(old self, step, signature) } else { identical(self, old self) }

  // Once the pipe may be open, only the lead who accepted the work for this shift can end it.
  claim if succeeds and not @is_live() and old @has_work_begun {
    (old @issue)?.accepted is some(accepted)
      and accepted.by.id == signature.by.id
      and accepted.shift == signature.shift
  }

  if not @is_live() { fail Refusal.ended }
  match step {
    :set(seen) => @set(seen, signature)
    :verify(seen) => @verify(seen, signature)
    :issue(crew_lead) => @issue_to(crew_lead, signature)
    :accept => @accept(signature)
    :finish => @finish(signature)
    :cancel => @cancel(signature)
    :stop(reason) => {
      if not @can_stop() { fail Refusal.not_issued }
      @stop(Stop { signature, reason })
    }
  }
}

// Until a valve is verified it can be set again, as by a verifier who finds it wrong. It's then
// that operator's work that someone else has to verify.
fn Permit.set(edit self, seen: Sighting, take signature: Signature) {
  @check_set(seen)
  @settings[seen.tag] = Setting { set: signature }
}

// Fails just as the step that sets the valve would.
pub fn Permit.check_set(self, seen: Sighting) {
  if not @is_live() { fail Refusal.ended }
  @check_sighting(seen)
  if seen.position is :open and not @has_barriers() { fail Refusal.barriers_first }
}

fn Permit.verify(edit self, seen: Sighting, take signature: Signature) {
  @check_sighting(seen)
  setting = @settings.get(seen.tag) else fail Refusal.not_set
  if setting.set.by.id == signature.by.id { fail Refusal.same_operator }
  @settings[seen.tag] = Setting { ..setting, verified: signature }
}

fn Permit.check_sighting(self, seen: Sighting) {
  if not @plan.tags().has(seen.tag) { fail Refusal.not_in_plan }
  if seen.position != @plan.position_of(seen.tag) { fail Refusal.wrong_position }
  if @is_verified(seen.tag) { fail Refusal.already_verified }
}

// This replaces any earlier issue and its acceptance, so it also hands the work to another lead.
fn Permit.issue_to(edit self, crew_lead: Person, take signature: Signature) {
  if not @is_isolated() { fail Refusal.not_isolated }
  @stopped = none
  @issue = Issue { issued: signature, crew_lead }
}

fn Permit.accept(edit self, take signature: Signature) {
  issue = @issue_for(signature)
  if issue.accepted is not none { fail Refusal.already_accepted }
  @issue = Issue { ..issue, accepted: signature }
  @has_work_begun = true
}

// Only the lead who has the work now can know that the pipe is closed up again.
fn Permit.finish(edit self, take signature: Signature) {
  if @issue_for(signature).accepted is none { fail Refusal.not_accepted }
  @ended = signature
}

fn Permit.cancel(edit self, take signature: Signature) {
  if @has_work_begun { fail Refusal.work_has_begun }
  @ended = signature
}

// One that's still `isolating` or `isolated` has no work to stop.
fn Permit.can_stop(self) -> Bool { @issue is not none or @stopped is not none }

fn Permit.stop(edit self, take stop: Stop) {
  @issue = none
  @stopped = stop
}

// Withdraws all that rested on one of the plan's valves, which has failed.
pub fn Permit.lose_valve(edit self, tag: Tag, stop: Stop) {
  claim @has_lost(old self, tag, stop)

  if @can_stop() { @stop(stop) }
  if @plan.close.has(tag) {
    @has_lost_barriers = @has_ever_had_barriers()
    closed = Set.of(@plan.close)
    @settings.retain((other, _) => other != tag and closed.has(other))
  } else {
    _ = @settings.swap_remove(tag)
  }
}

// What a report of one of its valves does to a permit.
pub spec fn Permit.has_lost(self, before: Permit, failed: Tag, stop: Stop) -> Bool {
  @title == before.title
    and @plan == before.plan
    and @planned == before.planned
    and @has_work_begun == before.has_work_begun
    and @ended == before.ended
    and @transferred_to == before.transferred_to
    and @has_ever_had_barriers() == before.has_ever_had_barriers()
    and @issue is none
    and (if before.issue is none and before.stopped is none {
      @stopped is none
    } else {
      @stopped == stop
    })
    and every tag: Tag {
      if tag == failed or (@plan.close.has(failed) and not @plan.close.has(tag)) {
        @settings.get(tag) is none
      } else {
        @settings.get(tag) == before.settings.get(tag)
      }
    }
}

// Ends this permit and stops its successor, so that a lead has to accept the work afresh.
pub fn Permit.transfer(
  edit self,
  edit successor: Permit,
  transfer: Transfer,
  signature: Signature,
) {
  if not @is_live() or not successor.is_live() { fail Refusal.ended }
  if @stopped is none { fail Refusal.not_stopped }
  if transfer.from == transfer.to or not successor.plan.covers(@plan) { fail Refusal.not_covered }
  if not successor.is_isolated() { fail Refusal.not_isolated }
  @ended = signature
  @transferred_to = transfer.to
  successor.stop(Stop { signature, reason: transfer.reason })
  if @has_work_begun { successor.has_work_begun = true }
}

// The issue that a crew lead signs under, which has to be theirs and for the current shift.
fn Permit.issue_for(self, signature: Signature) -> Issue {
  issue = @issue else fail Refusal.not_issued
  if issue.issued.shift != signature.shift { fail Refusal.not_issued }
  if issue.crew_lead.id != signature.by.id { fail Refusal.other_crew }
  issue
}

// Whether a change that `caller` makes at `now` may turn `before` into this permit. It's a rule for
// every route, so it looks only at the two permits and the plan's `failed` valves, and not at the
// steps above.
pub fn Permit.may_follow(
  self,
  before: Permit,
  caller: Str,
  now: Moment,
  failed: [Tag] = [],
) -> Bool {
  has_failed_barrier = failed.any(tag => @plan.close.has(tag))
  is_same_job = @title == before.title and @plan == before.plan and @planned == before.planned
  forgets_nothing = (@has_work_begun or not before.has_work_begun)
    and before.settings.all((tag, setting) => {
      setting.verified is none
        or @settings.get(tag) == setting
        or failed.has(tag)
        or (has_failed_barrier and not @plan.close.has(tag))
    })

  before.is_live()
    and is_same_job
    and forgets_nothing
    and (@is_live()
      or not @has_work_begun
      or before.is_worked_by(caller, now)
      or @transferred_to is not none)
}

fn Permit.is_worked_by(self, lead: Str, now: Moment) -> Bool {
  @issue?.accepted is some(accepted) and accepted.by.id == lead and accepted.shift == shifts.at(now)
}
