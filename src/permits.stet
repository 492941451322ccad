// One work permit, and who has signed for what on it.
import server/store
import ./piping { Position, Tag }
import ./plans { Plan }

pub type Title = Text where 1 <= it.size <= 500
pub data Person { id: Text, name: Text }
pub data Signature { by: Person, at: Moment }

// An operator's word that a valve is in its position, and a second one's that they've seen it so.
pub data Setting { set: Signature, verified: Signature? = none }

// What an operator reports of a valve.
pub data Report { tag: Tag, position: Position }

pub type Step = set(Report) | verify(Report)

pub table Refusal  | message: Str {
  not_in_plan      | "The plan doesn't list that valve."
  wrong_position   | "The plan demands the other position."
  barriers_first   | "Nothing is opened until every valve to close has been verified."
  not_set          | "That valve hasn't been set."
  already_verified | "That valve has been verified already."
  same_operator    | "A valve has to be verified by someone other than the operator who set it."
}

pub type Status = isolating | isolated

// Each permit has its own settings, even of a valve that another permit already holds.
pub type Permit {
  pub readonly title: Title,
  pub readonly plan: Plan,
  pub readonly planned: Signature,
  pub readonly settings: Map<Tag, Setting> = Map(),
}

pub Permit is store.Row
pub Permit is Equal

pub fn Permit.new(take title: Title, take plan: Plan, take planned: Signature) -> Permit {
  Permit { title, plan, planned }
}

// A live permit relies on every valve in its plan.
pub fn Permit.is_live(self) -> Bool { true }

fn Permit.is_verified(self, tag: Tag) -> Bool { @settings.get(tag)?.verified is not none }

pub fn Permit.has_barriers(self) -> Bool { @plan.close.all(tag => @is_verified(tag)) }

fn Permit.is_isolated(self) -> Bool { @has_barriers() and @plan.open.all(tag => @is_verified(tag)) }

pub fn Permit.status(self) -> Status {
  if @is_isolated() { :isolated } else { :isolating }
}

pub fn Permit.take_step(edit self, step: Step, take signature: Signature) {
  match step {
    :set(report) => @set(report, signature)
    :verify(report) => @verify(report, signature)
  }
}

// Until a valve is verified it can be set again, as by a verifier who finds it wrong. It's then
// that operator's work that someone else has to verify.
fn Permit.set(edit self, report: Report, take signature: Signature) {
  @check_report(report)
  if report.position is :open and not @has_barriers() { fail Refusal.barriers_first }
  @settings[report.tag] = Setting { set: signature }
}

fn Permit.verify(edit self, report: Report, take signature: Signature) {
  @check_report(report)
  setting = @settings.get(report.tag) else fail Refusal.not_set
  if setting.set.by.id == signature.by.id { fail Refusal.same_operator }
  @settings[report.tag] = Setting { ..setting, verified: signature }
}

fn Permit.check_report(self, report: Report) {
  if not @plan.tags().has(report.tag) { fail Refusal.not_in_plan }
  if report.position != @plan.position_of(report.tag) { fail Refusal.wrong_position }
  if @is_verified(report.tag) { fail Refusal.already_verified }
}
