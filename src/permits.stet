// One work permit, and who has signed for what on it.
import server/store
import ./plans { Plan }

pub type Title = Text where 1 <= it.size <= 500
pub data Person { id: Text, name: Text }
pub data Signature { by: Person, at: Moment }

pub type Permit {
  pub readonly title: Title,
  pub readonly plan: Plan,
  pub readonly planned: Signature,
}

pub Permit is store.Row
pub Permit is Equal

pub fn Permit.new(take title: Title, take plan: Plan, take planned: Signature) -> Permit {
  Permit { title, plan, planned }
}

// A live permit relies on every valve in its plan.
pub fn Permit.is_live(self) -> Bool { true }
