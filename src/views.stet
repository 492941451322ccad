// What clients are shown of a permit. These aren't the stored types, so either can change alone.
import json { Json }
import ./permits { Permit, Signature, Status }
import ./piping { Position, Tag }
import ./plans { Plan }

pub data Signed is Json { by: Text, at: Moment }

pub fn signed(signature: Signature) -> Signed { Signed { by: signature.by.name, at: signature.at } }

data ValveView { tag: Tag, position: Position, set: Signed?, verified: Signed? }

pub data PermitView is Json {
  id: Text,
  title: Text,
  status: Status,
  plan: Plan,
  planned: Signed,
  valves: List<ValveView>,
}

pub fn permit_view(id: Str, permit: Permit) -> PermitView {
  valves = permit.plan.tags().map(tag => {
    setting = permit.settings.get(tag)
    ValveView {
      tag,
      position: permit.plan.position_of(tag),
      set: (setting?.set).map(signed),
      verified: (setting?.verified).map(signed),
    }
  })

  PermitView {
    id,
    title: permit.title,
    status: permit.status(),
    plan: permit.plan,
    planned: signed(permit.planned),
    valves,
  }
}
