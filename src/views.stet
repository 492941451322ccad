// What clients are shown of a permit. These aren't the stored types, so either can change alone.
import json { Json }
import ./permits { Permit, Signature }
import ./plans { Plan }

pub data Signed is Json { by: Text, at: Moment }

pub fn signed(signature: Signature) -> Signed { Signed { by: signature.by.name, at: signature.at } }

pub data PermitView is Json { id: Text, title: Text, plan: Plan, planned: Signed }

pub fn permit_view(id: Str, permit: Permit) -> PermitView {
  PermitView { id, title: permit.title, plan: permit.plan, planned: signed(permit.planned) }
}
