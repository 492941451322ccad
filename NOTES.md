# Notes

## Rules that must always hold
What rules 1, 2 and 11 say about pressure assumes that no valve has failed.

1. Pressure can't reach my work: every path to it from a pressure source crosses the required number
   of valves that my own permit keeps closed.
2. My section is drained through a vent that my permit keeps open, and no vent is ever opened to
   pressure, either while isolating or while restoring.
3. No two live permits demand opposite positions of one valve.
4. A valve is never released while any live permit relies on it. No stop, report or clear releases one,
   or lets a barrier be restored before its vent.
5. No permit is issued until one operator has set each of its valves, and another has verified it.
6. Nobody works on a permit that wasn't issued and accepted in the current shift.
7. My permit is never dropped or given another plan, and once work has begun, only the lead who has
   accepted it for this shift can end it. The one exception is the area authority's transfer.
8. A released valve is on the list of the permit whose end released it. It stays released, and on that
   list, until an operator signs for restoring it.
9. People sign only for themselves, and only for what their role allows.
10. A valve is recorded as set or restored only by the one operator who has taken it for that move. It
    stays theirs until they record the move, or they or the area authority sign for giving it back.
11. While I have a valve, making my move can't open a vent to pressure or undo a live permit's
    protection, whatever has happened since I took it.
12. An operator on the way to open a vent is in the `call_back` of each failed valve that protects it.
13. Once a valve is reported, nobody works on a permit that lists it until it's cleared, two operators
    have set and verified it since the report, and the permit is issued and accepted again.
14. Loading a drawing changes no permit, signature, take, failure or held valve, and a held valve's tag
    still means the same valve in it.
15. Begun work always has a live permit covering its sections, until a lead finishes it. A permit never
    loses sight of work that it inherited.
16. Neither size nor full memory defeats a stop, a report or a permit's end, within the room that
    README.md gives under "Memory". The log stays in memory, so that room has an end.

## Other rules
### Plans and drawings
- The piping gives the required number of closed valves, for each pressure source. A planner can ask
  for more, and never for fewer. A bleed between two closed valves is allowed, but isn't demanded.
- A plan has to be safe by itself. A valve that it doesn't list counts as open to pressure, even if
  it's normally closed or another permit holds it, and as closed to draining.
- A plan may close a vent or open a valve. Whatever it opens needs one closed valve on every path
  from a source, and not the full required number.
- A live permit's plan has to be safe on a new drawing even if none of its valves has been set yet.
- A vent that's held open, and is cut off from pressure by the valves that ended permits have left closed
  for it, has to be cut off by them in a new drawing too. One closed valve on each path is enough. That
  isn't asked while a live permit keeps the vent open with all of its closed valves verified. A vent that
  no source could reach at all counts as cut off, even if no valve was left closed for it.
- The piping has at most 10,000 sections, 10,000 sources, and 20,000 valves and vents. A source
  requires 1 to 9 closed valves. A plan has at most 200 each of sections, valves to close and valves
  to open. A section's name or a tag has at most 64 bytes, and a title 500. A tag has only ASCII
  letters, digits, hyphens and underscores.

### Permits
- The shift changes at 07:00 and 19:00, Norwegian time, whether or not anyone tells the service.
- Each permit sets and verifies all of its own valves, even those that another already holds.
- Until a valve is verified, any operator can set it again, and someone else then has to verify it.
- Verifying a valve ignores a take and doesn't end it. The taker's set is then refused, as it is once
  the permit has ended, so they have to give the valve back.
- The area authority can issue a permit again at any time, which stops the work until it's accepted.
- A stopped permit can be stopped again, which replaces its `stopped`, tag and all. It can be canceled
  if work never began on it, and a transfer ends it as `transferred` either way.
- A failure whose tag has left the drawing can be cleared, but not reported again.

### Restoring
- An ended permit's valves stay held until an operator records each as restored, even if none was
  recorded as set, since someone may have moved one.
- A released valve can't be in a new plan until it's restored, because an operator may be on the way
  to it. So to correct a plan, submit the new one before canceling the old.
- If a permit's closed valves were ever all verified, they wait for what it opens: they aren't restored
  until that has been, and aren't released while a live permit lists it. The exception is a valve or vent
  that another live permit keeps open, if that permit's closed valves are all verified at the moment that
  this one ends.
- A plan's closed valves can't be verified if they and those that wait for something that it opens add up
  to more than 1,000. The last to be verified also counts, once each, the other closed valves of live
  permits that open any of the same things and have ever had all of theirs verified. Once a permit has
  passed that, it's never refused for room again. Nor is one whose closed valves were all verified by a
  build that had no reports.
- `safe_to_restore` is never cut short. But a permit that ended under an older build lists a valve that
  another permit closed only until that valve's vent is restored. `GET /valves?released=true` has it
  either way.

### People, retries and the log
- A person has one role at a time, and an admin may give themselves one.
- A taker who is no longer an operator gets 403 from give-back, so the area authority has to do it.
- Once the admin has set someone's role, a retry of their earlier take gets 409 `already_done` if they
  still have the valve for that move.
- A caller may use any number of idempotency keys. With memory full, a retry still gets its reply, and a
  write that's out of order still gets its usual refusal.
- A refused request changes nothing and isn't logged, since it may be a mistyped tag. So a set or a
  verify that says a barrier is open doesn't stop the work. That takes a stop, or a report of the valve.
- A report's or a clear's line shows in the log of each live permit that lists the valve then.
- Each accepted setting of a role gets a `role` line in the log, with `person` and `role` (null if it's
  taken away), and each accepted drawing gets a `piping` line. Both are in the admin's name, and are
  added even if the role or the drawing is the same as before.
