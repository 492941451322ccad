# Notes

## Open questions for the owner
1. **Should the log move to disk?** Each stop and report adds a line to it, and it's kept in memory for
   good, so no reserve can keep rule 16 for ever. Once memory is full, there's room for some 90 more stops
   for each MB of the limit, and logins draw on that too. The store's tables on disk would lift that, but
   they're experimental, and moving to them is hard to undo. So today the limit has to be raised in time.

## Rules that must always hold
What rules 1, 2 and 11 say about pressure assumes that no valve has failed.

1. Pressure can't reach my work: every path to it from a pressure source crosses the required number
   of valves that my own permit keeps closed.
2. My section is drained through a vent that my permit keeps open, and no vent is ever opened to
   pressure, either while isolating or while restoring.
3. No two live permits demand opposite positions of one valve.
4. A valve is never released while any live permit relies on it.
5. No permit is issued until one operator has set each of its valves, and another has verified it.
6. Nobody works on a permit that wasn't issued and accepted in the current shift.
7. My permit is never dropped or given another plan, and once work has begun, only the lead who has
   accepted it for this shift can end it. The one exception is the area authority's transfer.
8. A released valve is on the list of the permit whose end released it. It stays released, and on that
   list, until an operator signs for restoring it.
9. People sign only for themselves, and only for what their role allows.
10. No valve is recorded as set or restored except by the one operator who has taken it for that move.
11. While I have a valve, making my move can't open a vent to pressure or undo a live permit's
    protection, whatever has happened since I took it.
12. A valve stays mine until I record the move, or I or the area authority sign for giving it back.
13. Once a valve is reported, nobody works on a permit that lists it until it's cleared, two operators
    have set and verified it since the report, and the permit is issued and accepted again.
14. Stopping, reporting and clearing never release a valve, or let a barrier be restored before its vent.
15. Begun work always has a live permit covering its sections, until a lead finishes it.
16. Neither size nor full memory ever defeats a stop, a report or a permit's end.
17. Loading a drawing changes no permit, signature, take, failure or held valve.
18. For as long as a valve is held, its tag means the same valve in the drawing.
19. An operator on the way to open a vent is in the `call_back` of each failed valve that protects it.
20. A permit never loses sight of work that it inherited.

## Other rules
- The piping gives the required number of closed valves, for each pressure source. A planner can ask
  for more, and never for fewer. A bleed between two closed valves is allowed, but isn't demanded.
- The shift changes at 07:00 and 19:00, Norwegian time, whether or not anyone tells the service.
- A permit is live from the moment that its plan is accepted until it's finished, canceled or
  transferred. So it holds its valves before it's issued, and while it's suspended or stopped.
- A new drawing has to have each held valve as it was, and each live permit's plan has to pass the plan
  check's trace on it, even if none of its valves has been set yet.
- A vent that's held open, and is cut off from pressure by the valves that ended permits have left closed
  for it, has to be cut off by them in a new drawing too. One closed valve on each path is enough. That
  isn't asked while a live permit keeps the vent open with all of its closed valves verified. A vent that
  no source could reach at all counts as cut off, even if no valve was left closed for it.
- A clear's line shows in the log of each live permit that lists the valve then, as a report's does.
- A refused request changes nothing and isn't logged, since it may be a mistyped tag. So a set or a
  verify that says a barrier is open doesn't stop the work. That takes a stop, or a report of the valve.
- A stopped permit can be stopped again, which replaces its `stopped`, tag and all. It can be canceled
  if work never began on it, and a transfer ends it as `transferred` either way.
- A failure whose tag has left the drawing can be cleared, but not reported again.
- A taker who is no longer an operator gets 403 from give-back, so the area authority has to do it.
- Each accepted setting of a role gets a `role` line in the log, with `person` and `role` (null if it's
  taken away), and each accepted drawing gets a `piping` line. Both are in the admin's name, and are
  added even if the role or the drawing is the same as before.
- A plan has to be safe by itself. A valve that it doesn't list counts as open to pressure, even if
  it's normally closed or another permit holds it, and as closed to draining.
- A plan may close a vent or open a valve. Whatever it opens needs one closed valve on every path
  from a source, and not the full required number.
- Each permit sets and verifies all of its own valves, even those that another already holds.
- Until a valve is verified, any operator can set it again, and someone else then has to verify it.
- Verifying a valve, or ending its permit, ignores a take and doesn't end it. The taker's set is then
  refused, so they have to give the valve back.
- Once the admin has set someone's role, a retry of their earlier take gets 409 `already_done` if they
  still have the valve for that move.
- The area authority can issue a permit again at any time, which stops the work until it's accepted.
- A suspended permit can't be finished or canceled, once work has begun, until a lead accepts it again.
- An ended permit's valves stay held until an operator records each as restored, even if none was
  recorded as set, since someone may have moved one.
- A released valve can't be in a new plan until it's restored, because an operator may be on the way
  to it. So to correct a plan, submit the new one before canceling the old.
- If a permit's closed valves were ever all verified, they aren't restored until what it opens has been.
  The exception is a valve or vent that another live permit keeps open, if that permit's closed valves
  are all verified at the moment that this one ends.
- Valves that an ended permit has left closed for another's vent are released once no live permit
  lists that vent. A plan's closed valves can't be verified if they and those left closed for something
  that it opens add up to more than 1,000. The last to be verified also counts, once each, the other
  closed valves of live permits that open any of the same things and have ever had all of theirs
  verified. Once a permit has passed that, it's never refused for room again. Nor is one whose closed
  valves were all verified by a build that had no reports.
- A permit that ended under an older build lists a valve that another permit closed only until that
  valve's vent is restored. `GET /valves?released=true` has it either way.
- `waits_for` shows the first 200 by tag, but the valve waits for all `waits_for_count` of them, and
  `safe_to_restore` is never cut short.
- A caller may use any number of idempotency keys. With memory full, a retry still gets its reply, and a
  write that's out of order still gets its usual refusal.
- A person has one role at a time, and an admin may give themselves one. Taking it away doesn't undo
  what they've signed. Accounts, permits and the log are kept for good, with no quota. A password
  can't be changed.
- The piping has at most 10,000 sections, 10,000 sources, and 20,000 valves and vents. A source
  requires 1 to 9 closed valves. A plan has at most 200 each of sections, valves to close and valves
  to open, and at most 1,000 permits are live at once. A section's name or a tag has at most 64 bytes,
  and a title 500. A tag has only ASCII letters, digits, hyphens and underscores.
