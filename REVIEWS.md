# Reviews

## 2027-01-08, of 25ea251
Two bugs, and four gaps for the owner. Each was seen on the built server.

The cases start afresh on the example platform. Ola and Vera are operators, and Dag is a crew lead.
Each plan works on `separator_b`, opens D-202, and closes V-201, V-202, V-203 and V-204. Besides those:
- B closes V-301 and V-302.
- C closes V-102, V-103 and V-302.
- E closes V-102, V-103 and V-301.

### Bug 1: `call_back` leaves out an operator who is about to open a vent behind the failed valve
**Input.** C and E are submitted, and all of their closed valves are set and verified. Ola takes D-202
for E: 200, `open`. E is canceled, which releases V-301, and Vera restores it. She reports V-302, and
reads `GET /failures`.

**Right answer.** V-302's `call_back` has `ola`. README.md says that it has "the operators who may be on
the way to open something behind it". Ola still has D-202 to open, and V-302 is the only held valve
between that vent and `wash_water`. The service released V-301 because it counted on V-302.

**What it did.** `call_back` is `[]`, while `GET /valves` shows D-202 held open, with `taken_by` `ola`.
So nobody is told to reach him.

The ticket that added it (eebee51) names only takes "for a permit, live or ended, that closes this
valve". The program meets those words, which don't cover a vent that another permit has taken over.

### Bug 2: released valves drop off a permit's restoration before they're restored
**Input.** Dag works on C, and B is submitted. He finishes C, whose `safe_to_restore` is empty, since B
lists D-202. B is isolated, issued, accepted and finished. Its `safe_to_restore` rightly has nine
valves: D-202 first, and V-102 and V-103 last. Vera takes and restores D-202, and then reads
`GET /permits/:id/restoration` for B.

**Right answer.** The other eight, with V-102 and V-103. B's end released them, and rule 8 in NOTES.md
says that "a released valve is on the list of the permit whose end released it".

**What it did.** It lists six. V-102 and V-103 are in neither `safe_to_restore` nor `still_held`, and a
retry of the finish with its key leaves them out too. An operator who reads the list afresh after each
valve ends with both lists empty, while separator A is still shut in, and a plan for it gets 409
`valve_conflict`. The two show only in `GET /valves`, and on the list of C, which was empty when it ended.

### For the owner to decide
1. **After a drawing is refused for a bypass, new crews can still be sent behind that bypass.** This
   goes further than the open question in NOTES.md. Dag works on B, and the admin loads a drawing with a
   valve from `wells` to `separator_b`: 409. Nothing is logged, B is still `working`, and an admin with
   no role gets 403 from a stop. A second permit on plan B is then accepted, and gets to `working`,
   while a plan that also closes the bypass gets `unknown_tags`. Stopping both doesn't let the drawing in.
   They can't be canceled, and to finish one, it has to be issued and accepted again as it is. Should a
   true drawing go in, and stop the permits that it exposes?
2. **Renaming a failed valve lets it be a barrier again.** V-204 is reported while it isn't held, and the
   admin loads a drawing that calls it V-205: 204. Plan B with V-205 is acceptable, with `failed` empty,
   though nobody has cleared the valve. Should a failed tag have to keep its meaning, as a held one does?
3. **A failed vent's barriers can be reopened with no clear.** B is finished, and D-202 is reported as
   leaking. Once it's recorded as closed, V-201 and V-202 are taken and restored, which lets the wells
   up to it. Neither valve shows any sign of that. Should they wait until the vent is cleared?
4. **Once memory is full, a stopped permit whose work has begun can't be finished.** Issuing it gets 507,
   so its finish gets 409 `not_issued`. A suspended one needs the same issue. Rule 16 says that size never
   defeats a permit's end. Logins, reports, cancels and a working permit's finish do go through. Should
   an issue and an acceptance too?

### Also tried, with nothing found
- 60 random platforms of 900 moves each, with drawings loaded under permits, late operators and reports,
  against a separate model of the pipes. It checked verdicts, leak paths, the tags and permits that a
  refused drawing names, that no open vent has pressure, the log's length, and every list in pages of two
  after a kill. Only one of its transfers was accepted, so it says little about those.
- A stranger and an account with no role on 14 routes, reused keys, 200 races of a bypass with a submit,
  and 88 of two takes.
- Repeated and misspelled fields, broken text, odd names, and bad cursors and queries.
- 1,000 valves that each wait for 19,000 vents. The last cancel took 26 s, loading the drawing 1 s, and a
  restart 31 s. Every page of `GET /valves` came, and a report got through during two restorations.

Shift changes and disk faults were left to the project's own tests.
