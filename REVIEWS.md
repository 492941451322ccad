# Reviews

The four bugs below have since been mended, and a permit now shows the work that it has inherited. The
owner has settled the other six points, and README.md gives them as limits.

## 2027-01-08, of 25ea251
Two bugs, and four gaps for the owner. Each was seen on the built server.

The cases start afresh on the example platform. Ola and Vera are operators, and Dag is a crew lead.
Each plan works on `separator_b`, opens D-202, and closes V-201, V-202, V-203 and V-204. Besides those:
- B closes V-301 and V-302.
- C closes V-102, V-103 and V-302.
- E closes V-102, V-103 and V-301.

### Bug 1: `call_back` leaves out an operator who is about to open a vent behind the failed valve
**Input.** C and E are submitted, and all of their closed valves are set and verified. Ola takes D-202
for E: 200, `open`. E is canceled, which releases V-301, and Vera restores it. She reports V-302, and
reads `GET /failures`.

**Right answer.** V-302's `call_back` has `ola`. README.md says that it has "the operators who may be on
the way to open something behind it". Ola still has D-202 to open, and V-302 is the only held valve
between that vent and `wash_water`. The service released V-301 because it counted on V-302.

**What it did.** `call_back` is `[]`, while `GET /valves` shows D-202 held open, with `taken_by` `ola`.
So nobody is told to reach him.

The ticket that added it (eebee51) names only takes "for a permit, live or ended, that closes this
valve". The program meets those words, which don't cover a vent that another permit has taken over.

### Bug 2: released valves drop off a permit's restoration before they're restored
**Input.** Dag works on C, and B is submitted. He finishes C, whose `safe_to_restore` is empty, since B
lists D-202. B is isolated, issued, accepted and finished. Its `safe_to_restore` rightly has nine
valves: D-202 first, and V-102 and V-103 last. Vera takes and restores D-202, and then reads
`GET /permits/:id/restoration` for B.

**Right answer.** The other eight, with V-102 and V-103. B's end released them, and rule 8 in NOTES.md
says that "a released valve is on the list of the permit whose end released it".

**What it did.** It lists six. V-102 and V-103 are in neither `safe_to_restore` nor `still_held`, and a
retry of the finish with its key leaves them out too. An operator who reads the list afresh after each
valve ends with both lists empty, while separator A is still shut in, and a plan for it gets 409
`valve_conflict`. The two show only in `GET /valves`, and on the list of C, which was empty when it ended.

### For the owner to decide
1. **After a drawing is refused for a bypass, new crews can still be sent behind that bypass.** This
   goes further than the open question in NOTES.md. Dag works on B, and the admin loads a drawing with a
   valve from `wells` to `separator_b`: 409. Nothing is logged, B is still `working`, and an admin with
   no role gets 403 from a stop. A second permit on plan B is then accepted, and gets to `working`,
   while a plan that also closes the bypass gets `unknown_tags`. Stopping both doesn't let the drawing in.
   They can't be canceled, and to finish one, it has to be issued and accepted again as it is. Should a
   true drawing go in, and stop the permits that it exposes?
2. **Renaming a failed valve lets it be a barrier again.** V-204 is reported while it isn't held, and the
   admin loads a drawing that calls it V-205: 204. Plan B with V-205 is acceptable, with `failed` empty,
   though nobody has cleared the valve. Should a failed tag have to keep its meaning, as a held one does?
3. **A failed vent's barriers can be reopened with no clear.** B is finished, and D-202 is reported as
   leaking. Once it's recorded as closed, V-201 and V-202 are taken and restored, which lets the wells
   up to it. Neither valve shows any sign of that. Should they wait until the vent is cleared?
4. **Once memory is full, a stopped permit whose work has begun can't be finished.** Issuing it gets 507,
   so its finish gets 409 `not_issued`. A suspended one needs the same issue. Rule 16 says that size never
   defeats a permit's end. Logins, reports, cancels and a working permit's finish do go through. Should
   an issue and an acceptance too?

### Also tried, with nothing found
- 60 random platforms of 900 moves each, with drawings loaded under permits, late operators and reports,
  against a separate model of the pipes. It checked verdicts, leak paths, the tags and permits that a
  refused drawing names, that no open vent has pressure, the log's length, and every list in pages of two
  after a kill. Only one of its transfers was accepted, so it says little about those.
- A stranger and an account with no role on 14 routes, reused keys, 200 races of a bypass with a submit,
  and 88 of two takes.
- Repeated and misspelled fields, broken text, odd names, and bad cursors and queries.
- 1,000 valves that each wait for 19,000 vents. The last cancel took 26 s, loading the drawing 1 s, and a
  restart 31 s. Every page of `GET /valves` came, and a report got through during two restorations.

Shift changes and disk faults were left to the project's own tests.

## 2027-01-08, of e5307bd
This looked where the review above didn't. It found two more bugs, both once memory is full, and three
gaps for the owner. Each was seen on the built server. The people and the plans B and C are as above, Pia
is a planner, Astrid is the area authority, and Nora is a crew lead. Plan A works on `separator_a`, closes
V-101, V-102, V-103, V-104, V-106, V-301 and V-302, and opens D-102.

For the bugs, the example platform also has a source `gas` that requires 1, and two tanks. Each tank has
200 valves from `gas` and 200 vents, all with 64-byte tags, and its plan closes and opens them all.
*Filling memory* means that, with `STET_MEMORY=400M`, Pia keeps one permit on the second tank live, and
submits and cancels others on it until a submit gets 507. That takes about 7,500 of them, and a minute.

### Bug 1: once memory is full, a report of a widely shared valve is refused, and the crew stays `working`
**Input.** Dag works on the first tank, and 199 more permits on its plan are submitted. Fill memory. An
operator reports one of that tank's valves, with no idempotency key.

**Right answer.** 204, and Dag's permit is `stopped`. Rule 16 in NOTES.md says that "size never defeats a
report or a permit's end", and README.md that those "may use what's left" of memory.

**What it did.** 507 `memory`, on each of four tries five seconds apart, and the permit was still
`working`. The server was using 300 MB of its 400. A stop of the permit, and a report of V-201, did go
through. With 20, 50 or 100 permits, the first report got 204, and each repeat of it 507.

It also happens with the 1 GB left free that README.md asks for. With `STET_MEMORY=4400M` and 990 permits
on the first tank, 50 of them isolated, the first report after filling memory got 204. But **a cancel just
after it got 507,** and left its permit live. After a restart, cancels worked, and nine reports in a row
of the tank's other valves got 507 and recorded no failure, with 3.4 GB in use. With `4700M`, one got 204.

### Bug 2: once memory is full, a busy operator's stops and reports are refused if they have a key
**Input.** Dag works on B, and Nora on A. Vera makes 1,200 writes, each with its own `idempotency-key`,
by taking a valve and giving it back. (Setting one of the largest plans takes 800.) Fill memory. She then
reports V-301 and stops A, three times each, with a new key every time.

**Right answer.** 204 for each report and 200 for each stop, for the same reasons as in bug 1. README.md
tells callers to send a key so that they can retry safely.

**What it did.** The first report got 204, and the other five requests 507 `memory`, as did all six when
she tried again ten seconds later. The same requests went through without a key, or from an operator
who had used few keys. With 990 earlier keys, hers went through until she had used 1,000. With
`STET_MEMORY=4400M`, her stop got 507 and left Nora `working`, and her reports still got 507 after a restart.

### For the owner to decide
1. **A retried take says to open a vent behind a valve that has since failed.** B's closed valves are
   verified, and Ola takes D-202 with a key, but the reply is lost. Vera reports V-302. His retry gets 200,
   `open`, where a new take gets 409 `barriers_first`. So the first answer that he sees tells him to go,
   after the report. That's as README.md says, and he is in `call_back`. Should the retry be refused?
2. **Pressure can be let back up to a stopped crew's failed barriers.** Dag works on B. Nora finishes A,
   and D-102 is restored. Ola takes V-101 to open it. Vera reports V-301 and V-302, which are all that B
   has on that side. `call_back` is empty for both, and Ola's takes of V-102 and V-106 then get 200, `open`.
   That lets the wells and the wash water up to both failed valves, while Dag's pipe may be open. Should
   such a take be refused, or at least be in `call_back`?
3. **Once it's issued again, nothing on a permit shows that it has taken over another's work.** Dag works
   on B, "Replace the demister", and Nora on C, "Paint". V-301 is reported, and B is transferred to C.
   Astrid issues C to Nora again, which clears its `stopped`. What Nora accepts doesn't mention B, and B
   doesn't say where its work went. Only the log does. She finishes her painting, and the valves round
   Dag's open separator are `safe_to_restore`. Should a permit show the work that it has inherited?

### Also tried, with nothing found
- 80 random runs of 700 moves on the example platform, against a separate model, with retries and kills.
  They had 385 accepted transfers, 1,483 reports and 1,777 stops. It checked each refusal, status, held
  valve and permit's log, what a transfer releases, and that no begun work or open vent has pressure.
- Half of those runs began on one of four older builds (7a3be24, 838ccb7, eebee51 and bb198ed), and were
  upgraded with permits live. The build of eebee51 refuses today's data.
- In scenario tests: shift changes during a restart, a retry and a transfer, a permit left for a whole day,
  and a report that's retried after a failed sync and a power cut.
- A data file cut short, damaged or missing, a linked data folder, and a second server on the same data.
  Damage is refused, except that a file cut short after a kill opens without its last writes, a report
  among them. The store logs that.
- Norwegian and odd account names, and the largest drawing with every name escaped (15 MB). A name with a
  Cyrillic `о` can join beside `ola`, but only the admin can give it a role.

A really full disk wasn't tried. On the simulator's, where every write fails, a report and a finish get 507.
