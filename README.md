# Offshore pipe isolation permits

Before a crew opens a pipe on a platform, that section has to be cut off from pressure and drained.
This HTTP service checks the plan for doing that against a drawing of the piping. It then follows the
work permit to its end, and refuses anything that would undo another crew's protection.

The rules about pressure, conflicts and who signs a permit are proved for every route, provided that the
drawing is true, no valve has failed and operators move valves only as they're told. The JSON, signing in,
crashes and memory are only tested. The last three sections say exactly which is which, and NOTES.md
lists the rules.

## Trying it

Build the server and start it, with a name and a password for its admin.

    stet build
    ADMIN_NAME=root ADMIN_PASSWORD='a long password' tmp/main

It prints `ready 8080`. It listens on `HOST` (127.0.0.1) and `PORT` (8080), and keeps its data in the
folder `DATA` (data).

The made-up platform in examples/platform.json has two separators, which are joined by a crossover. This
plan is for work on one of them. It closes two valves on each line that could bring pressure, and opens
a vent to drain it.

    {"work": ["separator_b"],
     "close": ["V-201", "V-202", "V-203", "V-204", "V-301", "V-302"],
     "open": ["D-202"]}

In another shell, run the walkthrough, which takes that plan from its permit to putting the valves back.
It needs curl and Python, and a server with no data yet.

    sh examples/walkthrough.sh

It first checks the plan without V-301 and V-302, and is shown a path by which pressure gets in. It then
prints the permit's status after each valve is verified, and after it's issued and accepted.

    A plan that forgets the crossover:
    {'kind': 'work_not_isolated', 'names': ['separator_b'], 'example': {'source': 'wells', 'valves': ['V-101', 'V-102', 'V-301', 'V-302'], 'closed': 0, 'required_closed': 2}}
    V-201:closed: isolating
    V-202:closed: isolating
    V-203:closed: isolating
    V-204:closed: isolating
    V-301:closed: isolating
    V-302:closed: isolating
    D-202:open: isolated
    issued
    working
    Asking to open a valve under the crew:
    still_needed
    Finished, so these are safe to restore:
    D-202: closed
    V-201: open
    V-202: open
    V-203: open
    V-204: open
    V-301: closed
    V-302: closed
    Still held: []

## A permit's life

1. A planner submits a plan, and the service traces the piping for paths that remain. If there are none,
   and no other permit needs a valve the other way, the plan gets a permit and its valves are *held*.
2. One operator takes and sets each valve, and another verifies it. The closed valves, or *barriers*,
   come first.
3. The area authority issues the permit and a crew lead accepts it. Both do that again each shift.
4. The lead finishes the work. That *releases* the valves that no other permit needs, and the reply lists
   them in an order that's safe. A barrier *waits for* the vents behind it, so those come first.
5. An operator takes each released valve and *restores* it to its normal position, which ends its hold.

Anyone with a role can stop the work, or report a valve that has failed.

A permit's `status` goes from `isolating` to `isolated`, `issued` and `working`, is `suspended` when
the shift changes, may be `stopped`, and ends as `finished`, `canceled` or `transferred`. Work is
allowed only while it's `working`. A permit is *live* until it ends, so it holds its valves before it's
issued, and while it's suspended or stopped. At most 1,000 are live at once.

An operator takes a valve before going to move it. A take is refused whenever recording that move would
be, and otherwise gets 409 `valve_taken` if anyone has the valve. A held valve's `taken_by` says who.
A set or a restore needs the caller's own take for that very move, or it gets 409 `not_taken`. A take
lasts until its move is recorded or it's given back, even if the permit ends, the shift changes, the
operator loses their role or the server restarts. **Before giving back an operator's valve, the area
authority must first make sure that the operator isn't on the way to it,** since nothing keeps their
move safe after that.

## Routes

Anyone can `POST /join` or `POST /login` with a `name` and a `password`, and gets a `token` to send
as a bearer token until `POST /logout`. An account can do nothing until the admin gives it a role.
The admin and everyone who has a role can read everything, and "any" below means them.

| Route | Who | Body or query |
|-|-|-|
| `PUT /people/:name/role` | admin | `role`: `planner`, `operator`, `area_authority`, `crew_lead` or null |
| `PUT /piping` | admin | As in examples/platform.json |
| `POST /plans/check` | any | A plan: `work`, `close`, `open`, and optionally `required_closed`. It saves nothing |
| `POST /permits` | planner | `title` and `plan` |
| `POST /permits/:id/valves/:tag/take` | operator | It responds with the `tag`, and the `position` to set |
| `POST /permits/:id/valves/:tag/set` | that operator | `position`: `open` or `closed` |
| `POST /permits/:id/valves/:tag/verify` | another operator | `position` |
| `POST /permits/:id/issue` | area authority | `crew_lead`, by name |
| `POST /permits/:id/accept` | that crew lead | |
| `POST /permits/:id/finish` | that crew lead | It responds with a `restoration` |
| `POST /permits/:id/cancel` | planner or area authority | The same, if work never began |
| `POST /permits/:id/stop` | any role | `reason` |
| `POST /permits/:id/transfer` | area authority | `to`, a permit's id, and `reason`. It responds with a `restoration` |
| `POST /valves/:tag/report` | any role | `reason` |
| `POST /valves/:tag/clear` | area authority | `reason` |
| `POST /valves/:tag/take` | operator | It responds with the `tag`, and the `position` to restore |
| `POST /valves/:tag/restore` | that operator | `position`, which has to be its normal one |
| `POST /valves/:tag/give-back` | its taker, or area authority | It ends a take with no move recorded |
| `GET /healthz` | anyone, with no token | It responds with 200 while the server is up |
| `GET /piping`, `/permits/:id`, `/permits/:id/restoration` | any | |
| `GET /permits` | any | `?only_live=true` |
| `GET /valves` | any | The held valves, or with `?released=true` those to restore |
| `GET /failures` | any | The failed valves, by tag |
| `GET /log` | any | Every signature, or with `?permit=ID` one permit's |

The last four come in pages: send `limit`, and the previous page's `next` as `from`. `GET /valves`
has the open valves first, which is a safe order to restore in. But a permit may end between two
pages, so heed each valve's `waits_for`. In every reply, that has only the first 200 in order of tag,
and `waits_for_count` says how many the valve waits for in all.

A refusal has an `error` and a `message`. An unsafe plan gets 422, with a leaking path in `details`,
and a conflict gets 409, with the valves and the permits that hold them.

To retry a write safely, send the same `idempotency-key` header. It isn't done again, and the reply
shows the permit as it is now, with its `restoration` if it has ended. A retried take gets 409
`not_taken` unless the caller still has the valve for that move. A key lasts a day, and after that the
request is a new one.

## When a barrier fails

A stop, a report, a clear and a transfer each need a `reason` of 1 to 500 bytes, and add one line to the
log, which each affected permit's log shows too.

- **A stop** withdraws a permit's issue and acceptance. It's `stopped`, across shifts, until it's issued
  again or ends, and its field `stopped` has the latest stop's `by`, `at`, `reason` and any `tag`. An
  `isolating` or `isolated` permit gets 409 `not_issued`.
- **A report** marks a valve or vent as failed. On each live permit that lists it, it loses its
  signatures, and if the plan closes it, so does all that the plan opens. The permit is stopped, or goes
  back to `isolating` if it was that or `isolated`. A failed valve shows `is_failed`, and can still be
  taken, set and restored. Verifying it, or submitting a plan with it, gets 409 `valve_failed`, and a
  plan check lists it in `failed`.
- **A report ends no take.** In `GET /failures`, each has its live `permits`, and in `call_back` the
  operators who may be on the way to open something behind it. Someone has to reach them. They're those
  who have something taken to open for a permit, if that permit closes the failed valve, or a live one
  that opens the same thing does, or the failed valve waits for that thing.
- **A clear** is the only end to a failure, and brings back no signature.
- **A transfer** moves a stopped permit's work to another, which needs all of its work sections, no lower
  `required_closed` in its plan, and every valve verified. Otherwise it gets 409 `ended`, `not_stopped`,
  `not_covered` or `not_isolated`. The old permit ends, and the new one is stopped until it's issued
  again. Work begun on the old one counts as begun on the new.
- **A permit shows whose work it carries.** Its `inherited` has the `id` and `title` of each permit whose
  work has come to it, directly or through earlier transfers, oldest first. Its lead has to see that all
  of those jobs are closed up before finishing it. A transferred permit has `transferred_to`, an id. Both
  last for good, and `GET /permits` has neither.

## Updating the drawing

The admin can load a drawing while permits are live. It changes no permit, signature, take, failure or
held valve, and the next plan is traced on it. It's refused, and changes nothing, for the first of these:

- **It has flaws:** 422 `invalid_piping`.
- **A held valve is missing or differs:** 409 `piping_in_use`, with those tags, sorted, in `details`. A
  valve has to keep its two sections, in either order, and its `normal`, and a vent its section. One
  that's released or taken is held until it's restored.
- **It lets pressure past the held valves,** as a new bypass or source or a higher `required_closed` may:
  409 `piping_in_use`, with `details` empty. `permits` has the live permits whose plans it would make
  unsafe, and `vents` the vents that ended permits may have left open, and that it would expose. It can
  be loaded once those have ended or been restored. **If the new drawing is the true one, they may be in
  danger now,** and the refusal stops no work, so tell the area authority.

With the largest drawing, 1,000 live permits and 9,800 vents left open, other writes wait 3 to 7 s for it.

## Limits, and what to do by hand

- **A drawing that shows a bypass is refused, and stops no work and no new permit.** Plans are still
  traced on the old one. The admin has to tell the area authority, who stops the permits that the refusal
  names, makes the vents that it names safe, and issues nothing behind the bypass until the drawing is in.
- **A failed valve that's renamed is a new valve,** which a plan can rely on with no clear. Check
  `GET /failures` before loading a drawing. Keep a failed valve's tag, or report it under its new one.
- **Released valves can be reopened up to a failed vent, or up to a failed barrier,** and whoever is
  opening them isn't in `call_back`. Before restoring a valve, check `GET /failures` against the drawing,
  and leave it shut if it's what keeps pressure from one that has failed. After a report, look in
  `GET /valves?released=true` for those that are taken, and reach those operators too.
- **A retried take gets its 200 even after a report.** An operator who had to retry checks
  `GET /failures` before opening anything, and gives the valve back if they're in a `call_back`.
- **With memory full, an issue or an acceptance may get 507.** A stopped or suspended permit whose work
  has begun then can't be finished, and keeps its valves. Keep the crew off it, raise `STET_MEMORY`,
  restart the server, and then issue it.

## If an account is stolen

A password can't be changed. If an account is stolen, the admin takes its role away, and its owner
joins under a new name and is given the role there. What the thief signed still stands, so look for it
in `GET /log`, and check those valves and permits on the platform. The area authority gives back any
valve that the account had taken. Nothing takes an admin's rights away, so keep that account with the
most care.

## Memory

Accounts, permits and the log are kept for good, in memory, with no quota. A planner who submits and
cancels the largest plans without a pause adds about 5 MB a second. Memory is full once the data and a
reserve take 60% of the limit (`STET_MEMORY`, or else the machine's). Writes and new accounts then get 507
until you raise it. Stops, reports, finishes, cancels and transfers still go through, with or without an
`idempotency-key`, and so do logins and changes of role.

The reserve is what it would take to report the live permits' valves and to end them all, so it grows
and shrinks with the board (src/board/reserve.stet). **Set the limit to at least 400 MB, and to twice the data
and the reserve together.**

| For | Data | Reserve |
|-|-|-|
| 1,000 live permits of a few valves each | 10 MB | 30 MB |
| 1,000 of the largest plans, with nothing set | 90 MB | 250 MB |
| The same, with every valve verified | 0.8 GB | 1.3 GB |
| The largest restoration, which is a reply of 226 MB | 0.6 GB | 1.7 GB |
| Each ended permit of the largest plan, and each valve that's left closed for a vent | 40 KB, and 150 bytes | |

Each stop and report is logged too, and a further tenth of the limit is kept for that. At 400 MB, it
holds over 30,000 stops, or 1,000 more reports of a valve that 200 permits share. Past that, even a stop
may be refused, so raise the limit at the first 507, and don't lower it. **Raise it by half before
upgrading a server that's nearly full,** since older builds kept no reserve.

The largest report rewrites 1,000 permits while other writes wait about 3 s. The slowest restoration
takes about 35 s.

## What's proved

All of it assumes that the store works as documented. **The promises about pressure also assume that no
valve has failed, and that the last drawing to be accepted is true.** A refused drawing counts for
nothing, even if it shows a real bypass.

A *step* on a permit is a set, verify, issue, accept, stop, finish or cancel.

### Every change that any route can make
These are in `State.rules`, so they also cover a route that's added later.

- The stored drawing has no flaws. No two valves or vents share a tag, and each section that it names
  is listed, once.
- Every path from a pressure source to a live permit's work crosses the required number of valves
  that its own plan closes. The plan also drains the work to a vent, and closes at least one valve on
  every path from a source to anything that it opens. That's on the drawing as it is now, whichever one
  the plan was submitted on.
- No two live permits demand opposite positions of one valve, and each one's valves stay held.
- A permit is never dropped, its plan never changes, and it never changes at all once it has ended.
  A verification is undone only for a failed valve, or for what the plan opens behind one. Once work has
  begun, only the lead who accepted it for the current shift can end it, unless it's transferred.
- A transfer leaves the work with a live, stopped permit that has all of its sections and no lower
  `required_closed`, and work that had begun counts as begun there. So begun work always has a live
  permit, until a lead finishes it. A transfer is also refused unless the old permit is stopped and
  the new one has every valve verified, but that's only tested.
- Each signature on a permit is the caller's own, at the time of the change. A planner submits, an
  operator sets or verifies, the area authority issues or transfers, and a crew lead accepts or
  finishes. A planner or the area authority cancels, and anyone with a role stops.
- A failure is signed by a caller who has a role, and lasts until the area authority signs in the log
  for clearing it. As it's recorded, every live permit that lists the valve loses its issue and that
  valve's signatures, and until it's cleared, each is `isolating` or `stopped`. So before anyone works
  on one, the valve has to be cleared, set and verified afresh, and the permit issued and accepted.
- A permit is issued only when each of its valves has been set and then verified by someone else.
  Nothing is recorded as opened on it until its closed valves are verified. It's accepted only by the
  lead whom it names, in the shift that it was issued in.
- A released valve stays released, and is in no live permit's plan, until it's restored. Until then it also
  stays in the `safe_to_restore` of the permit whose end released it.
- A valve stays held, in the same position, until an operator signs in the log for restoring it. For as
  long as it's held, its tag means the same valve or vent in the drawing.
- A valve is recorded as set or restored only by the one operator who has taken it for that move, and
  that ends the take.
- Only an operator takes a valve, for themselves. It stays theirs, for the same move, until they record
  that move, or they or the area authority sign in the log for giving it back.
- For as long as a valve is taken, no live permit demands the opposite of its move.
- No vent is ever open to pressure, while isolating or restoring: every path from a source to a vent
  that may be open crosses at least one valve that was verified as closed, and hasn't since been
  restored or taken to be opened. This assumes that operators move a valve only while they have it, to
  the position that they were given. They may be as late as they like (src/board/vent_safety.stet).

### The functions that the routes call
Only tests check that a route passes these what was sent, and sends back what they return.

- A drawing is accepted exactly when it has no flaws, has each held valve as it was, leaves every live
  permit's plan as safe as above, and lets no pressure past the valves that ended permits left closed
  for an open vent (NOTES.md has the details). Loading it changes no permit, take, failure or held
  valve, and a refused one changes nothing at all.
- The plan check reports no problem exactly when a plan is as safe as above, and its names are right.
  Such a plan gets its permit exactly when none of its valves is failed, released or held the other
  way, and fewer than 1,000 permits are live.
- A valve is set or verified only in the position that the plan demands, and signing for one valve
  signs for no other. A refused step changes nothing.
- A report is accepted exactly when its tag is in the drawing, and a clear exactly when its valve has
  failed. Neither of those, nor a stop, changes what's held, released or taken, or what a valve waits
  for. A clear changes no permit.
- A permit that's shown as `isolated`, `issued`, `working` or `suspended` has every valve verified.
  It's `working` only if it was issued and accepted in the current shift.
- A held valve is shown as released exactly when no live permit relies either on it or on anything
  that it waits for.
- `safe_to_restore` has only released valves, and all of the plan's that are released. Each has its
  normal position, and comes after everything that it waits for.
- A finish, cancel or transfer puts every valve that it releases in that permit's `safe_to_restore`,
  whichever permit closed it. A permit that ended under an older build may lose some (NOTES.md).
- `inherited` has each permit that was transferred to this one, or to another that it has, with its
  title.
- A held valve can be restored exactly when no live permit relies on it, it waits for nothing, the
  caller has taken it for that, and the position given is its normal one in the drawing, which for a
  vent is closed.
- `taken_by` names whoever has the valve, and `is_failed` says whether it has failed. `waits_for` has
  only what the valve waits for, and never more than 200. It has all of that if `waits_for_count` is
  200 or less.

## What's only tested

Tests check the following, and no proof does. `stet prove --thorough` runs the proofs, and
`stet test --thorough --scripts` runs the tests.

- A step or a take which is in order is accepted, and every valve can be restored in the end. Simulated
  platforms check that on random drawings, plans and orders of work, with operators who are slow to
  arrive and drawings that are revised under them, and look at the pipes themselves after each move.
- `call_back` has every operator who's on the way to open a vent that the valve's leak would reach. The
  simulated platforms check that against the pipes too.
- `inherited` is oldest first, and a restoration keeps its order as valves are restored.
- The same drawing can always be loaded again.
- A stopped permit can be isolated again, and a transfer which is in order is accepted. All that
  `GET /failures` and `still_held` show is right.
- `waits_for_count` is right, `waits_for` has the first in order of tag, and lists pass on each valve's
  `waits_for`, `taken_by` and `is_failed` unchanged.
- The name shown with a signature or a take is its account's. The proofs go by the account's id.
- `GET /valves` is in a safe order, a retry's reply is fresh, and no more than 1,000 valves wait for one
  vent.
- The path shown for a leak is real, and a refusal gives the right error and names.
- Each moment belongs to the right shift, even when the clocks change. The proofs take that as given.
- Signing in and out works, only the right people read the board or load the piping, and a permit is
  issued only to a crew lead.
- The JSON is read and sent correctly, and the pages of a list leave nothing out. Each signature on a
  permit, each report and clear, each setting of a role and each drawing gets its line in the log.
- The service copes with races between requests, crashes, disk faults and the largest inputs (test/). The
  scripts in slow/ have the largest backlogs of unrestored valves, a report of over 64 MiB, and the
  largest drawing loaded under 1,000 permits. They take minutes, so `sh slow/run` runs them. The very
  largest report and the slowest restoration were only tried by hand.
- Stops, reports and ends go through once memory is full. Scripts in test/ and slow/ fill it in five
  ways. The reserve's figures are measured, and the largest restoration with memory full was tried by hand.

## What's checked as it runs

Two rules are checked on every change, and aren't proved: only an admin changes a role, and the log is
only added to, in the caller's name. The proved rules about how a permit changes, who signs it, where
transferred work goes, and who takes, moves, gives back, reports or clears a valve are checked then
too.

Nothing can check that the drawing matches the platform, that a signature is truthful, that two
accounts are two people, or that the server's clock is right. Nor can the service stop a hand on a
valve. An operator has to take it first, move it only after a 200, and leave it alone once the take has
ended.
