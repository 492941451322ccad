# Offshore pipe isolation permits

An HTTP service that checks valve isolation plans against a platform's piping, and refuses work
permits that would undo another crew's protection.

A planner lists the valves to close and the vents to open, and the service traces the piping for
paths that remain. One operator takes and sets each valve, and another verifies it. The area authority
issues the permit and a crew lead accepts it, and both do that again each shift. Finishing the work
yields the valves that are safe to restore, in order. NOTES.md has the rules.

## Running it

    stet build
    ADMIN_NAME=root ADMIN_PASSWORD='a long password' tmp/main

It listens on `HOST` (127.0.0.1) and `PORT` (8080), and keeps its data in the folder `DATA` (data).
In another shell, this takes one permit from plan to restoration, on the made-up piping in
examples/platform.json. It needs curl and Python, and a server with no data yet.

    sh examples/walkthrough.sh

Permits and the log are kept for good, in memory, with no quota. A planner who submits and cancels the
largest plans without a pause adds about 5 MB a second. Once three quarters of the memory limit
(`STET_MEMORY`, or else the machine's) is in use, writes get 507 until you raise it. The largest
restoration that the limits allow is a reply of 226 MB, which takes about 1 GB of memory to send.

A password can't be changed. If an account is stolen, the admin takes its role away, and its owner
joins under a new name and is given the role there. What the thief signed still stands, so look for it
in `GET /log`, and check those valves and permits on the platform. The area authority gives back any
valve that the account had taken. Nothing takes an admin's rights away, so keep that account with the
most care.

## Routes

Anyone can `POST /join` or `POST /login` with a `name` and a `password`, and gets a `token` to send
as a bearer token until `POST /logout`. An account can do nothing until the admin gives it a role.
The admin and everyone who has a role can read everything.

| Route | Who | Body or query |
|-|-|-|
| `PUT /people/:name/role` | admin | `role`: `planner`, `operator`, `area_authority`, `crew_lead` or null |
| `PUT /piping` | admin | As in examples/platform.json |
| `POST /plans/check` | any | A plan: `work`, `close`, `open`, and optionally `required_closed`. It saves nothing |
| `POST /permits` | planner | `title` and `plan` |
| `POST /permits/:id/valves/:tag/take` | operator | It responds with the `tag`, and the `position` to set |
| `POST /permits/:id/valves/:tag/set` | that operator | `position`: `open` or `closed` |
| `POST /permits/:id/valves/:tag/verify` | another operator | `position` |
| `POST /permits/:id/issue` | area authority | `crew_lead`, by name |
| `POST /permits/:id/accept` | that crew lead | |
| `POST /permits/:id/finish` | that crew lead | It responds with a `restoration` |
| `POST /permits/:id/cancel` | planner or area authority | The same, if work never began |
| `POST /valves/:tag/take` | operator | It responds with the `tag`, and the `position` to restore |
| `POST /valves/:tag/restore` | that operator | `position`, which has to be its normal one |
| `POST /valves/:tag/give-back` | its taker, or area authority | It ends a take with no move recorded |
| `GET /piping`, `/permits/:id`, `/permits/:id/restoration` | any | |
| `GET /permits` | any | `?only_live=true` |
| `GET /valves` | any | The held valves, or with `?released=true` those to restore |
| `GET /log` | any | Every signature, or with `?permit=ID` one permit's |

The last three come in pages: send `limit`, and the previous page's `next` as `from`. `GET /valves`
has the open valves first, which is a safe order to restore in. But a permit may end between two
pages, so heed each valve's `waits_for`. In every reply, that has only the first 200 in order of tag,
and `waits_for_count` says how many the valve waits for in all.

A permit's `status` goes from `isolating` to `isolated`, `issued` and `working`, is `suspended` when
the shift changes, and ends as `finished` or `canceled`. Work is allowed only while it's `working`.
A refusal has an `error` and a `message`. An unsafe plan gets 422, with a leaking path in `details`,
and a conflict gets 409, with the valves and the permits that hold them.

An operator takes a valve before going to move it. A take is refused whenever recording that move would
be, and otherwise gets 409 `valve_taken` if anyone has the valve. A held valve's `taken_by` says who.
A set or a restore needs the caller's own take for that very move, or it gets 409 `not_taken`. A take
lasts until its move is recorded or it's given back, even if the permit ends, the shift changes, the
operator loses their role or the server restarts. **Before giving back an operator's valve, the area
authority must first make sure that the operator isn't on the way to it,** since nothing keeps their
move safe after that.

To retry a write safely, send the same `idempotency-key` header. It isn't done again, and the reply
shows the permit as it is now, with its `restoration` if it has ended. A retried take gets 409
`not_taken` unless the caller still has the valve for that move. A key lasts a day, and after that the
request is a new one.

## What's proved

All of it is given that the store works as documented.

### Of every change that any route can make
These are in `State.rules`, so they also cover a route that's added later.

- The stored drawing has no flaws. No two valves or vents share a tag, and each section that it names
  is listed, once.
- Every path from a pressure source to a live permit's work crosses the required number of valves
  that its own plan closes. The plan also drains the work to a vent, and opens nothing that pressure
  can reach.
- No two live permits demand opposite positions of one valve, and each one's valves stay held.
- A permit is never dropped, its plan never changes, and it never changes at all once it has ended.
  A verification is never undone. Once work has begun, only the lead who accepted it for the current
  shift can end it.
- Each signature on a permit is the caller's own, at the time of the change. A planner submits, an
  operator sets or verifies, the area authority issues, and a crew lead accepts or finishes. A planner
  or the area authority cancels.
- A permit is issued only when each of its valves has been set and then verified by someone else.
  Nothing is recorded as opened on it until its closed valves are verified. It's accepted only by the
  lead whom it names, in the shift that it was issued in.
- A released valve stays released, and is in no live permit's plan, until it's restored.
- A valve stays held, in the same position, until an operator signs in the log for restoring it.
- A valve is recorded as set or restored only by the one operator who has taken it for that move, and
  that ends the take.
- Only an operator takes a valve, for themselves. It stays theirs, for the same move, until they record
  that move, or they or the area authority sign in the log for giving it back.
- For as long as a valve is taken, no live permit demands the opposite of its move.
- No vent is ever open to pressure, while isolating or restoring: every path from a source to a vent
  that may be open crosses a valve that was verified as closed, and hasn't since been restored or
  taken to be opened. src/vent_safety.stet shows that, for operators who move a valve only while they
  have it, to the position that they were given, however late they do so.

### Of the functions that the routes call
That a route passes them what was sent, and sends back what they return, is only tested.

- A drawing is accepted exactly when it has no flaws and no valve is held.
- The plan check reports no problem exactly when a plan is as safe as above, and its names are right.
  Such a plan gets its permit exactly when none of its valves is released or held the other way, and
  fewer than 1,000 permits are live.
- A valve is set or verified only in the position that the plan demands, and only by a report about
  that valve. A refused step changes nothing.
- A permit that's shown as `isolated`, `issued`, `working` or `suspended` has every valve verified.
  It's `working` only if it was issued and accepted in the current shift.
- A held valve is shown as released exactly when no live permit relies on it, or on anything that it
  waits for.
- `safe_to_restore` has only released valves. It has all of the plan's that are, and every valve
  that ending the permit has just released, whoever closed it. Each has its normal position, and
  comes after everything that it waits for.
- A held valve can be restored exactly when no live permit relies on it, it waits for nothing, the
  caller has taken it for that, and the position given is its normal one in the drawing, which for a
  vent is closed.
- `taken_by` names whoever has the valve. `waits_for` has only what the valve waits for, and never more
  than 200. It has all of that if `waits_for_count` is 200 or less.

## What's only tested

- That a step or a take which is in order is accepted, and that every valve can be restored in the end.
  Simulated platforms check that on random drawings, plans and orders of work, with operators who are
  slow to arrive, and look at the pipes themselves after each move.
- That `waits_for_count` is right, and that `waits_for` has the first in order of tag.
- That `GET /valves` is in a safe order, that a retry's reply is fresh, and that no more than 1,000
  valves are left closed for one vent.
- That the path shown for a leak is real, and which error and names a refusal gives.
- Which shift a moment belongs to, including when the clocks change. The proofs take that as given.
- Signing in and out, who may read or load the piping, and that a permit is issued to someone who is
  a crew lead.
- The JSON that's read and sent, that the pages of a list leave nothing out, and that each signature
  on a permit, each setting of a role and each drawing gets its line in the log.
- Races between requests, crashes and disk faults, and the largest inputs (test/). The scripts in slow/
  have the largest backlogs of unrestored valves. They take minutes, so `sh slow/run` runs them.

## What's checked as it runs

Every change is refused unless only an admin changes a role, and the log is only added to, in the
caller's name. Those two aren't proved. The proved rules about how a permit changes, who signs it and
who takes, moves or gives back a valve are checked then too.

Nothing can check that the drawing matches the platform, that a signature is truthful, that two
accounts are two people, or that the server's clock is right. Nor can the service stop a hand on a
valve. An operator has to take it first, move it only after a 200, and leave it alone once the take has
ended.
