# Offshore pipe isolation permits

An HTTP service that checks valve isolation plans against a platform's piping, and refuses work
permits that would undo another crew's protection.

A planner lists the valves to close and the vents to open, and the service traces the piping for
paths that remain. One operator sets each valve and another verifies it. The area authority issues
the permit and a crew lead accepts it, and both do that again each shift. Finishing the work yields
the valves that are safe to restore, in order. NOTES.md has the rules, and the open questions.

## Running it

    stet build
    ADMIN_NAME=root ADMIN_PASSWORD='a long password' tmp/main

It listens on `HOST` (127.0.0.1) and `PORT` (8080), and keeps its data in the folder `DATA` (data).
In another shell, this takes one permit from plan to restoration, on the made-up piping in
examples/platform.json. It needs curl and Python, and a server with no data yet.

    sh examples/walkthrough.sh

## Routes

Anyone can `POST /join` or `POST /login` with a `name` and a `password`, and gets a `token` to send
as a bearer token until `POST /logout`. An account can do nothing until the admin gives it a role.
The admin and everyone who has a role can read everything.

| Route | Who | Body or query |
|-|-|-|
| `PUT /people/:name/role` | admin | `role`: `planner`, `operator`, `area_authority`, `crew_lead` or null |
| `PUT /piping` | admin | As in examples/platform.json |
| `POST /plans/check` | any | A plan: `work`, `close`, `open`, and optionally `required_closed`. It saves nothing |
| `POST /permits` | planner | `title` and `plan` |
| `POST /permits/:id/valves/:tag/set` | operator | `position`: `open` or `closed` |
| `POST /permits/:id/valves/:tag/verify` | another operator | `position` |
| `POST /permits/:id/issue` | area authority | `crew_lead`, by name |
| `POST /permits/:id/accept` | that crew lead | |
| `POST /permits/:id/finish` | that crew lead | It responds with a `restoration` |
| `POST /permits/:id/cancel` | planner or area authority | The same, if work never began |
| `POST /valves/:tag/restore` | operator | `position`, which has to be its normal one |
| `GET /piping`, `/permits/:id`, `/permits/:id/restoration` | any | |
| `GET /permits` | any | `?only_live=true` |
| `GET /valves` | any | The held valves, or with `?released=true` those to restore |
| `GET /log` | any | Every signature, or with `?permit=ID` one permit's |

The last three come in pages: send `limit`, and the previous page's `next` as `from`.

A permit's `status` goes from `isolating` to `isolated`, `issued` and `working`, is `suspended` when
the shift changes, and ends as `finished` or `canceled`. Work is allowed only while it's `working`.
A refusal has an `error` and a `message`. An unsafe plan gets 422, with a leaking path in `details`,
and a conflict gets 409, with the valves and the permits that hold them.

## What's proved

These hold after every change that any route can make, given that the store works as documented.

- Every path from a pressure source to a live permit's work crosses the required number of valves
  that its own plan closes. The plan also drains the work to a vent, and opens nothing that pressure
  can reach. The plan check reports no problem exactly when all of that is so and its names are right.
- No two live permits demand opposite positions of one valve.
- While a live permit relies on a valve, the valve stays held, isn't marked as released or put in
  any permit's `safe_to_restore`, and can't be recorded as restored.
- A permit is issued only when each of its valves has been set and then verified by someone else.
  Nothing is recorded as opened on it until its closed valves are verified.
- A permit is `working` only if it was issued in the current shift, and accepted in that shift by the
  lead whom it names. Once work has begun, only that lead can end it, in the shift that they accepted.

## What's only tested

- That restoring never lets pressure out through a vent that's still open, and that every valve can
  be restored in the end. A simulated platform checks both on random orders of work.
- That a sound plan with no conflict gets its permit, and that the path shown for a leak is real.
- Which shift a moment belongs to, including when the clocks change.
- Who may call each route, the checks on a new drawing of the piping, and the JSON that's sent.
- Races between requests, crashes and disk faults, and the largest inputs (test/largest.stet).

Every change is also checked as it runs, so that only an admin changes a role, and the log is only
added to. Nothing can check that the drawing matches the platform, or that a signature is truthful.
