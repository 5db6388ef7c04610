# Reviews

## 2027-01-07, of bf5caad
I ran two copies of the built server on one database, on four cores, and tried:
- 8,000 random saves, reorders, passages and merges against a separate 40-digit model, with poles, the
  antimeridian, nearly east-west legs and strong streams. Every course, distance, heading, time, override
  and version matched, as did the headings and times in `passage.csv`.
- Odd coordinates, times, numbers, names and ids, and a route of 1,000 stops with the longest names.
- A stranger on another sailor's rows, retries across copies, 16 sailors at once, and 8 callers on one
  account.
- A copy killed in the middle of a merge. Nothing had changed, and the retry merged once.
- Floods of the largest merge, while another sailor saved, signed in and signed devices out.

I saw no lost data, wrong figure or panic, and no sailor could reach another's data.

### Bugs
**1. A stranger's merges stop other sailors from saving, reading a route or signing in.**
- Input: sign up, and save two waypoints at one place. Save 1,000 routes that stop 1,000 times at the
  first, each with an override on every leg, which takes under a minute. Once the allowance of changes is
  back, sign in 20 times. On 100 connections that share those tokens, keep sending the merge of the first
  waypoint into the second, a second after each refusal. If one succeeds, merge into a new waypoint. That's
  about three requests a second, and none got 429. Meanwhile another sailor uses the same copy.
- Right answer: the other sailor is served, if slowly. NOTES.md says that an overloaded server takes turns
  among devices, and README.md only warns that the merge itself can get 503.
- What it did: for the three minutes that I kept it up, 5 of the other sailor's 6 `POST /routes` got 503
  after 30 s. 3 of 8 `GET /routes/:id` got 504, and 2 of 7 sign-ins got 503. With two such accounts of 90
  tokens each, on 180 connections, 16 of 17 saves, all 17 reads of a route and 9 of 11 sign-ins failed,
  in runs of four and five minutes. With 20 tokens on 40 connections, two saves got 500 "it may have been
  done". `GET /waypoints/:id` went on answering at once.
- This also bears on rule 7, since whoever holds the tablet can sign up. A phone that was already signed in
  always got its sign-out through, within 30 s. But a sailor who had to sign in first was refused five
  times running, over four minutes. One device alone only delayed the others, by up to 20 s.

**2. Minor: a passage's retry shows a waypoint that has been deleted.**
- Input: `PUT` a passage with an `Idempotency-Key`, merge one of its route's waypoints into another, and send
  the same `PUT` again.
- Right answer: 409 `already_done`, which README.md promises "if something in that reply has been deleted".
  The retry of a route's `PUT` does get that.
- What it did: 200 with the first reply, whose legs have the deleted waypoint's id. Nothing was saved twice.

### For the owner to decide
These are as README.md or NOTES.md describes them, but could hurt a sailor.
- **A repeated leg can silently get another lap's stream.** Take the route A, B, A, B, with a stream setting
  090° on leg 1 and 270° on leg 3, and drop its first stop. The A to B that's left was leg 3, but now has
  leg 1's 090°, and the 270° is deleted. That follows "the first matches the first", though a sailor would
  read rule 12 as ruling it out. A merge can make legs repeat that the sailor never typed as repeats. After
  A, C, B, C has A merged into B, cutting the route to B, C deletes the override that was typed for B to C.
- **Accounts aren't capped,** and that's all that bug 1 needs. So it puts the service at risk, as well as the
  disk that README.md warns of.
- **The very largest merge** (NOTES.md's open question) depends on the load. It succeeded once in about
  21 s, and in other runs, where it was being sent many times over, it only got 503. Merges of 200,000 stops
  with their overrides took about 5 s, and all three succeeded while another sailor saved once a second.

## 2027-01-07, of a033a5c
The code is the same as above, so that review's bugs are still open. I ran two copies of the built server,
and tried what it hadn't:
- Odd account names, passwords, tokens and devices, pages of 1,203 waypoints, and odd names in a download.
  6,000 mangled departure times all got the same answer as from a separate reader of RFC 3339.
- About 1,500 cut connections to the database, most just after a commit, while four sailors saved, merged,
  deleted and retried. Each change happened once. I also cut sign-outs and changes of password, took the
  database away for 15 s, and froze a copy in the middle of a tablet's save.
- An upgrade from 04d4b03, which has no versions or passages, with two new copies starting at once. Then
  I aged its sessions past 90 days and a year.
- An import of 1,000 waypoints on 200 connections, and 40 different merges at once in 500 shared routes.
  All were saved, and the merged routes had the right stops, overrides and versions.
- One tablet on up to 3,000 connections against its sign-out, and a chain of the largest merges against a
  sign-out and a change of password. The sailor always got through, in 61 s at worst.
- A stranger with 90 tokens who floods downloads or saves of the longest route. Unlike the merges above,
  that never held another sailor up for more than 1.4 s.
- Requests that are held open across a sign-out or a change of password, which found the one bug.

I saw no lost data or panic.

### Bugs
**1. Minor: for up to 3 s, a signed-out tablet can read what's saved after its sign-out.**
- Input: the tablet sends the headers of `GET /waypoints` with `Content-Length: 1`, and holds the byte back.
  The phone signs it out and gets 204, and a new request from the tablet gets 401. Two seconds later the
  phone renames a waypoint to `SECRET`. Then the tablet sends its byte.
- Right answer: 401, as a `DELETE` or a `GET /sessions` gets when it's held in the same way. Rule 7 says that
  once I've signed the tablet out, "it can do nothing as me".
- What it did: 200, with `SECRET` in the list. It's the same for `GET /routes/:id` and both spreadsheets.
  The list and `legs.csv` also get through after `PUT /password` (rule 10).
- The harm is small. The request has to begin before the sign-out, and it always got 503 once it was 3 s old,
  even with a trickled or chunked body. But by overlapping such requests a tablet could always have one open.

### For the owner to decide
- **An out-of-date device can delete what it has never seen.** The phone saves a passage, which makes the
  route's version 2. The tablet then sends `DELETE` of the passage or the route with `{"version": 1}`, and
  gets 204. `?version=1` and `If-Match` are ignored too. Only a `PUT` is promised a check, but nothing tells
  a client that its version was ignored, and there's no undo.
- **A crew can erase everything before the tablet is signed out.** With no password, one token deleted 50
  routes and 300 waypoints in a second. It can also spend the sailor's 2,000 changes in 3 s, on deletions
  that get 404, and the phone then gets 429 even after the sign-out.
- **A guesser on the boat's network keeps the sailor from signing in,** as README.md warns. While ten
  connections guessed, the right password got 429 four times out of four, over about 100 s. From another
  address it worked at once, but at sea there may be no other network.
- **Rounding can cost more than rules 4 and 11 suggest.** Rule 4's "about 0.1 NM off in 1,000" is twice that
  from 80°N 0°E to 24°N 179°E (1.2 NM in 6,238), and more from nearer a pole. Plymouth to the Lizard at 5
  knots, with a stream setting 100° at 4.9, is shown as 0.14 knots with no warning. Holding its heading
  until `arrive` ends 1.5 NM from the waypoint, which is within README.md's 5%.
