# Reviews

## 2027-01-07, of bf5caad
I ran two copies of the built server on one database, on four cores, and tried:
- 8,000 random saves, reorders, passages and merges against a separate 40-digit model, with poles, the
  antimeridian, nearly east-west legs and strong streams. Every course, distance, heading, time, override
  and version matched, as did the headings and times in `passage.csv`.
- Odd coordinates, times, numbers, names and ids, and a route of 1,000 stops with the longest names.
- A stranger on another sailor's rows, retries across copies, 16 sailors at once, and 8 callers on one
  account.
- A copy killed in the middle of a merge. Nothing had changed, and the retry merged once.
- Floods of the largest merge, while another sailor saved, signed in and signed devices out.

I saw no lost data, wrong figure or panic, and no sailor could reach another's data.

### Bugs
**1. A stranger's merges stop other sailors from saving, reading a route or signing in.**
- Input: sign up, and save two waypoints at one place. Save 1,000 routes that stop 1,000 times at the
  first, each with an override on every leg, which takes under a minute. Once the allowance of changes is
  back, sign in 20 times. On 100 connections that share those tokens, keep sending the merge of the first
  waypoint into the second, a second after each refusal. If one succeeds, merge into a new waypoint. That's
  about three requests a second, and none got 429. Meanwhile another sailor uses the same copy.
- Right answer: the other sailor is served, if slowly. NOTES.md says that an overloaded server takes turns
  among devices, and README.md only warns that the merge itself can get 503.
- What it did: for the three minutes that I kept it up, 5 of the other sailor's 6 `POST /routes` got 503
  after 30 s. 3 of 8 `GET /routes/:id` got 504, and 2 of 7 sign-ins got 503. With two such accounts of 90
  tokens each, on 180 connections, 16 of 17 saves, all 17 reads of a route and 9 of 11 sign-ins failed,
  in runs of four and five minutes. With 20 tokens on 40 connections, two saves got 500 "it may have been
  done". `GET /waypoints/:id` went on answering at once.
- This also bears on rule 7, since whoever holds the tablet can sign up. A phone that was already signed in
  always got its sign-out through, within 30 s. But a sailor who had to sign in first was refused five
  times running, over four minutes. One device alone only delayed the others, by up to 20 s.

**2. Minor: a passage's retry shows a waypoint that has been deleted.**
- Input: `PUT` a passage with an `Idempotency-Key`, merge one of its route's waypoints into another, and send
  the same `PUT` again.
- Right answer: 409 `already_done`, which README.md promises "if something in that reply has been deleted".
  The retry of a route's `PUT` does get that.
- What it did: 200 with the first reply, whose legs have the deleted waypoint's id. Nothing was saved twice.

### For the owner to decide
These are as README.md or NOTES.md describes them, but could hurt a sailor.
- **A repeated leg can silently get another lap's stream.** Take the route A, B, A, B, with a stream setting
  090° on leg 1 and 270° on leg 3, and drop its first stop. The A to B that's left was leg 3, but now has
  leg 1's 090°, and the 270° is deleted. That follows "the first matches the first", though a sailor would
  read rule 12 as ruling it out. A merge can make legs repeat that the sailor never typed as repeats. After
  A, C, B, C has A merged into B, cutting the route to B, C deletes the override that was typed for B to C.
- **Accounts aren't capped,** and that's all that bug 1 needs. So it puts the service at risk, as well as the
  disk that README.md warns of.
- **The very largest merge** (NOTES.md's open question) depends on the load. It succeeded once in about
  21 s, and in other runs, where it was being sent many times over, it only got 503. Merges of 200,000 stops
  with their overrides took about 5 s, and all three succeeded while another sailor saved once a second.
