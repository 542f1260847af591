# Reviews

## 2027-01-09, of 0f56e4c

One bug, which needs a very long chain. Points 1 and 2 under "For the owner" can happen in a tree of a few people, so they may matter more.

### What was tried

All on the built server and Postgres. Nothing went wrong but what's listed below.

- About 88,000 random edits, reports and undos on trees of up to 30 contacts, against a separate model of the limits, languages, rounds, spent calls, gaps, replies and `since`.
- A tree of 5,000 entered through the API, and about 340 generated ones of that size, many short of calls. Two of those had a repair run out of time. Both had chains thousands long.
- Two servers on one database, with 30 clients repeating reports, undos and removals under their keys, through four kills of a server and four losses of every connection. Nothing was lost or done twice. 900 reports sent at once were all saved, the last after 26 s.
- Every route that saves, as a stranger, a duty officer and another district's coordinator. Names in several scripts, a language called `null`, bad numbers and unknown fields.

### Bug: one `stopped` report in a long chain takes 20 s, gets 500 and can't be saved

**Input.** The center speaks en and has a limit of 1. Add 5,000 contacts to one village, all speaking en, each with a limit of 1 but the last, who has 0. They form one chain, and the gap list is empty. Start a call-out, and report `{"contact_id": 1000, "state": "stopped"}`.

**Right answer.** 200, within the seconds that README.md gives for rebuilding the whole tree. Three changes are enough: 998 calls 1001, 4999 calls 999, and 5000 goes on the gap list. The same report on contact 4900 gets the matching three changes in 0.05 s. README.md warns of a 500 when hundreds of branches are cut off beside a long chain on the gap list, but this is one branch, in one language, with no gaps.

**What it did.** 500 after 20.7 s, and the same on a retry. The call-out still has contact 1000 as `waiting`, and counts on them to reach 4,000 people. Another report in that call-out waited 20 s behind it. In the standing tree, `PATCH /contacts/1000` with `{"call_limit": 0}` fails in the same way. The report takes 10 s in a chain of 3,000. With 20 chains of 249 under one contact, and no call to spare, that contact's `no_answer` or removal takes 9 s.

### For the owner

README.md, NOTES.md or a comment in the code allows each of these, but each could hurt someone. In 1 to 3, add the contacts to one village in the order given. Their languages and limits are in brackets.

1. **A mistake and its undo can leave most of the tree cut off.** Should an undo take rerouted calls back when that reaches more people? The center (en, fr; 1) calls Ana (en, mi; 1), who calls Hemi (mi; 2), who calls Rua (mi; 1) and Tai (mi; 0). Luc (fr; 0) is on the gap list. Report Hemi as `warned` by mistake: Ana moves to Rua, and the center's call goes to Luc. Undo it: Ana, Hemi, Rua and Tai are all cut off, and only Luc is reached.
   - It can also happen with no earlier gap. The center (en, sm; 1) calls Ana (en, mi; 1), who calls Hemi (mi, to; 1), who calls Sina (to, sm; 0). Report Ana as `no_answer`, and undo it. Ana and Hemi stay cut off, and the undo's three lists are empty, as if there had been nothing to undo.
   - In the random trees, about 3% of first reports that were undone at once left someone cut off who had been reached.
   - The opposite happens too, as NOTES.md's open question says. With the center (en; 1), Ana (en; 1) and Ben (en; 0), undoing Ana's `no_answer` moves Ben's rerouted call back, which the ticket rules out.
2. **One person can get the call that would have reached 101.** Is a wider search worth more changed calls? The center (en, mi; 2) calls Ana (en; 0) and Ben (en; 1). Ben is chosen by hand to call Hemi (en, mi; 2), who calls Tom (en; 0) and Rua (mi; 100), who calls 100 others (mi; 0). Remove Hemi, or report `no_answer`. Ben's call goes to Tom, and Rua's 101 go on the gap list. If Ben called Ana and the center called Rua, only Tom would.
3. **A token that's asked for twice under one `Idempotency-Key` is made twice.** README.md says that a repeated change is made only once, and names no exception. A repeat of `POST /accounts/2/token` gets a new token, and the first then gets 401. So a late duplicate locks out an officer who was handed the first.
4. **One silent phone can add 80 rounds, with no sign of it in the reply.** Should rounds ever outrank few changes? The center calls 5 people, who each call 10, who each call 10, who each head a chain of 9. Every limit is just that person's calls. After `no_answer` from one of the 5, the last round goes from 11 to 91, as their ten branches are strung one below another.

## 2027-01-09, second review, of 51bebf0

Two bugs, both in trees of a few people. The code is the same as in the review above, so that review's bug and its four points are still open.

### What was tried

All on the built server and Postgres. Nothing went wrong but what's listed below.

- About 40,000 random edits on trees of up to 50 contacts in up to four districts, checked against NOTES.md's smaller rules: which caller is chosen, calls across a border, larger branches first, successors, callers chosen by hand, and edits that should change no call.
- 300 random transfers on coasts of 60 villages and about 290 contacts.
- One database carried from b46611d through 2e5c218 to today's build, with its tokens, keys, repeated languages and an open call-out. Then a dump and a restore of it.
- `Idempotency-Key` across accounts, routes, a new token and a close. Odd ids and queries, and names with joiners or invisible characters.
- At full size: 300 reads of a call-out at once, 40 with the longest records, 200 call-outs kept, and removing a coordinator who has hundreds of changes queued. The health check passed throughout the floods, and the removal took 0.06 s.

### Bug 1: a transfer strings a village's contacts into one chain, and delays the warning by many rounds

**Input.** Everyone speaks en, and the center has a limit of 1. The villages Bay and Point are in East, and Cove is in West. Add Ana to Bay with a limit of 10, then ten contacts to Point with a limit of 3 each, and then Sina to Cove with a limit of 0. Ana calls all ten in round 2, and the first of them calls Sina, so Cove takes 3 rounds. Transfer Point to West.

**Right answer.** None of the ten is called after round 4, and Cove takes at most 5 rounds. NOTES.md gives such a callee a local caller only "if one is free and at most two rounds later. Otherwise the call stays." Every call still works, so they could all stay. Or Ana could keep one of the ten, who calls three, who call the other six.

**What it did.** 200, with the ten in a single chain: Ana calls the tenth, who calls the ninth, and so on. The first goes from round 2 to round 11, and Cove from 3 rounds to 12. The reply shows no rounds, and transferring Point back leaves the chain as it is.

- Four contacts in Point are enough to break the rule (round 2 to 5). With 100, Cove takes 102 rounds.
- Merging Point into a village of West does the same, and so does transferring Bay.
- It's common, and needs no shortage of calls. The coasts above had four districts, one language, 2 to 8 contacts in a village and limits of 2 to 6. In 58 of the 300 transfers, someone who was moved ended more than two rounds later than their old caller would have rung them. The worst was 14 rounds later.

### Bug 2: a removal cuts off a village that one change would keep, and reaches nobody more

**Input.** Everyone speaks en, and the center has a limit of 2. Add Ana (Bay, limit 0), Ben (Bay, 1), Hemi (Point, 0) and Tom (Bay, 0), in one district. The center calls Ana and Ben, Ben calls Hemi, and Tom is on the gap list. Remove Ben.

**Right answer.** The center calls Hemi. That's one change, and both villages are still reached. SPEC.md asks for new callers for those who are cut off, "while disturbing few existing assignments". README.md says that a first `no_answer` is mended just as a removal is, and Ben's `no_answer` in a call-out does give this answer.

**What it did.** The center's call goes to Tom, and Hemi and the village Point go on the gap list. That's two changes, and it reaches no more people. If an unrelated Luc (Bay, fr, 0) is added after Tom, the same removal gives the right answer.

### For the owner

The documents allow each of these, or say nothing, but each could hurt someone.

1. **A repair counts people, and never villages.** Should a village's only contact come before a second contact in a village that's reached? Everyone speaks en. The center (limit 1) calls Ana (Bay, 2), who calls Ben (Bay, 0) and Hemi (Point, 0), added in that order. Lower Ana's limit to 1. She keeps Ben, and nobody in Point is warned.
2. **A call that was never made can cost a village its warning.** Should a call be spent while its caller is still waiting? The center (en; 2) calls Ana and Ben (both Bay; en, mi; 1). Ana calls Hemi (Bay; mi; 0), and Ben calls Rua (Point; mi; 0). Hemi hears the radio and is reported `warned`, and then Ben gives `no_answer`. Rua and Point are cut off with `no_free_call`, though Ana has rung nobody and has nobody to ring.
3. **After a restore from a backup, `since` can tell an officer that wrong sheets are current.** Should README.md say that everyone must then fetch all their sheets again? Dump the database at revision 11, remove a contact, and fetch the sheets of revision 12. Restore the dump. `?since=12` gets 400 at first, but after any one change it gets 200. After a village's renaming to the same name, both lists were empty, and the officer's sheets lacked the contact who was back in the tree.
