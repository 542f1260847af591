# Reviews

## 2027-01-09, of 0f56e4c

One bug, which needs a very long chain. Points 1 and 2 under "For the owner" can happen in a tree of a few people, so they may matter more.

### What was tried

All on the built server and Postgres. Nothing went wrong but what's listed below.

- About 88,000 random edits, reports and undos on trees of up to 30 contacts, against a separate model of the limits, languages, rounds, spent calls, gaps, replies and `since`.
- A tree of 5,000 entered through the API, and about 340 generated ones of that size, many short of calls. Two of those had a repair run out of time. Both had chains thousands long.
- Two servers on one database, with 30 clients repeating reports, undos and removals under their keys, through four kills of a server and four losses of every connection. Nothing was lost or done twice. 900 reports sent at once were all saved, the last after 26 s.
- Every route that saves, as a stranger, a duty officer and another district's coordinator. Names in several scripts, a language called `null`, bad numbers and unknown fields.

### Bug: one `stopped` report in a long chain takes 20 s, gets 500 and can't be saved

**Input.** The center speaks en and has a limit of 1. Add 5,000 contacts to one village, all speaking en, each with a limit of 1 but the last, who has 0. They form one chain, and the gap list is empty. Start a call-out, and report `{"contact_id": 1000, "state": "stopped"}`.

**Right answer.** 200, within the seconds that README.md gives for rebuilding the whole tree. Three changes are enough: 998 calls 1001, 4999 calls 999, and 5000 goes on the gap list. The same report on contact 4900 gets the matching three changes in 0.05 s. README.md warns of a 500 when hundreds of branches are cut off beside a long chain on the gap list, but this is one branch, in one language, with no gaps.

**What it did.** 500 after 20.7 s, and the same on a retry. The call-out still has contact 1000 as `waiting`, and counts on them to reach 4,000 people. Another report in that call-out waited 20 s behind it. In the standing tree, `PATCH /contacts/1000` with `{"call_limit": 0}` fails in the same way. The report takes 10 s in a chain of 3,000. With 20 chains of 249 under one contact, and no call to spare, that contact's `no_answer` or removal takes 9 s.

### For the owner

README.md, NOTES.md or a comment in the code allows each of these, but each could hurt someone. In 1 to 3, add the contacts to one village in the order given. Their languages and limits are in brackets.

1. **A mistake and its undo can leave most of the tree cut off.** Should an undo take rerouted calls back when that reaches more people? The center (en, fr; 1) calls Ana (en, mi; 1), who calls Hemi (mi; 2), who calls Rua (mi; 1) and Tai (mi; 0). Luc (fr; 0) is on the gap list. Report Hemi as `warned` by mistake: Ana moves to Rua, and the center's call goes to Luc. Undo it: Ana, Hemi, Rua and Tai are all cut off, and only Luc is reached.
   - It can also happen with no earlier gap. The center (en, sm; 1) calls Ana (en, mi; 1), who calls Hemi (mi, to; 1), who calls Sina (to, sm; 0). Report Ana as `no_answer`, and undo it. Ana and Hemi stay cut off, and the undo's three lists are empty, as if there had been nothing to undo.
   - In the random trees, about 3% of first reports that were undone at once left someone cut off who had been reached.
   - The opposite happens too, as NOTES.md's open question says. With the center (en; 1), Ana (en; 1) and Ben (en; 0), undoing Ana's `no_answer` moves Ben's rerouted call back, which the ticket rules out.
2. **One person can get the call that would have reached 101.** Is a wider search worth more changed calls? The center (en, mi; 2) calls Ana (en; 0) and Ben (en; 1). Ben is chosen by hand to call Hemi (en, mi; 2), who calls Tom (en; 0) and Rua (mi; 100), who calls 100 others (mi; 0). Remove Hemi, or report `no_answer`. Ben's call goes to Tom, and Rua's 101 go on the gap list. If Ben called Ana and the center called Rua, only Tom would.
3. **A token that's asked for twice under one `Idempotency-Key` is made twice.** README.md says that a repeated change is made only once, and names no exception. A repeat of `POST /accounts/2/token` gets a new token, and the first then gets 401. So a late duplicate locks out an officer who was handed the first.
4. **One silent phone can add 80 rounds, with no sign of it in the reply.** Should rounds ever outrank few changes? The center calls 5 people, who each call 10, who each call 10, who each head a chain of 9. Every limit is just that person's calls. After `no_answer` from one of the 5, the last round goes from 11 to 91, as their ten branches are strung one below another.
