# Notes

## Rules that must always hold

1. Every contact has one chain of callers from the center, or is on the urgent gap list. In a call-out, a chain may also begin at someone warned, and those who are warned or stopped need none.
2. Nobody, the center included, is given more calls than their limit. In a call-out, their spent calls count too.
3. Nobody is paired with someone who shares no language with them. In a call-out, no call is left to someone who stopped or didn't answer.
4. A village never loses its last contact without a replacement, whether by a removal, a merge of contacts or a move. A village that has contacts goes only by being merged into another.
5. A repair changes only who calls whom, and never cuts off someone whose chain still works, apart from an undo that puts every call back (rule 14).
6. Finding local callers delays nobody by more than two rounds in one change. That limit doesn't cover a move that closes a gap, since a late warning is better than none.
7. Merging two contacts, or two villages, never cuts off anyone who was reached. Merging two villages loses no contact.
8. A valid edit is accepted from anyone who may ask for it, unless it would break rule 7, and leaves alone the records that it doesn't name, apart from who calls whom. A refused one leaves the tree and its revision as they were.
9. Duty officers change nothing but call-outs. A coordinator edits only the contacts and villages of their own district, and only reads call-outs.
10. An account has one working token at most, and no change is saved for a token that has ended.
11. A saved tree loads as it was saved, and `since` brings any earlier revision's sheets up to today's, except after a restore from a backup. A sheet or the gap list names a person once, with their own details.
12. A call-out never changes the standing tree, its sheets or its revision, and never waits for a change to them. Later edits don't reach it. It's the record of a warning, so it's kept for good, with its names and phones.
13. An undo changes nobody else's state. It gives back no spent call except the one that was spent on that person, and gives that back only once.
14. Taking back a mistake at once, as README.md defines that, reaches everyone who was reached before it.

## Other rules

### The repair

- A call may cross a district's border, and nobody is left unwarned to avoid that. The center is local to every district, and nobody else is, even if they're warned.
- A working call is never changed just to save a round, even if someone warned could make it sooner. So a tree can grow deeper as people leave.
- Languages match only if their tags are the same, so `pt` and `pt-br` don't.
- To close a gap, a repair moves one other contact, or takes back one call that it has just given, and it need not do both. So one person can get the last free call, when moving somebody else to that call would have made room for a large branch.
- If a branch that's cut off has no call to spare for the contact whose place it takes, it drops one of its own. A long chain drops its end.
- A branch keeps its own calls when it gets a new caller, even if one of them could have reached another village. Only someone whom the repair dropped to make room can win one of those in a tie. A branch that can't be reached keeps its calls and sheets too, so calling its head by other means warns all of it.
- If every village is reached either way, a village's only contact gets no preference in a tie.
- A caller who is past their limit keeps those who were reached before those who were cut off, then their own callees before those handed over to them, then the largest branches, and then those that leave fewer villages unreached once the repair is done.
- A call that a border splits stays, unless a free local caller is at most two rounds later and keeps the callee's whole branch within rule 6, which leaves out moves that close a gap. The delay is counted from the rounds that people have once the edit's broken calls are mended.

### Edits

- Until the center is set up, it makes no calls, so everyone is on the gap list. So is a new village, until it has a contact who is reached.
- Names and phone numbers needn't be unique. Finding duplicates is left to people.
- A phone or a language that's listed twice, even for the center, is kept once, at its first place. A merge counts each once against the limit, but a request whose list is over the limit is refused, repeats or not.
- A merged contact keeps the survivor's name, village and call limit. They get both records' phones, languages and callees, and the earlier of the two places in the tree. `would_cut_off` comes after a merge's other refusals, and those who were already cut off don't hold it up.
- One record serves one village. So a duplicate who is another village's last contact can't be merged until that village has someone else, or is itself merged.
- A successor takes the leaver's caller and callees, as far as language and limit allow.
- A caller who is chosen by hand must already be reached, and can't be `"nobody"`. A later repair may still change them.
- When two villages are merged, the survivor keeps its name and district, and either may be empty. Within a district no working call changes, and across districts calls are mended as for a transfer.
- The offices that combine are districts, and the closed one's coordinators become the survivor's. Two contacts that are offices are merged as duplicates are.

### Who may do what

- A village is transferred by the district that gives it up, or by an admin. Only an admin can move a contact across districts, or merge contacts or villages across them.
- A coordinator may choose only the center or someone in their own district as a caller. But the repair of their edit may change callers in any district.
- The first admin's account can't be removed, and its only token is `ADMIN_TOKEN`. To end that one, change the setting.
- A read that's already under way may finish after its token ends.

### Call-outs

- A call-out copies the last revision that was saved, so it leaves out a change that's still under way.
- In a call-out, `call_limit` is always the limit that was copied, and the `caller` of anyone who isn't waiting is `"nobody"`.
- A call is spent even if its caller is still waiting or cut off. It stays spent if that caller doesn't answer and is warned later.
- Only an undo makes someone `waiting` again. Until then, someone who didn't answer is given no new caller.
- Someone who didn't answer and was warned later goes back to the caller whom they didn't answer. No call was spent on them, so none is given back.
- After an undo, the repair may move anyone to close a gap, including the person whose reports were taken back. So one whose last caller is cut off gets another if they can.
- A repeated or refused report on someone else doesn't stop an undo from being "at once". One that changed anything does, even if it's since been taken back.
- An undo's `cut_off` has only those who are newly on the gap list. So it leaves out someone who didn't answer, and still can't be reached.
- Undoing a report that was saved before undo existed gives back no call, since it has no record of its caller. Undoing one that was saved before rule 14 existed never puts every call back.
- A report or an undo with a bad body, such as a report of `waiting`, gets 400 before its other refusals.

### The health check

- It gives the database 3 s to answer, and reuses an answer for a quarter of a second. It never waits for a change to end, or fails because of one.
