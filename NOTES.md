# Notes

## Rules that must always hold

1. Every contact has one chain of callers from the center, or is on the urgent gap list.
2. Nobody, the center included, is given more calls than their limit.
3. Nobody is paired with someone who shares no language with them.
4. A village never loses its last contact without a replacement, whether by a removal, a merge of contacts or a move. A village that has contacts goes only by being merged into another.
5. A repair changes only who calls whom, and never cuts off someone whose chain still works, apart from an undo that puts every call back (rule 21).
6. Duty officers change nothing but call-outs. A coordinator edits only the contacts and villages of their own district, and only reads call-outs.
7. A valid edit is accepted from anyone who may ask for it, unless it would break rule 11, and leaves alone the records that it doesn't name, apart from who calls whom.
8. A sheet or the gap list names a person once, with their own details.
9. A saved tree loads as it was saved, and `since` brings any earlier revision's sheets up to today's.
10. An account has one working token at most, and no change is saved for a token that has ended.
11. Merging two contacts never cuts off anyone who was reached.
12. Merging two villages loses no contact, and cuts off nobody who was reached.
13. A refused change leaves the tree and its revision as they were.
14. In a call-out, everyone has been reported warned or stopped, has one chain from the center or from someone warned, or is on its gap list.
15. In a call-out, no call is left to someone who stopped or didn't answer, or to a pair who share no language. Nobody's spent and remaining calls together exceed their limit.
16. A call-out never changes the standing tree, its sheets or its revision, and never waits for a change to them. Later edits don't reach it.
17. A call-out is the record of a warning, so it's kept for good, with its names and phones.
18. Taking back one person's reports changes nobody else's state.
19. An undo gives back no spent call except the one that was spent on that person, and gives that back only once.
20. Finding local callers delays nobody by more than two rounds in one change. That limit doesn't cover a move that closes a gap, since a late warning is better than none.
21. Taking back a mistake at once reaches everyone who was reached before it. "At once" means that no report or undo about anyone else has changed the call-out since that person was last waiting.

## Other rules

- A calling round is one step down the tree: the center's calls are round 1, the calls of those it reached are round 2, and so on. A person's few calls all count as one round. A village is reached when its first contact is.
- A call may cross a district's border. The district is a preference, and nobody is left unwarned for its sake.
- Few changes matter more than few rounds. A working assignment is never changed just to save a round, so a tree can grow deeper as people leave.
- One record serves one village. So a duplicate who is another village's last contact can't be merged until that village has someone else, or is itself merged.
- The offices that combine are districts. Two contacts that are offices are merged as duplicates are.
- If a branch that's cut off has no call to spare for the contact whose place it takes, it drops one of its own. A long chain drops its end.
- To close a gap, a repair moves one other contact, or takes back one call that it has just given, and it need not do both. So one person can get the last free call, when moving somebody else to that call would have made room for a large branch.
- The center counts as a caller in every district. Until it's set up it makes no calls, so everyone is on the gap list.
- Languages match only if their tags are the same, so `pt` and `pt-br` don't.
- When calls are scarce, a repair gives no caller a new branch while a larger one that they could call stays cut off. But nobody whose chain still works is cut off to make room, even for a larger branch.
- Where a new call would reach as many people either way, it goes to the branch with more people who were reached before the change, and then to the one that leaves fewer villages unreached. That holds in call-outs too. If every village is reached either way, a village's only contact gets no preference.
- A branch that can't be reached keeps its own calls and sheets, so calling its head by other means warns all of it.
- A caller whose limit is exceeded keeps those who were reached before those who were cut off, then their own callees before those handed over to them, then the largest branches, and then those that leave fewer villages unreached once the repair is done.
- A branch that gets a new caller keeps its own calls, even if one of them could have reached another village. Only someone whom the repair dropped to make room can win one of those in a tie.
- When a transfer or a move puts a border between a caller and a callee, the callee gets a local caller if one is free, is at most two rounds later, and keeps their whole branch within rule 20. Otherwise the call stays. The delay is counted from the rounds that people have once the edit's broken calls are mended.
- A merged contact keeps the survivor's name, village and call limit. They get both records' phones, languages and callees, and the earlier of the two places in the tree.
- A merge of contacts is judged after its repair, and after its other refusals. Those who were already cut off don't hold it up. No other edit is refused for cutting someone off.
- A successor takes the leaver's caller and callees, as far as language and limit allow.
- A caller chosen by hand must already be reached, and a coordinator may choose only the center or someone in their district. A later repair may still change it.
- A coordinator's edit may lead the repair to change callers in other districts.
- A village is transferred by the district that gives it up, or by an admin. Only an admin can move or merge a contact across districts.
- When two villages are merged, the survivor keeps its name and district, and gets all the duplicate's contacts. Either may be empty. Within a district no working call changes, and across districts calls are mended as for a transfer. A coordinator may merge only two of their own villages.
- When districts combine, the closed one's coordinators become the survivor's.
- A new village has no contacts, and is on the gap list until it has one who is reached.
- Names and phone numbers needn't be unique. Finding duplicates is left to people.
- A phone or a language that's listed twice, even for the center, is kept once, at its first place. A merge keeps and counts each once, but a request whose list is over the limit is refused, repeats or not. A list that's already saved with repeats keeps them until it's next given or merged.
- The health check gives the database 3 s to answer, and reuses an answer for a quarter of a second. It never waits for a change to end, or fails because of one.
- A read that's already under way may finish after its token ends.
- The first admin's account can't be removed, and its only token is `ADMIN_TOKEN`. To end that one, change the setting.
- A call-out copies the last revision that was saved, so it leaves out a change that's still under way.
- The repair after a report or an undo follows the rules above, with rounds counted from the center or from anyone who is warned. So a working call isn't changed just because someone warned could make it sooner, and only the center is local to every district.
- A call is spent when its callee is reported `warned` or `stopped`, even if the caller is still waiting or cut off. It stays spent if that caller doesn't answer and is warned later, or if that caller's own reports are taken back.
- Only an undo makes someone `waiting` again. Until then, someone who didn't answer is given no new caller.
- An undo returns someone to their last caller, unless that would break rule 14 or 15: the caller has since stopped, didn't answer, has no call to spare, or is now in that person's own branch. Then the repair looks for a caller as it does for anyone, and a spent call is still given back.
- After an undo, the repair may move anyone to close a gap, including the person whose reports were taken back. So one whose last caller is cut off gets another if they can, and a rerouted call may be moved back.
- If that would break rule 21, the undo puts every call back as it was instead, and whoever the mistake took off the gap list goes back on it. A repeated or refused report on someone else doesn't stop that. One that changed anything does, even if it's since been taken back.
- Someone who didn't answer and was warned later goes back to the caller whom they didn't answer. No call was spent on them, so none is given back.
- A report that was saved before undo existed has no record of its caller. So taking it back gives back no call.
- An undo's `cut_off` has only those who are newly on the gap list. So it leaves out someone who didn't answer, and still can't be reached.
- In a call-out, `call_limit` is always the limit that was copied, and the `caller` of anyone who isn't waiting is `"nobody"`.
- A village is reached in a call-out once any of its contacts is warned or stopped.
- A report or an undo with a bad body, such as a report of `waiting`, gets 400 before its other refusals.
- A change that hasn't had its turn within 30 s gets 503, and isn't made.
