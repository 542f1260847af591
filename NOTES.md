# Notes

## Open questions about the spec

- **What is a calling round?** Here it's one step down the tree: the center's calls are round 1, the calls of those it reached are round 2, and so on. A person's few calls all count as one round. A village is reached when its first contact is.
- **May a call cross a district's border?** Yes. The spec's rules name only language and call limits, so the district is a preference, and nobody is left unwarned for its sake.
- **Do few changes matter more than few rounds?** Yes, since the spec asks only for the first. A working assignment is never changed just to save a round, so a tree can grow deeper as people leave.
- **Which offices combine?** Districts' offices, so one district can be merged into another. Two contacts that are offices are merged as duplicates are.

## Rules that must always hold

1. Every contact has one chain of callers from the center, or is on the urgent gap list.
2. Nobody, the center included, is given more calls than their limit.
3. Nobody is paired with someone who shares no language with them.
4. A village never loses its last contact without a replacement, whether by a removal, a merge or a move.
5. A repair changes only who calls whom, and never cuts off someone whose chain still works.
6. Duty officers change nothing, and a coordinator edits only the contacts and villages of their own district.
