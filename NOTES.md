# Notes

## Open questions
- **Should a removal be refused for a cycle?** Removing a relation, or ending an edit, can bring back a preference that closes a cycle. The spec refuses any change that leads into a cycle, and never lets a preference be dropped without a stronger reason, so the removal is refused. The caller can remove one of the named relations first.
- **Do two required relations conflict if their values happen to agree?** The planner can't see what a label means, so it goes by which variables each relation could compute. Two required stays on one variable conflict, and `a = b` given twice is a cycle.

## Rules that must always hold
1. After a call succeeds, all my required relations hold, and so does each preference that's reported as enforced, provided that my methods are correct.
2. A preference is never given up for weaker ones, however many there are.
3. A call that fails changes nothing, whether it was refused or one of my methods failed.
4. A refusal is real, and names the relations that cause it: required ones that can't all be enforced, or ones that would be computed from each other.
5. An edit runs only the methods downstream of it, each once, and never by a plan that's out of date.
6. A handle to something that I removed never reaches anything else.
