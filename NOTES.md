# Notes

## Open questions
- **What is a run?** SPEC.md doesn't say. Here it's each folder directly inside the one that's surveyed, and a plan removes whole runs.
- **May a run with no cost be removed?** Here it stays, unless the analyst gives a default cost. With no costs at all, every run costs 1.
- **Does a link that already dangles still count?** Here it keeps each run that it passes through, since its target may only be away for now.
- **How different are "different plans"?** Here each new plan spares a quarter of the runs of every plan found before it, or at least one run if the search finds no such plan.

## Rules that must always hold
1. Space is only promised if the plan removes every hard link to it.
2. No plan touches a folder that I protected.
3. No plan breaks a symbolic link in a folder that I protected.
4. Every plan that I'm offered frees at least my target.
5. The survey deletes nothing and changes nothing.
6. If some set of runs would reach my target, I'm offered a plan.
7. No plan asks me to give up a run that it doesn't need.
