# Notes

## Open questions about the spec
- **Which list gets the names of a troublesome combination?** None of them fails alone, so they aren't failed, and it would mislead to call them passed. They are unresolved, although the output of the halves that they passed in has been printed.
- **How far is a combination isolated?** A batch whose halves both pass may have thousands of names. It's reported as such, and what's left of the budget goes to finding the few names in it that fail together.
- **What does the run budget count?** Only repeated work. Each batch's first run is free, so a small budget never keeps a name from being tried.
- **What if a name is given twice?** It could then land in two lists, so it counts as one name, at its first place.

## Rules that must always hold
1. Every name that I give ends up in exactly one list: passed, failed or unresolved.
2. A name is called bad only if it failed alone, and passed only if it was in a run that succeeded.
3. A failing batch whose halves both pass is reported as such.
4. No name is run twice unless I said that the command is safe to repeat, and the repeats stay within my budget.
5. No run is given more than the system's argument size limit.
6. My names reach the command and the lists byte for byte, with their spaces and line breaks.
7. Standard output has the output of the runs that succeeded, each one whole, and no name's output twice.

## Other rules
