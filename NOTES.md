# Notes

## Open questions
- **Which rates price a change?** The spec doesn't say. The signed ones do, however much later the change comes.
- **Can work be un-completed?** That would credit it back, so it can't, and the program asks before it records any.
- **What about work that's half done?** A piece of work, or one screen of it, is either completed or not. Until it's marked, dropping it credits it in full.

## Rules that must always hold
1. Shared work is charged once, however many features need it.
2. Work leaves the price when no remaining choice needs it, and only then.
3. The cost or saving shown beside a choice is exactly what the total does when I make that choice.
4. Work that's completed is never credited back.
5. A combination shown as within the budget really is, and picking it gives the total that was shown.
6. The signed price doesn't move. A change costs the new total less the signed one, and its lines add up to that.
7. What I entered in the meeting isn't lost or overwritten.
