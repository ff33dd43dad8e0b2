# Notes

## Rules that must always hold
1. Ropes only pull. A slack rope does nothing.
2. Fenders only push. A fender that the hull has left does nothing.
3. A broken rope stays broken, and never holds the ship again.
4. No bollard receives more lines than it has places for.
5. A stated wind limit never lies above a tested speed that failed.
6. Gangways are never called open in a wind in which something failed.
7. The same files and seeds give the same answer, and every layout meets the same gusts.
