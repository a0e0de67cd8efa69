# Notes

## Open questions about the spec
None.

## Rules that must always hold
1. Every equality or way that I'm shown is exactly true, however large its numbers are.
2. If I'm told that a range was searched, every one of its lines was written whole. That holds even if I stop the search early, if I'm told on standard error, or if `--to` lowers the limit that the search needs.
3. Without `--ways` or `--records`, every equality has a line. With `--ways N`, a sum has a line just when it has the ways that I asked for. With `--records`, it also has to have more ways than every lower such sum in the range. A sum's line is the same with either option, and has every one of its ways and their right number.
4. Lines come in increasing order of their sums. I see each equality or way once, and never again with its terms reordered or its sides swapped.
5. A line is marked as scaled if all of its bases are those of a smaller one multiplied by the same number, and only then.
6. The whole process stays within my memory budget, whatever the exponent and however long it runs, even on a sum whose ways only just fit or only just don't, and however long a line is. The budget never changes the answer.
7. With `--ways` or `--records`, stopping and going on as I'm told gives just the finished lines of an unbroken run, with none lost, added or repeated.

## Other rules that a user would notice
What's said here of `--ways` holds for `--records` too.

### Arguments
- The exponent has to be below 2^48, where a single power would take terabytes.
- `--ways N` takes a number of any size, in plain digits. A large N needs no more memory than a small one.
- `--to` above the largest possible sum is lowered to it, and `--from` above the last sum is refused.
- In a size, K, M and G are powers of 1,024.

### Lines
- Every line of standard output that doesn't show a sum's ways begins with `#`.
- A side's bases are printed from the smallest up. With equal numbers of terms, the side with the larger top base is on the left, and a tie goes by the next base down. One sum's lines are ordered the same way, and so are the ways on a line of `--ways`.
- An equality with a term on both sides, such as 1³ + 5³ + 12³ = 5³ + 9³ + 10³, is printed, with no mark.
- A scaled copy is marked even if the smaller equality is below `--from`.

### Memory and speed
- Once a search has started, it never stops for lack of room in the budget.
- With `--to`, a refusal asks for the memory that the largest base whose power is at most `--to` would need as the limit, where that's lower. The closing lines, and the refusal of a `--from`, still go by the limit that was typed.
- A search is beyond the machine if the tables that it can't do without are larger than the machine's memory and swap, or than `ulimit -v` or `ulimit -d`. What other programs are using doesn't count, and swap only counts on Linux. A budget that's too small is refused first.
- With `--ways`, a sum's time grows with its ways, and not with their pairs.
- One sum's ways can have from about a third to two thirds of what the program and its tables leave of the budget, and a base takes as many bytes as the limit does. Once a sum has needed that room, the rest of the run has a quarter of its memory for other work, which may slow it.
- A sum whose ways don't fit there is listed on one core, with its right sides listed again for each left side. That can take hundreds of times as long. The number of its lines doesn't matter. With `--ways` it's listed at most twice, once to see that it has enough ways and once to print them.
- The warning about such a sum comes with or without `--verbose`, and even if `--ways` then gives the sum no line.
- No budget gives the shortcut against a single power to any other kind of search, so no other gets `sums from S up will be slow without --memory N or more`.
- A sum has the shortcut if the budget would hold it with `--to` at that sum. So S is a power, or else `--from`. N is the least whole number of M that has it for all of the range, even if that's beyond the machine. Both depend a little on the number of cores.
- The shortcut's table may take nine tenths of the spare memory. So a sum with the shortcut may get the warning about its ways, though they'd fit without it.
- Against a single power, a search that needs all of its budget may pause for a second or two between stages, until freed memory has gone back to the system.

### Stopping
- The work on an unfinished window is lost, and going on does it again. Output that was already on its way is still printed, so a line of `--ways` with less than about 64K to go is usually finished and counted.
- A signal may end the reader too, so the closing lines wait a tenth of a second after one. A closed pipe waits as long for a signal, before the search ends in silence.
- Closing lines also go to standard error if a signal finds a finished search waiting to write them, and then they have no `--from`. If a write to a file failed partway, as on a full disk, they leave out all of that write's lines. If the reader's minute ran out partway through a write to a terminal or a socket, the runtime adds `The program couldn't write its standard output.` after them.
