# Notes

## Open questions about the spec
None.

## Rules that must always hold
1. Every equality that I'm shown is exactly true, however large its numbers are.
2. No equality is missed in the range that I'm told was searched, even if I stop the search early, or `--to` lowers what it needs. With `--ways` or `--records`, rules 7 and 9 say which I'm shown.
3. I see each equality once, and never again with its terms reordered or its sides swapped.
4. An equality is marked as scaled if it's a smaller one with every base multiplied by the same number, and only then. With `--ways`, that goes by all the bases of all of a line's ways.
5. Equalities come in increasing order of their sums.
6. The whole process stays within my memory budget, whatever the exponent and however long it runs, even on a sum whose ways only just fit or only just don't, and however long a line is. The budget never changes the answer.
7. With `--ways` and no `--records`, a sum in the searched range has a line just when it has the ways that I asked for. That line has every one of its ways, once each and exactly true, and their right number.
8. With `--ways` or `--records`, stopping and going on as I'm told gives just the finished lines of an unbroken run, with none lost, added or repeated.
9. With `--records`, a sum in the searched range has a line just when `--ways N` would give it one, and it has more ways than every lower such sum in that range. The line is just as `--ways` prints it.
10. If I'm told that a range was searched, even on standard error, all of its lines were written whole.

## Other rules that a user would notice
- The sides have the same number of terms, unless `--against` gives the right side its own.
- An equality with a term on both sides, such as 1³ + 5³ + 12³ = 5³ + 9³ + 10³, is printed, with no mark.
- Without `--ways`, each line is one equality of two sides, so a number with three ways gets three lines, and each is marked or not by its own bases.
- A side's bases are printed from the smallest up. With equal numbers of terms, the side with the larger top base is on the left, and a tie goes by the next base down. One sum's lines are ordered the same way, and so are the ways on a line of `--ways`.
- `--ways N` takes any whole number from 2 up, however large, in plain digits. A large N needs no more memory than a small one.
- With `--ways`, a sum's time grows with its ways, and not with their pairs.
- `--records` implies `--ways 2` if there's no `--ways`, so the lines here about `--ways` hold for it too.
- A stopped `--records` says to go on with `--from S --ways K`, where K is one more than the ways on its last finished line. If it finished none, it only names `--from`.
- Every line that isn't an equality begins with `#`.
- A scaled copy is marked even if the smaller equality is below `--from`.
- The budget covers the whole process, so the least is about 7M. If the tables that it can't do without don't fit, the search is refused before it starts, with the size that it needs. Once started, it never stops for lack of room in the budget.
- A search is refused as beyond the machine if the tables that it can't do without are larger than the machine's memory and swap, or than `ulimit -v` or `ulimit -d`. What other programs are using doesn't count, and swap only counts on Linux. A budget that's too small is refused first.
- A sum with more ways than the budget can store is listed on one core, with its right sides listed again for each left side. That can take hundreds of times as long. The number of its lines doesn't matter. With `--ways` it's listed at most twice, once to see that it has enough ways and once to print them.
- One sum's ways can have from about a third to two thirds of what the program and its tables leave of the budget. A base takes as many bytes as the limit does.
- Once a sum has needed that room, the rest of the run has a quarter of its memory for other work, which may slow it.
- Before a run starts on the first sum whose ways it can't store, it writes `equal-sums: the sum S has more ways than --memory can hold, so it will be slow` to standard error. It does so at most once, with or without `--verbose`, and for no other kind of slowness. With `--ways`, it does so even if that sum turns out to get no line. Standard output and the exit code aren't affected.
- The shortcut against a single power is for three terms or more, and an exponent above 1. No budget gives it to any other search, so no other gets `sums from S up will be slow`.
- A sum has the shortcut if the budget would hold it with `--to` at that sum. So S is a power, or else `--from`. N is the least whole number of M that has it for all of the range, even if that's beyond the machine. Both depend a little on the number of cores.
- Against a single power, a search that needs all of its budget may pause for a second or two between stages, until freed memory has gone back to the system.
- The table for the shortcut may take nine tenths of the spare memory, which leaves less for one sum's ways. So a sum with the shortcut may get the warning about its ways, though they'd fit without it.
- With `--to`, a search takes about the time and memory that it would if its limit were the largest base whose power is at most `--to`, where that's lower. A refusal asks for that much. The closing lines, and the refusal of a `--from`, still go by the limit that was typed.
- In a size, K, M and G are powers of 1,024.
- The exponent has to be below 2^48, where a single power would take terabytes.
- `--to` above the largest possible sum is lowered to it, and `--from` above the last sum is refused.
- Without `--ways`, a stopped search may have printed some equalities of the sum just after its finished range. Going on with `--from` prints those again.
- With `--ways`, a line that ends in ` ...` has the sum just after the finished range. Output that was already on its way at a signal is still printed, so a line with less than about 64K to go is usually finished and counted.
- SIGTERM and SIGHUP stop a search as Ctrl-C does. The work on an unfinished window is lost, and going on does it again.
- After a signal, a slow reader gets a minute to take the last lines. A second Ctrl-C ends the search at once, with no range.
- The closing lines wait a tenth of a second after a signal, in case it has ended the reader too. A closed pipe waits as long for a signal, before the search ends in silence.
- Closing lines on standard error go by the lines that were written whole. If a write to a file fails partway, as on a full disk, they leave out all of that write's lines.
- If the minute runs out partway through a write to a terminal or a socket, the runtime adds `The program couldn't write its standard output.` after them.
- A signal that comes while a finished search is waiting to write its closing lines is treated the same way, and then they have no `--from`.
