# Reviews

## 2027-01-08, at fa28a50
I found one bug, which is a wrong refusal. I saw no wrong count, bad suggestion, unfair draw, crash or run over its memory limit.

### Bug: with two trails to pass, a far car park gets a short walk refused
This makes a town of 30 by 30 junctions, whose trails are each 100 long.

    python3 - > town.txt <<'END'
    cells = [(r, c) for r in range(30) for c in range(30)]
    for r, c in cells: print(f"junction r{r}c{c}")
    for r, c in cells:
        if c < 29: print(f"trail e{r}-{c} r{r}c{c} r{r}c{c+1} 100")
        if r < 29: print(f"trail s{r}-{c} r{r}c{c} r{r+1}c{c} 100")
    END

Run `loops count town.txt --max-length 2200 --pass e15-14 --pass e15-16` with these car parks. `draw` does the same.

| Car parks | Right total | What it did |
|-|-|-|
| `--from r7c15` | 92 | 92 |
| `--from r7c15 --from r0c0` | 92 | 92 |
| `--from r7c15 --from r29c29` | 92 | **Exit code 4**, "too tangled: found no order of the trails…" |
| `--from r23c15` | 92 | **Exit code 4**, with the same message |

- r29c29 is 2,600 or more from both trails, so no loop from it qualifies. The ticket says that such a car park "adds nothing and isn't a mistake", and that a short maximum finds the loops "however far apart" the car parks are. Here naming it takes away all 92, against rule 10 of NOTES.md.
- r23c15 is the mirror image of r7c15. Without `--pass e15-16` the program draws all 3,945 of its loops, and 92 of those take e15-16.
- The trails within reach of these car parks aren't too tangled. With nothing to pass, `--from r29c29` counts 174,925 loops.
- If the file lists its junctions and its trails in reverse, r23c15 gets its 92 and r7c15 is refused.
- `--pass r23c15` in place of `--from` is refused too, even when it's named first. NOTES.md promises an answer if the trails near "the first few places to pass" are narrow enough.

### For the owner to decide
- **A second `--log` silently replaces the first.** Save all nine loops by `loops draw examples/park.txt -n 9 > all.txt`. Then `loops draw examples/park.txt --log all.txt --log examples/walks.txt` suggests three of them again. Many commands let the last option win, but `--from`, `--pass` and `--close` add up, so two hikers may well give a log each. Should that be a bad option, or use both?
- **One car park that really is too tangled loses the others' loops,** as NOTES.md says. In the town above, `--max-length 2200 --from r0c0` counts 174,925 loops, and adding `--from r15c15` is refused. The message doesn't say which car park to leave out. Should it?
- **Near the limit, a shorter maximum can be refused where a longer one is answered.** Take the forest of 3,000 trails from `scattered(random.Random(1), 2000, 3000)` in bench/week.py, unshuffled and with no closures. `count --from j2` answers `--max-length 27000` and `29000` in 0.2 s and 16 MB, but finds no order for `28000`. README.md allows this, by "the best order that's found". NOTES.md promises an answer whenever the trails within reach are narrow enough. Which is meant?
- **A network that's cut short is read as whole.** If its last line, `trail y a b 1200`, is cut to `trail y a b 12`, the loops come out too short with no warning, and any closures after the cut are lost. The form has no end mark, so the program can't tell.
- The open question in NOTES.md stands. In examples/park.txt, `--pass cabin` gives 6 loops and `--pass lake` gives 8, but `--from cabin --from lake` gives 9. I read SPEC.md the same way.

### What I tried
- About 12,600 random requests, against my own program that tries every walk. It compared both kinds of count, every line of a full draw, and the start of a smaller one. They mixed up to 12 car parks with places, closures, logs, limits at their very edge and tiny memory limits. The networks had hubs, parallel trails, one-trail loops, lengths from 0 to a total of 2^63 - 1, and names such as `of`, `->` and `--from`.
- About 800 requests in towns, forests and tangles, against separate runs, with their peak memory.
- The fairness of ordered pairs from three car parks, over 12,000 seeds, with and without a log. One seed on one, two and four cores. Two car parks that overflow only together.
- Time and memory with 100 car parks, a million suggestions, a ring of 200,000 trails, 30,000 blocks, a town of 300 by 300, and 150 everyday requests with familiar lengths. The slowest of those took 6 s.
- A log that's doubled, cut short, linked, piped from `draw` or appended to by the run that reads it. A network that's empty, doubled or given as the log. Bad names and sizes, and a full disk.
