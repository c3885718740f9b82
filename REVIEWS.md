# Reviews
The bugs in these two reviews have since been mended, and their questions settled. README.md and NOTES.md say what holds today.

## 2027-01-08, at fa28a50
I found one bug, which is a wrong refusal. I saw no wrong count, bad suggestion, unfair draw, crash or run over its memory limit.

### Bug: with two trails to pass, a far car park gets a short walk refused
This makes a town of 30 by 30 junctions, whose trails are each 100 long.

    python3 - > town.txt <<'END'
    cells = [(r, c) for r in range(30) for c in range(30)]
    for r, c in cells: print(f"junction r{r}c{c}")
    for r, c in cells:
        if c < 29: print(f"trail e{r}-{c} r{r}c{c} r{r}c{c+1} 100")
        if r < 29: print(f"trail s{r}-{c} r{r}c{c} r{r+1}c{c} 100")
    END

Run `loops count town.txt --max-length 2200 --pass e15-14 --pass e15-16` with these car parks. `draw` does the same.

| Car parks | Right total | What it did |
|-|-|-|
| `--from r7c15` | 92 | 92 |
| `--from r7c15 --from r0c0` | 92 | 92 |
| `--from r7c15 --from r29c29` | 92 | **Exit code 4**, "too tangled: found no order of the trails…" |
| `--from r23c15` | 92 | **Exit code 4**, with the same message |

- r29c29 is 2,600 or more from both trails, so no loop from it qualifies. The ticket says that such a car park "adds nothing and isn't a mistake", and that a short maximum finds the loops "however far apart" the car parks are. Here naming it takes away all 92, against rule 10 of NOTES.md.
- r23c15 is the mirror image of r7c15. Without `--pass e15-16` the program draws all 3,945 of its loops, and 92 of those take e15-16.
- The trails within reach of these car parks aren't too tangled. With nothing to pass, `--from r29c29` counts 174,925 loops.
- If the file lists its junctions and its trails in reverse, r23c15 gets its 92 and r7c15 is refused.
- `--pass r23c15` in place of `--from` is refused too, even when it's named first. NOTES.md promises an answer if the trails near "the first few places to pass" are narrow enough.

### For the owner to decide
- **A second `--log` silently replaces the first.** Save all nine loops by `loops draw examples/park.txt -n 9 > all.txt`. Then `loops draw examples/park.txt --log all.txt --log examples/walks.txt` suggests three of them again. Many commands let the last option win, but `--from`, `--pass` and `--close` add up, so two hikers may well give a log each. Should that be a bad option, or use both?
- **One car park that really is too tangled loses the others' loops,** as NOTES.md says. In the town above, `--max-length 2200 --from r0c0` counts 174,925 loops, and adding `--from r15c15` is refused. The message doesn't say which car park to leave out. Should it?
- **Near the limit, a shorter maximum can be refused where a longer one is answered.** Take the forest of 3,000 trails from `scattered(random.Random(1), 2000, 3000)` in bench/week.py, unshuffled and with no closures. `count --from j2` answers `--max-length 27000` and `29000` in 0.2 s and 16 MB, but finds no order for `28000`. README.md allows this, by "the best order that's found". NOTES.md promises an answer whenever the trails within reach are narrow enough. Which is meant?
- **A network that's cut short is read as whole.** If its last line, `trail y a b 1200`, is cut to `trail y a b 12`, the loops come out too short with no warning, and any closures after the cut are lost. The form has no end mark, so the program can't tell.
- The open question in NOTES.md stands. In examples/park.txt, `--pass cabin` gives 6 loops and `--pass lake` gives 8, but `--from cabin --from lake` gives 9. I read SPEC.md the same way.

### What I tried
- About 12,600 random requests, against my own program that tries every walk. It compared both kinds of count, every line of a full draw, and the start of a smaller one. They mixed up to 12 car parks with places, closures, logs, limits at their very edge and tiny memory limits. The networks had hubs, parallel trails, one-trail loops, lengths from 0 to a total of 2^63 - 1, and names such as `of`, `->` and `--from`.
- About 800 requests in towns, forests and tangles, against separate runs, with their peak memory.
- The fairness of ordered pairs from three car parks, over 12,000 seeds, with and without a log. One seed on one, two and four cores. Two car parks that overflow only together.
- Time and memory with 100 car parks, a million suggestions, a ring of 200,000 trails, 30,000 blocks, a town of 300 by 300, and 150 everyday requests with familiar lengths. The slowest of those took 6 s.
- A log that's doubled, cut short, linked, piped from `draw` or appended to by the run that reads it. A network that's empty, doubled or given as the log. Bad names and sizes, and a full disk.

## 2027-01-08, a second review, at 538f86d
The code is the same as above, so that bug and those questions stand. I found two more bugs, and both are wrong refusals. I saw no wrong count, bad suggestion, unfair draw, crash or run over its memory limit.

### Bug: a car park with just two trails gets a short walk refused
This adds a car park to town.txt above. It lies outside the town, with three trails into it.

    cat town.txt - > lot.txt <<'END'
    junction lot
    trail west lot r15c14 1000
    trail east lot r15c16 1000
    trail lane lot r15c15 1000
    END

Run `loops count lot.txt --max-length 2400` with these options.

| Options | Right total | What it did |
|-|-|-|
| `--from lot` | 13 | 13 |
| `--from lot --pass west --pass east` | 7 | 7 |
| `--from lot --close lane` | 7 | **Exit code 4**, "too tangled: found no order of the trails…" |

- With the lane closed, the loops are the seven that take both other trails: one of 2,200 and six of 2,400. Trying every walk gives the same.
- The ticket says that a short maximum should still find a car park's loops in a network that's too tangled as a whole, and NOTES.md promises an answer if the trails within reach are narrow enough. Only 200 of the town is within reach here, and closing a trail brings nothing nearer.
- It's refused even with `--max-length 2200`, where there's one loop.
- A file that has no lane is refused too, and so is `draw --pass lot`. In that file, `--from r0c0` counts 878,027 loops, and adding `--from lot` loses them all, against rule 10.
- One long trail to pass is refused in the same way. Add just `trail river r15c14 r15c16 2000` to town.txt, and `--pass river --max-length 2400` gives exit code 4 in place of those seven loops.

Unlike the first review's bug, this needs only one car park and nothing to pass. I saw it only with trails that are long next to the town's. In a forest of 4,500 trails, closing one of a car park's three trails caused no refusal in 150 tries.

### Bug: an everyday draw with a familiar limit is refused in a dense forest
From the project's top, this makes a forest of 1,200 trails, 103 to 1,165 m long. All but one of its junctions have three or four trails.

    python3 -B - > forest.txt <<'END'
    import random, sys
    sys.path.insert(0, "bench")
    from week import scattered
    print("junction", *(f"j{at}" for at in range(650)))
    for at, (a, b, length) in enumerate(scattered(random.Random(4), 650, 1200)):
        print(f"trail t{at} j{a} j{b} {length}")
    END
    request="forest.txt --from j604 --min-length 8000 --max-length 12000"
    loops draw $request --seed 1 > log.txt
    loops draw $request --log log.txt --max-familiar 6000

- The right answer is 3 of 1,012,691,575 loops. `count` finds that total in the default memory, and `--memory 2G` draws them in 2 s, with a peak of under 900 MB.
- The program gives **exit code 4**, "too tangled for the memory limit of 1G". So it does with `-n 1`, with `--pass` in place of `--from`, and with a limit of 9000. A limit of 5000 is answered.
- The log's ticket (`git show d5bb0f8:TICKET.md`) says that this request "has to be answered in a few seconds within the default memory: 8 to 12 km from a trailhead, in a park or forest of up to 1,200 trails measured in meters, with three recent walks and any limit or none". README.md allows a refusal from a few hundred million loops, but the ticket makes no such exception, and NOTES.md doesn't have its rule.
- With a limit of 8000, 8 of 120 random trailheads were refused in four such forests. None was in forests with the same number of trails on 700 or 800 junctions. The benchmark's has 800.

### For the owner to decide
- **A maximum that rules out nothing can get a draw refused.** In a 9 by 9 town whose trails are 100 to 400 m long, measured in centimeters, `draw` answers in 6 MB. With `--max-length 99999999999`, which is more than all the trails together, it's too tangled for 1G. The message suggests only `--memory`. Should a script be able to give a huge maximum to mean none?
- **README.md's figure for a 12 by 12 town is low for other such towns.** It gives 100 to 260 MB for 100 loops of 8 to 12 km. On six such grids with no closures, 12 draws took 300 to 710 MB, and 1 to 1.6 s. Should it give the wider range, for someone who's choosing `--memory`?

### What I tried
The first review compared small networks with trying every walk, so I looked mostly at larger ones.
- About 1,050 random requests on strips of up to 300 junctions, against my own frontier search with 128-bit counts. About 190 had over a billion loops, and 400 had none. They mixed car parks, places, closures, ranges, logs and familiar limits. I compared both kinds of count, the total of a draw of 1,500, that it had no repeat or logged loop, and the start of a smaller one.
- In 505 of those draws, how often a random trail was used, against its exact share of the loops. The spread was that of a fair draw. The worst was 4 standard deviations out, and was within 1.6 in two draws of 60,000.
- About 450 everyday requests with familiar lengths in ten parks and forests, and 540 draws from car parks in forests of 3,000 and 4,500 trails.
- Minimum lengths that leave only the longest loops, in a ladder of 2,000 junctions and a strip of 6,000. The loops through every junction of a 10 by 10 town came to the known 467,260,456,608.
- A log of 84 MB that has all but two of 199,279 loops from two car parks. It drew just those two, in 6 s.
- Answers, refusals and peak memory with `STET_CORES` at 1, 4, 16 and 64, under tight limits.
- Names in other scripts and with joiners, emoji or odd spaces, through a draw and back in as a log. Odd ways to write lengths, sizes and seeds, and options on both sides of the command.
