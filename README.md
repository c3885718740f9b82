# Every Loop in the Park

`loops` counts a trail network's circular walks by length, and suggests some at random. A loop repeats no junction, and is the same loop in reverse.

    stet build -o tmp/loops

    $ tmp/loops count examples/park.txt --pass falls
    length	loops
    4900	2
    5100	1
    5300	2
    5500	1
    total	6

    $ tmp/loops draw examples/park.txt -n 2 --min-length 4000 --max-length 5000 --seed 1
    2 of 4 loops (seed 1)
    4900	gate -creek-> lake -south-shore-> falls -switchbacks-> summit -fire-road-> cabin -pines-> gate
    4200	gate -main-drive-> meadow -ridge-> summit -fire-road-> cabin -pines-> gate

| Option | Meaning |
|-|-|
| `--close NAME`, `--pass NAME` | Add a closure, or a place to pass, to those in the file |
| `--min-length N`, `--max-length N` | Only loops in this range qualify, including its ends |
| `--memory SIZE` | The search's memory limit, which is `1G` by default |
| `-n N`, `--seed N` | How many different loops to draw (3 by default), and a seed to repeat a draw |

The exit code is 1 for a mistake in the network, 2 for a bad option or an unreadable file, 3 for lost output, 4 if the network is too tangled, and 5 if 2^63 - 1 or more loops qualify. A lower `--max-length` or more places to pass often cures an overflow, and saves memory.

## The network
A network is a text file such as [examples/park.txt](examples/park.txt), or `-` for standard input. A name is one word, which is declared before it's used and means one junction or one trail. A word that starts with `#` begins a comment.

    junction NAME...
    trail NAME FROM TO LENGTH   # walkable both ways, with a whole-number length
    close NAME...               # trails or junctions that no loop may use
    pass NAME...                # junctions or trails that every loop must pass

## How it works
| In src/ | Job |
|-|-|
| blocks, reach | Split the network into blocks, and leave out trails that are too far from a place to pass |
| order, beam, fringe, plan | Order each block's trails so that few junctions are unfinished at once |
| frontier | Pack how a partial route's loose ends connect into the 16 four-bit fields of a word |
| search, diagram, parts, state_table, outlook | Skip and walk a band of trails at a time, merge identical states, and drop those that can only be too long |
| counts, cells, histogram, layer, tally, census | Count by length, in cells of one to eight bytes |
| draw, descent, walk | Number the loops, draw numbers, find their loops and check them |

Ordering, searching and counting use all cores, and give the same answers on any number.

A network is too tangled if the best order that's found has more than 16 junctions unfinished at once, or if the search would outgrow `--memory`. That limit covers states, counts and suggestions. The program itself takes up to about 30 MB more, and the network about 500 bytes for each trail.

| Measured on four cores | Time | Peak memory |
|-|-|-|
| Counting all the loops of a park of 225 trails | 0.01 s | 6 to 11 MB |
| Counting those of up to 30 km in a forest of 1,200 trails | 0.03 to 0.06 s | 16 to 23 MB |
| Drawing 100 loops of 8 to 12 km in a town's 12 by 12 grid | 0.08 to 0.23 s | 100 to 260 MB |
| A week's 43 requests on three such maps, which `bench/week.py` times | 1.0 to 1.6 s | 100 to 260 MB |
| Counting the loops of up to 30 trails in a 15 by 15 grid, which needs all 16 fields | 0.4 s | 80 MB |

## What's proved and what's tested
**Proved**
- Adding a trail to a well-formed word gives no junction a third trail, pairs the right loose ends, closes a loop just when the trail completes one and no other piece is left, and leaves the word well formed (src/frontier_meaning.stet). Freeing the fields of finished junctions is only tested.
- The hash table never merges different states.
- Adding two counts gives the exact sum or an overflow, and adding two narrower cells gives the exact sum or a full cell. Redoing a full cell's sum in a wider one is only tested.
- A finished count has no overflowed row, and its total is the exact sum of its rows.
- The numbers in a draw are all different and in range. At one fork, given the right count, each loop that lies either way gets exactly one number.

**Checked on every suggestion,** before it's printed: it's one closed loop, repeats no junction, uses nothing that's closed and passes every required place.

**Only tested**
- The counts are right. They're compared with trying every walk on small random networks, with a plain frontier search on those and middling ones, and with published totals and formulas on large ones.
- Every qualifying loop is equally likely. Drawing all the numbers gives each loop in the range exactly once, each number gives the loop that the plain search does, and statistical tests check the draws. The generator is pseudorandom, with a 64-bit seed.
- A search that runs out of its memory budget prints no partial answer. That the budget matches real memory was measured by hand.
- Reading the network and the options, and printing the answers.
