# Every Loop in the Park

`loops` suggests fresh circular walks on trails that you already know. You describe the trails in a text file, and it counts the loops or draws a few at random, giving each the same chance. A loop repeats no junction, and is the same loop in reverse.

## Try it
Build the program, and ask for two walks of 4 to 5 km in the sample park. Each suggestion has its length, and then its junctions and trails in walking order.

    $ stet build -o tmp/loops

    $ tmp/loops draw examples/park.txt -n 2 --min-length 4000 --max-length 5000 --seed 1
    2 of 4 loops (seed 1)
    4900	gate -creek-> lake -south-shore-> falls -switchbacks-> summit -fire-road-> cabin -pines-> gate
    4200	gate -main-drive-> meadow -ridge-> summit -fire-road-> cabin -pines-> gate

`count` says how many loops there are of each length. These are the ones that pass the falls.

    $ tmp/loops count examples/park.txt --pass falls
    length	loops
    4900	2
    5100	1
    5300	2
    5500	1
    total	6

## Describe your trails
A network is a text file such as [examples/park.txt](examples/park.txt), or `-` for standard input. It has four kinds of line.

    junction NAME...
    trail NAME FROM TO LENGTH   # walkable both ways, with a whole-number length
    close NAME...               # trails or junctions that no loop may use
    pass NAME...                # junctions or trails that every loop must pass, in any order

A name is one word, which is declared before it's used and means one junction or one trail. A word that starts with `#` begins a comment. A file that was cut short may be read as whole.

## Choose your walks
| Option | Meaning |
|-|-|
| `--min-length N`, `--max-length N` | Only loops in this range qualify, including its ends. |
| `--close NAME`, `--pass NAME` | Add a closure, or a place to pass, to those in the file. |
| `--from NAME` | Start from this junction, which is a car park. |
| `--log FILE` | Leave out the loops in this log of past walks. |
| `--recent K` | Only each log's last K walks make trails familiar. By default they all do. |
| `--max-familiar N` | Only loops with at most this length on familiar trails qualify. |
| `--by-familiar` | List the loops by their length on familiar trails. This is only for `count`. |
| `-n N` | Draw this many different loops, or all of them if there are fewer. The default is 3. |
| `--seed N` | Repeat a draw. That takes the same network, logs, options and version of the program. |
| `--memory SIZE` | Limit the search's memory. The default is `1G`, which is 1,024M. |

### Car parks
Give `--from` once for each car park. A loop qualifies if it passes any of them, as well as every place to pass. One that passes several is still one loop, and starts at whichever was named first. Without `--from`, a loop starts at the first junction that it must pass, or else at whichever of its junctions was declared first.

    $ tmp/loops draw examples/park.txt --from cabin --from lake --max-length 4200 --seed 1
    2 of 2 loops (seed 1)
    4200	cabin -fire-road-> summit -ridge-> meadow -main-drive-> gate -pines-> cabin
    2000	lake -creek-> gate -main-drive-> meadow -boardwalk-> lake

### Walks that you've done
A log such as [examples/walks.txt](examples/walks.txt) has a walk on each line, oldest first: a whole number, which is ignored, and a route. You can append what `draw` prints as it is, with its heading. Spacing and comments are as in a network. A walk needn't be a loop, and may use what's now closed.

Give `--log` once for each log, in any order. A loop with the same set of trails as a logged walk no longer qualifies. A trail is *familiar* if a recent walk in any log used it, and each suggestion ends with its length on such trails. `--by-familiar` shows which limits are worth asking for.

    $ tmp/loops count examples/park.txt --log examples/walks.txt --recent 2 --max-length 5100 --by-familiar
    familiar	loops
    900	1
    1100	1
    1400	1
    1500	1
    total	4

    $ tmp/loops draw examples/park.txt --log examples/walks.txt --recent 2 --max-familiar 1000 --seed 1
    1 of 1 loop (seed 1)
    4900	gate -creek-> lake -south-shore-> falls -switchbacks-> summit -fire-road-> cabin -pines-> gate	# 900 familiar

## Limits
The program gives an exact answer or none. Its exit code is 1 for a mistake in the network or a log, 2 for a bad option or an unreadable file, 3 for lost output, 4 if the network is too tangled, and 5 if 2^63 - 1 or more loops qualify. For the last two, a car park or a place to pass with a lower `--max-length` often helps, since trails that are out of reach are then left out.

These requests may be refused as too tangled:
- **The network is too wide.** The search takes the trails one by one, and can have only 16 junctions with some of their trails still to come. From the middle of a large town whose streets are 100 long, that allows walks of about 2,600 or 2,800. With no car park or place to pass, a wide network may be refused however short the walk. The best order of the trails can't always be found, so near the limit a shorter maximum may be refused where a longer one is answered.
- **There are very many places to pass.** If the places times the trails come to over half a million, only some of the places narrow what's within reach: at least 16, beginning with those that are farthest apart. That changes no count, but may leave the network too wide.
- **The count needs more than `--memory`.** With `--max-familiar` or `--by-familiar`, that can happen from a few hundred million loops, as in a town or the densest forests. A lower `--max-familiar` saves memory. A huge `--max-length` may take far more than giving none.
- **A draw's count only just fits.** A draw also needs about 200 bytes for each length that its loops have, and room for its suggestions. If the loops lie in several parts of the network that meet at single junctions, it holds all of those searches at once.
- **Any one car park is too tangled.** That refuses the whole run.

**Memory.** `--memory` covers the search and its suggestions. The program itself takes up to about 30 MB more, and the network about 500 bytes for each trail and 200 for each junction, or ten times its file's size if that's more. The logs take up to 2 MB, 200 bytes for each walk and ten times their files' size. Several car parks take as much as the largest, plus the answers so far.

**Time.** Nothing limits the time. Several car parks take as long as separate runs, and a draw that's short of memory takes two or three times as long as its count. Time also grows with the square of the trails at one junction, to about 18 s for 12,000.

| Measured on four cores | Time | Peak memory |
|-|-|-|
| Counting the loops of up to 30 km in a forest of 1,200 trails | 0.03 to 0.06 s | 16 to 23 MB |
| Drawing 100 of its 2.5 million loops of 8 to 12 km from one trailhead, with `--max-familiar` | 0.4 to 0.8 s | 60 to 240 MB |
| Drawing 3 of a billion such loops in a denser forest | 3 to 4 s | 800 MB |
| Drawing 100 loops of 8 to 12 km in a town of 12 by 12 junctions | 0.08 to 1.4 s | 100 to 670 MB |

## What's proved and what's tested
**Every suggestion is checked before it's printed,** and one that failed would stop the program. It has to be one closed loop that repeats no junction, uses nothing that's closed, passes every place, starts at a car park if any were named, keeps to the limits on length and familiar length, and isn't in a log. The check trusts the network and the logs as they were read.

**These promises are only tested:**
- Each loop that qualifies is counted once, and a count that's too large is reported as an overflow.
- Each is equally likely to be drawn, and none is drawn twice in a run.
- Naming another car park never takes a loop away, unless the whole run is refused.
- A run keeps to its memory limit, and ends without a crash.
- The files and options are read correctly.
- Short walks are answered in wide networks, and a draw is answered where its count is. Nothing is proved about what's refused.

The tests compare counts and draws with trying every walk on small random networks, with a plainer search on middling ones, and with published totals on large ones. Statistical tests check that draws are fair, and the scripts in test/ measure the built program's real memory.

**The search's stages are proved one at a time,** for calls that don't crash. The search splits the network into *blocks*, which no one junction cuts in two. It then skips or walks each trail in turn, and merges partial routes that have the same *state*, which is how their loose ends connect. A draw gives each loop a number, as in a raffle, and picks numbers.

| Proved | Only tested |
|-|-|
| Skipping or walking a trail gives no junction a third trail, and pairs the right loose ends. A loop closes just when the trail completes one, no other piece of route is left, and the plan shows no place missed. | Making the plan, which says where a state keeps each junction, when it's finished and whether it must be passed |
| In every state that's kept, each loose end has just one partner. No state is mistaken for a closed loop or a dead end, and different states are never merged. | That each state is linked just once to each that can follow it, by the right trails |
| No trail is judged out of reach if it's on a loop of the block that passes every place and is short enough. | That far trails really are left out. Making the blocks |
| Of any two car parks, just one is told to avoid the other, and naming another gives the earlier ones nothing more to avoid. Leaving out the trails that are marked to avoid keeps none of them, and loses no qualifying loop that does without them. | That every car park is searched, that the right trails are marked, and that a loop goes to the car park that was named first |
| The order of a block's junctions has each of them just once. | Turning that into an order of the trails, and finding a narrow one |
| Looking ahead drops no state that the remaining trails can finish, by way of the last place to pass, in the length that's left. | Working out that length, and later skipping what a count or a draw can't need |
| When lists of counts are added, each sum is exact or is marked as an overflow. | Choosing which counts to add, and lining them up |
| The total that `count` finds is the exact sum of its rows, and is below 2^63 - 1. Taking logged loops away lowers it by one for each, and leaves no row of zero. | Merging the rows of blocks and car parks. Finding which logged loops to take from which rows, without hiding an overflow. The total that `draw` prints |
| Each loop that's counted for a car park has just one raffle number, and no two share one. The numbers that are drawn are among those, and all differ. | That each number is equally likely, from a generator with a 64-bit seed. Passing over logged loops, and mixing the car parks' draws |
| A number is traced to its loop a stretch at a time. Each way through a stretch, and each familiar length, gets one number for each loop that's counted for it. | That those counts are right, going from one stretch to the next, and turning the way into trails |
| A charge for more memory than is left is refused. Each list of sums is charged at least its size. | Every other charge, and giving memory back |

## For programmers
Each file in src/ begins by saying what it's for, and [NOTES.md](NOTES.md) has the finer rules. The search uses all cores, and gives the same answers on any number.

| In src/ | Job |
|-|-|
| main, network, log, request | Read the options and the files, and print the answer |
| blocks, reach | Split the network, and leave out the trails that no loop can use |
| order, beam, fringe, slope, plan | Order each block's trails, and plan the step for each |
| search, diagram, frontier, parts, state_table, outlook | Pack each state into one word, with four bits for each junction, and link it to those that follow |
| census, tally, layer, checkpoints, breakdown, histogram, cells, counts, limits | Count the loops within the memory limit |
| draw, finder, numbering, descent, walk | Pick numbers, find their loops and check each suggestion |

Run `stet prove --thorough` and `stet test --thorough --scripts` after a change. The longer proofs are in src/*_meaning.stet, outlook_tours.stet and pairings.stet. slow/large_limits.py tries memory limits of about a gigabyte, and bench/week.py times a week's requests. Both are run by hand.
