# Every Loop in the Park

`loops` counts a trail network's circular walks by length, and suggests some at random. A loop repeats no junction, and is the same loop in reverse.

    stet build -o tmp/loops

    $ tmp/loops count examples/park.txt --pass falls
    length	loops
    4900	2
    5100	1
    5300	2
    5500	1
    total	6

    $ tmp/loops draw examples/park.txt -n 2 --min-length 4000 --max-length 5000 --seed 1
    2 of 4 loops (seed 1)
    4900	gate -creek-> lake -south-shore-> falls -switchbacks-> summit -fire-road-> cabin -pines-> gate
    4200	gate -main-drive-> meadow -ridge-> summit -fire-road-> cabin -pines-> gate

| Option | Meaning |
|-|-|
| `--close NAME`, `--pass NAME` | Add a closure, or a place to pass, to those in the file |
| `--from NAME` | Start from this junction, or any other [car park](#car-parks) that's named |
| `--min-length N`, `--max-length N` | Only loops in this range qualify, including its ends |
| `--log FILE` | Leave out the loops in this [log of past walks](#the-log), and in any other that's named |
| `--recent K` | Only each log's last K walks make trails familiar. By default they all do |
| `--max-familiar N` | Only loops with at most this length on familiar trails qualify |
| `--by-familiar` | Have `count` list loops by their familiar length |
| `--memory SIZE` | The search's memory limit, which is `1G` by default |
| `-n N`, `--seed N` | How many different loops to draw (3 by default), and a seed to repeat a draw |

A seed repeats a draw with the same network, logs and options, on any number of cores, but only within one version of the program.

The exit code is 1 for a mistake in the network or the log, 2 for a bad option or an unreadable file, 3 for lost output, 4 if the network is too tangled, and 5 if 2^63 - 1 or more loops qualify. A lower `--max-length` or more places to pass often cures an overflow, and saves memory. A place to pass or some car parks, with a short maximum, can also find loops in a network that's too tangled as a whole.

## What may still be refused
- **A count that needs more than `--memory`.** With `--max-familiar` or `--by-familiar`, that can happen to an everyday walk of 8 to 12 km, from a trailhead that has billions of them. In dense forests of 1,200 trails, with three recent walks and a limit of 8000, it was 1 trailhead in 160. A lower `--max-familiar` or `--max-length` saves memory, and `--memory` gives more.
- **A draw whose count is refused, or only just fits.** A draw takes more memory if it's there, but needs only its count's and a little more: about 200 bytes for each length that its loops have, and room for its suggestions. If the loops lie in several parts of the network that meet at single junctions, it also holds all their states at once. A draw that's short of memory takes two or three times as long as its count.
- **A walk that has too many junctions within reach,** or any walk in a wide network with no car park or place to pass. From the middle of a large town whose streets are 100 long, the limit is at about 2,600 or 2,800. The best order of the trails can't always be found, so near that limit a shorter maximum may be refused where a longer one is answered.
- **A request with very many places to pass.** If the places times the trails come to over half a million, only some of the places narrow what's within reach: at least 16, beginning with those that are farthest apart. That changes no count, but may leave too many junctions within reach.
- **The whole run, if any one car park is too tangled.**
- **A request with a huge maximum.** Even one that rules out nothing may take far more memory than giving none.

## The network
A network is a text file such as [examples/park.txt](examples/park.txt), or `-` for standard input. A name is one word, which is declared before it's used and means one junction or one trail. A word that starts with `#` begins a comment.

    junction NAME...
    trail NAME FROM TO LENGTH   # walkable both ways, with a whole-number length
    close NAME...               # trails or junctions that no loop may use
    pass NAME...                # junctions or trails that every loop must pass

## Car parks
Give `--from` once for each car park. A loop qualifies if it passes any of them, as well as every place to pass. One that passes several is still one loop, and starts at whichever was named first. So the total can be less than the sum of separate runs with `--pass`.

    $ tmp/loops draw examples/park.txt --from cabin --from lake --max-length 4200 --seed 1
    2 of 2 loops (seed 1)
    4200	cabin -fire-road-> summit -ridge-> meadow -main-drive-> gate -pines-> cabin
    2000	lake -creek-> gate -main-drive-> meadow -boardwalk-> lake

The car parks are searched one at a time. A run takes about as long as the separate runs together, and as much memory as the largest of them, plus the rows or suggestions so far. If any car park's search is too tangled, the run is refused.

## The log
A log such as [examples/walks.txt](examples/walks.txt) has a walk on each line, oldest first, as `draw` prints one: a whole number, which is ignored, and a route. Spacing and comments are as in a network, and `draw`'s heading is skipped, so its output can be appended as it is. A walk needn't be a loop, and may use what's now closed.

Give `--log` once for each log, in any order. A loop with the same set of trails as a walk in any of them no longer qualifies. A trail is familiar if a recent walk of any log used it, and each suggestion ends with its length on such trails. `--by-familiar` shows which limits are worth asking for.

    $ tmp/loops count examples/park.txt --log examples/walks.txt --recent 2 --max-length 5100 --by-familiar
    familiar	loops
    900	1
    1100	1
    1400	1
    1500	1
    total	4

    $ tmp/loops draw examples/park.txt --log examples/walks.txt --recent 2 --max-familiar 1000 --seed 1
    1 of 1 loop (seed 1)
    4900	gate -creek-> lake -south-shore-> falls -switchbacks-> summit -fire-road-> cabin -pines-> gate	# 900 familiar

`--log` alone adds the time to read it, which is 5 to 30 ms for a thousand walks. `--max-familiar` and `--by-familiar` take more time and memory when lengths matter too, and [may be refused](#what-may-still-be-refused). With lengths in meters, that can happen from a few hundred million loops in a town's grid.

## How it works
| In src/ | Job |
|-|-|
| network, log, request | Read the network and the log, and gather what makes a loop qualify |
| blocks, reach | Split the network into blocks, and leave out trails that are too far from the places to pass, given what every loop has to walk, or that meet an earlier car park |
| order, beam, fringe, slope, plan | Order each block's trails so that few junctions are unfinished at once, by a beam search or else a straight sweep |
| frontier | Pack how a partial route's loose ends connect into the 16 four-bit fields of a word |
| search, diagram, parts, state_table, outlook | Skip and walk a band of trails at a time, merge identical states, and drop those that can only be too long |
| counts, cells, histogram, breakdown, layer, tally, census | Count by length, in cells of one to eight bytes, and by familiar length where that matters. Then take the logged loops away |
| draw, numbering, descent, walk | Number the loops, draw numbers, find their loops, pass over those in the log, mix the car parks' draws and check each suggestion |

Ordering, searching and counting use all cores, and give the same answers on any number.

A network is too tangled if the best order that's found has more than 16 junctions unfinished at once, or if the search would outgrow `--memory`. That limit covers finding the order, states, counts and suggestions. The program itself takes up to about 30 MB more, and the network about 500 bytes for each trail and 200 for each junction, or ten times its file's size if that's more. The logs are outside the limit too, and take up to 2 MB, 200 bytes for each walk and ten times their files' size.

| Measured on four cores | Time | Peak memory |
|-|-|-|
| Counting all the loops of a park of 225 trails | 0.01 s | 6 to 11 MB |
| Counting those of up to 30 km in a forest of 1,200 trails | 0.03 to 0.06 s | 16 to 23 MB |
| Counting by familiar length, or drawing 100 within a limit on it, among that forest's 2.5 million loops of 8 to 12 km from one trailhead, after three walks | 0.4 to 0.8 s | 60 to 240 MB |
| Drawing 3 of a billion such loops in a denser forest, within a limit of 6000 | 3 to 4 s | 800 MB |
| Drawing 100 loops of 8 to 12 km in a town's 12 by 12 grid, depending on the town | 0.08 to 1.4 s | 100 to 670 MB |
| A week's 43 requests on a park, a forest and a town, which `bench/week.py` times | 1.0 to 1.6 s | 100 to 260 MB |
| Counting the loops of up to 30 trails in a 15 by 15 grid, which needs all 16 fields | 0.4 s | 80 MB |

## What's proved and what's tested
The proofs cover the search's stages one at a time, for calls that don't panic. **These rules depend on the stages together, and are only tested:**
- Each loop that qualifies is counted once, and a count that's too large is reported as an overflow.
- Each is equally likely to be drawn, and none is drawn twice in a run.
- Naming another car park never takes a loop away, unless the whole run is refused.
- A run keeps to its memory limit.

Nothing is proved about which networks are answered and which are too tangled, or that a draw is answered where its count is.

In the table, a *block* is a part of the network that no one junction cuts in two, so every loop lies within one. A *state* says how a partial route's loose ends connect. The *diagram* links each state to those that can follow it. The longer proofs are in src/*_meaning.stet, outlook_tours.stet and pairings.stet.

| Proved | Only tested |
|-|-|
| **A step.** Skipping or walking a trail gives no junction a third trail, and pairs the right loose ends. A loop closes just when the trail completes one, no other piece of route is left, and the step's plan shows no place missed. | Making that plan: which field a junction has, when it's finished, and whether it must be passed |
| **Step after step.** In every state that's kept, each loose end has just one partner. No state is mistaken for a closed loop or a dead end, and different states are never merged. | That the diagram has each link just once, with the right trails and next state |
| **Trails out of reach.** No trail is judged out of reach if it's on a loop of the block that passes every place and is short enough. | That far trails really are left out. Splitting the network into blocks, and joining chains of trails |
| **Car parks.** Of any two, just one is told to avoid the other. Naming another gives the earlier ones nothing more to avoid. Leaving out the trails that are marked to avoid keeps none of them, and loses no qualifying loop that doesn't use them. | That every car park is searched, that the right trails are marked, and that a loop goes to the car park that was named first |
| **The order.** The order in which a block's junctions are visited has each of them just once. | Turning that into an order with each trail in reach just once, and finding one with few junctions unfinished |
| **Routes that are too long.** Looking ahead drops no state that the remaining trails can finish, by way of the last place to pass, in the length that's left. | Working out the length that's left, and later skipping the states and lengths that a count or a draw can't need |
| **Sums.** When the search adds lists of counts, each sum is exact, or is marked as an overflow if it's 2^63 - 1 or more. | Choosing which counts to add, and lining them up by length and familiar length |
| **Totals.** The total that `count` finds is the exact sum of its rows, and is below 2^63 - 1. Taking logged loops away lowers it by one for each, and leaves no row of zero. | Merging the rows of blocks and car parks. Finding which logged loops to take away, and from which rows, and that doing so hides no overflow. The total that `draw` prints |
| **Drawn numbers.** A draw numbers the loops that it counted, for one car park at a time. Each has just one number, and no two share one. The numbers that are drawn are among those, and all differ. | That each number is equally likely. The generator is pseudorandom, with a 64-bit seed. Passing over logged loops, and mixing the car parks' draws |
| **Finding a number's loop.** A number is followed through the diagram a stretch at a time. Each way through a stretch gets one number for each loop that's counted beyond it. Each familiar length likewise gets one for each loop that's counted under it. | That those counts are right, going from one stretch to the next, and turning the way into trails |
| **Memory.** A charge for more memory than is left of the limit is refused. Each list of sums is charged at least its size. | Every other charge, and giving memory back |

**Checked on every suggestion,** before it's printed: it's one closed loop, repeats no junction, uses nothing that's closed, passes every required place, starts and ends at a car park if any were named, has a length in the range that was asked for, has no more familiar length than was allowed, and doesn't have the same trails as a logged walk. One that failed would stop the program.

**How the rest is tested**
- Counts are compared with trying every walk on small random networks, with a plain frontier search on those and middling ones, and with published totals and formulas on large ones.
- A maximum length loses no loop, even with no length to spare. test/pruning.py tries that with up to 121 junctions and ten places to pass, against trying every walk or a count with no maximum.
- Trails that are out of reach change no count and no set of loops, even if they make the whole too tangled. Each trail that's kept is within reach of every place.
- test/short_walks.py has to get answers in a town that's too wide as a whole: for walks of up to 24 streets, by way of long trails that every loop takes, and with places that are far apart, in any order.
- test/draw_like_count.py gives a draw a megabyte more than its count needs, and has to get the same loops as with plenty. test/dense_forest.py draws from billions of loops in the default memory.
- That no network crashes the command is only tested. test/tangles.py tries 300 random towns, forests and dense tangles, on both sides of what's too tangled, and compares each answer with trying every walk.
- Drawing all the numbers gives each loop in the range exactly once, each number gives the loop that the plain search does, and statistical tests check the draws.
- With random logs and limits, counts, listings by familiar length and drawing all the numbers are compared with trying every walk, and so are whole draws with up to four logs in any order. test/fresh.py applies the log's rules to every loop of an everyday request in a park. In a forest, and on trillions of loops in a grid, it compares the listings with each other and with draws, within the default memory.
- With random car parks, counts, draws and where each suggestion starts are compared with trying every walk, and another car park lowers no count. A statistical test checks that a loop is no likelier for passing two. test/car_parks.py tries towns that are too wide as a whole, compares large counts with separate runs, and measures the memory.
- A search that runs out of its budget prints no partial answer, and the budget is compared with what diagrams and layers hold. test/memory_counts.py and test/memory_draws.py compare the built program's real peak with `--memory` on 14 kinds of load, on both sides of the least limit that's enough, and test/shapes.py does so under small limits, on networks with and without hubs. test/log_memory.py does so with large logs and with familiar lengths. slow/large_limits.py, which is run by hand, tries limits of about a gigabyte.
- Reading the network, the logs and the options, and printing the answers, have examples, and every kind of line ending is tried. The check on each suggestion trusts the network and the logs as they were read, including which junctions are car parks and which trails are familiar.
