# Notes

## Rules that must always hold
1. Every suggestion is one closed loop that repeats no junction.
2. No suggestion uses a closed trail, misses a place that it must pass, or has a length outside the range that was asked for.
3. Every qualifying loop is counted exactly once, under its own length, or its own familiar length with `--by-familiar`. A loop and its reverse are one loop.
4. A count that's too large is reported as an overflow, and never printed as a wrong number.
5. Every qualifying loop is equally likely to be drawn.
6. A network that's too tangled for the memory limit is refused, and never given a partial answer. No run takes more than the limit and the allowance that README.md gives.
7. A valid network with valid options gets an exact answer, a refusal as too tangled, or a report of overflow. It never crashes the command, however tangled it is.
8. No suggestion has the same set of trails as a walk in any log that was given, however old, or has more familiar length than was allowed. Such loops don't qualify, so they aren't counted either.
9. With `--from`, every suggestion starts and ends at one of the car parks that were named.
10. Naming another car park never takes a loop away.

## Other rules
- A trail that returns to its own junction is a loop, and so are two different trails between the same two junctions. Going out and back on one trail isn't.
- If no loop qualifies, the answer is 0 and the command succeeds. That includes a place that's both closed and required.
- An overflow is judged on all the car parks' loops together, before the logged loops are taken away. Loops over `--max-familiar` never cause one. Nothing is drawn after an overflow, since a fair draw needs the exact number.
- The trails within reach are judged for each car park by itself. They're no longer than the maximum length, and near enough to the car park and to the places to pass, in any order. What every loop has to walk counts against the maximum: all the trails to pass, two trails at each junction to pass, and the way between places that are far apart.
- A network that's too wide as a whole is answered if a narrow enough order is found for the trails within reach. Otherwise the refusal is one line on standard error, which says that `--pass` with a lower `--max-length` may help.
- An everyday draw is answered in the default memory where its count is, unless that only just fits. That's 8 to 12 km from a trailhead, in a park or forest of up to 1,200 trails measured in meters, with three recent walks and any familiar limit.
- Suggestions come in random order. With the same network, logs, options and seed, a larger `-n` begins with the same ones.
- `--log`, `--from`, `--pass` and `--close` add up, and naming the same one again changes nothing. If any other option is given twice, the last one counts.
- The order of the logs changes no count and no seed's draw. If several have mistakes, the first that was named is reported. A log is always a file, so `-` doesn't mean standard input.
- A trail's length may be 0. All the trails' lengths, closed ones too, must add up to less than 2^63.
- In a network or a log, names are compared exactly, including their case, and can't have control characters. Lines end with LF or CR LF. Any other line break, such as a lone CR, is a mistake, even in a comment.
- The number that begins a logged walk is digits alone, and may be any size.
- A line of a log is a heading if it has the form `3 of 1,234 loops (seed 5)`. Its numbers aren't checked, and the commas and the s are optional. A heading isn't a walk, but a walk that's logged twice is two of the last K.
- A walk that goes around a loop twice, or doubles back along it, has that loop's set of trails and rules it out. One that adds a spur doesn't.
