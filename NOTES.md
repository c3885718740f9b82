# Notes

## Open questions about the spec
- **What can be closed, and what is a "place"?** Either may be a junction or a trail. Closing a junction closes every trail that meets it, and a loop has to pass all of the places, in any order.
- **How short can a loop be?** A trail that returns to its own junction is a loop, and so are two different trails between the same two junctions. Going out and back on one trail isn't.
- **May one run draw a loop twice?** No, since the community wants fresh suggestions. If fewer loops qualify than were asked for, it gets them all.
- **Where does a count overflow?** At 2^63 - 1. Nothing is drawn from that many loops, since a fair draw needs the exact number.
- **Must a seed draw the same loops in later versions?** Yes, in case people have saved theirs. So loops are numbered by block, by length (if there's a range) and then by the order that src/order.stet gives the whole block's trails (or those within reach, if the whole is too wide), and that order mustn't change. Finding it is most of the time of a draw in a large, sparse network.
- **Should short loops be found anywhere in a town that's too wide?** They aren't, unless there's a place to pass: a grid of 30 by 30 junctions is refused even with a maximum of four trails. Searching around each junction in turn would answer it.
- **Should `--memory` cover the network itself, or anything limit the time?** No. The network is an allowance on top of the limit. Ordering takes time by the square of the trails that meet at one junction, about 18 s for 12,000.

## Rules that must always hold
1. Every suggestion is one closed loop that repeats no junction.
2. No suggestion uses a closed trail, misses a place that it must pass, or has a length outside the range that was asked for.
3. Every qualifying loop is counted exactly once, under its own length. A loop and its reverse are one loop.
4. A count that's too large is reported as an overflow, and never printed as a wrong number.
5. Every qualifying loop is equally likely to be drawn.
6. A network that's too tangled for the memory limit is refused, and never given a partial answer. No run takes more than the limit and the allowance that README.md gives.

## Other rules
- If no loop qualifies, the answer is 0 and the command succeeds. That includes a place that's both closed and required.
- A network that has too many junctions unfinished at once is still answered if the trails within reach don't. Those are the ones that are no longer than the maximum length, and near enough to the first few places to pass.
- A trail's length may be 0. All the trails' lengths, closed ones too, must add up to less than 2^63.
- A suggestion starts at the first junction that it must pass, or else at whichever of its junctions was declared first.
- Suggestions come in random order. With the same network, options and seed, a larger `-n` begins with the same ones.
- Names are compared exactly, including their case, and can't have control characters.
- Lines end with LF or CR LF. Any other line break inside a line, such as a lone CR, is a mistake, even in a comment.
- The units of `--memory` are powers of 1,024.
