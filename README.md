# One Wedding Slideshow

A cooperative game for two to five players, on a TCP server. Each guest holds a private story of six memories, and the slideshow has too few slots to show them separately. But one picture moves on everyone whose next memory it is. Take turns choosing slides, spend your few hints well, and then see your show lined up against the shortest that would have worked.

## Running it

    stet build
    tmp/main --listen 127.0.0.1:9000

Each player connects with a line-by-line client, such as `nc 127.0.0.1 9000`. Games are kept in memory only.

| Type | To |
|-|-|
| `join smith ann` | Join the party "smith" as ann, or begin it. |
| `start`, `start easy`, `start hard` | Deal a story to everyone in the party. |
| `show dog` | Fill the next slot, on your turn. The pictures are school, seaside, job, dog, house, baby, dance and train. |
| `hint`, `hint dog` | Reveal three of your memories in a row, from your first secret one or from that picture. The party shares one hint for each guest, to spend at any time. |
| `look`, `help`, `quit` | See the board again, read the rules, or leave. |

After each move, everyone gets their own view of the board:

      ann (you)  [house]  [job]   train  school  baby  seaside
      bob        [train]  SCHOOL  HOUSE  ?       ?     ?
      cy         [dance]  ?       ?      ?       ?     ?
    Slots left: 9 of 13. Hints left: 2. It's bob's turn.

`[house]` has been told, `SCHOOL` is known to all, `train` is ann's secret and `?` is someone else's. If ann hints now, bob will see that she needs school just after train. If he saves his school until then, one slide serves them both.

## What's proved
- A slide advances a story by one memory if it's that story's next, and otherwise not at all.
- Every deal can be won within its slots, which are fewer than its stories need separately.
- The comparison show contains every story, and no show that does is shorter.
- A show is won exactly when it contains every story, and ends only then or when its slots run out.
- A slide is accepted exactly when it's that guest's turn and the show isn't over. The turn is never with a guest who has left, while anyone is still there.
- A show never uses more slides than it has slots, or more hints than it has guests.
- A guest's view of the board hides another's memory until it's told or turned face up. A show begins with none face up, and only a guest's own hint or leaving turns theirs. A hint turns at most three, and says what they really are.

## What's only tested
The proofs cover the rules in src/story.stet, shortest.stet, deal.stet and game.stet. The rest is tested: that dealing and the search finish, the order of turns, the parsing of commands, that each connection acts for its own seat and gets its own view, and the text that players read. The tests run the server on a simulated network, with guests acting at once, and test/play.py plays 240 shows over real sockets against a separate solver.
