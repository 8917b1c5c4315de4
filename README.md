# One Wedding Slideshow

A cooperative game for two to five players, on a TCP server. Each guest holds a private story of six memories, and the slideshow has too few slots to show them separately. But one picture moves on everyone whose next memory it is. Take turns choosing slides, spend your few hints well, and then see your show lined up against the shortest that would have worked.

## Running it

    stet build
    tmp/main --listen 127.0.0.1:9000

Each player connects with a line-by-line client, such as `nc 127.0.0.1 9000`. Games are kept in memory only.

| Type | To |
|-|-|
| `join smith ann` | Join the party "smith" as ann, or begin it. |
| `join smith ann CODE` | Get your seat back, with the code that you were told on joining. It works even if your old connection still looks open. |
| `start`, `start easy`, `start hard` | Deal a story to everyone in the party. |
| `show dog` | Fill the next slot, on your turn. The pictures are school, seaside, job, dog, house, baby, dance and train. |
| `hint`, `hint dog` | Reveal three of your memories in a row, from your first secret one or from that picture. The party shares one hint for each guest, to spend at any time. |
| `skip` | Pass the turn on from another guest who has had it for two minutes. |
| `release bob` | Give up on a guest who has been away for two minutes. Their story is turned face up, and they can't come back to that show. |
| `look`, `help`, `quit` | See the board again, read the rules, or leave. |

After each move, everyone gets their own view of the board:

      ann (you)  [house]  [job]   train  school  baby  seaside
      bob        [train]  SCHOOL  HOUSE  ?       ?     ?
      cy         [dance]  ?       ?      ?       ?     ?
    Slots left: 9 of 13. Hints left: 2. It's bob's turn.

`[house]` has been told, `SCHOOL` is known to all, `train` is ann's secret and `?` is someone else's. If ann hints now, bob will see that she needs school just after train. If he saves his school until then, one slide serves them both.

## What's proved
**Stories and deals**
- A slide advances a story by one memory if it's that story's next, and otherwise not at all.
- Every deal can be won within its slots, which are fewer than its stories need separately. Each story has six different pictures, and the level sets the spare slots.
- Each deal is given a seed of 64 bits, fresh from the system. That the draw makes good use of it, and is fair, is only tested.
- The comparison show contains every story, and no show that does is shorter.

**Playing**
- A show is won exactly when it contains every story, and ends only then or when its slots run out. Each guest who is there, and hasn't been cut off, then gets its last slide and its finale.
- A slide is accepted exactly when it's that guest's turn and the show isn't over. It's announced with just the guests whose stories it moved.
- The turn goes to the next guest who is here and has a story to finish, or else to the next who is here. It's never with a guest who has left the party, while anyone is still there.
- A hint is accepted exactly when the show is on, one is left, and it would tell a secret. It turns up three of that guest's real memories from where they asked, or as many as remain.
- A show never uses more slides than it has slots, or more hints than it has guests. A refused move changes nothing.
- A party lets someone in exactly when their name is free, there's room, and either no show is on or they have a seat in it.
- A party loses none of a guest's news, and doesn't cut them off, unless over 32 KB would be waiting for them.
- A guest's board has the game's own stories, names, turn, slots and hints. A card is marked as their secret exactly when it's hidden from the others.

**Secrets**
- A show begins with no memory face up, and only a guest's own hint or leaving turns theirs. A seat that someone else could take holds no secret.
- Until the show ends, no board, announcement or refusal that a party has for a guest depends on another guest's secrets. The proof, in src/privacy/, compares the text for two parties that differ only in those. It takes as public the number of slots, which comes from the shortest show, and whether each slide moved each story.

## Where the proofs stop
- They end at the text that a party holds for each guest. A member joins, moves, reads and leaves under their own name, and changes no party but their own. That a party lasts until its last guest leaves, and that talk.stet sends that text, in order and with nothing secret besides, is only tested.
- The proof of secrecy covers joining, leaving and every move. A new way to change a party has to be added to `Event` in src/privacy/party.stet. It says nothing of timing.
- They say what goes into a board or an announcement, and what the game hands over at its end. The wording and layout in screen.stet are only tested, including the finale's tables.
- They cover calls that return. That dealing and the search finish, and that nothing panics, is only tested. Indexes and sums that the compiler can't prove safe are checked at run time.

## What's only tested
Besides those, the parsing of commands, the time limits, disconnecting a guest, and how fast visitors can fill a guest's screen.
- src/main.tests runs the server on a simulated network, with guests acting at once. It also plays whole shows for two to five guests, and compares every word that each is sent before the finale with a plain model, src/model.tests.
- test/play.py plays some 250 shows over real sockets. It checks each finale against a separate solver, and that deals don't repeat, even after a restart.
- test/crowd.py checks that a crowd of arrivals can't get a guest cut off.
