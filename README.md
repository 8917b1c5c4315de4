# One Wedding Slideshow

This is a cooperative game for two to five guests, who may be people or computers. It runs as a TCP server, and you play it by typing lines.

Each guest holds a private story of six memories, and the wedding slideshow has too few slots to show them separately. But one picture moves on everyone whose next memory it is. You take turns choosing slides, and spend a few hints to say what you'll need later. You win if every story is told before the slots run out. Then you see your show lined up against the shortest that would have worked.

## Your first show
Build the server and start it:

    stet build
    tmp/main --listen 127.0.0.1:9000

It prints `listening on 127.0.0.1:9000`. In another terminal, connect with any line-by-line client:

    nc 127.0.0.1 9000

You can play alone, by inviting a computer relative. Type the four lines that are marked with `>` here, without the mark:

    Welcome to One Wedding Slideshow!
    Type join PARTY NAME, as in: join smith ann
    Type help for the rules.
    > join smith ann
    To get this seat back, type: join smith ann 7kkz5yxy
    ann has arrived. Here now: ann.
    Waiting for more guests. Type invite NAME for a computer guest, or help for the rules.
    > invite gran
    ann invites gran. Here now: ann, gran (computer).
    Type start (or start easy, or start hard) when everyone is here.
    > start

    ann dims the lights. The level is normal. Each story reads from left to right, and has no picture twice.
    Pictures: school, seaside, job, dog, house, baby, dance, train.
    On the board, [dog] is told, DOG is known to all, dog is your secret and ? is theirs.
      ann (you)        train  school  baby  job  dance  dog
      gran (computer)  ?      ?       ?     ?    ?      ?
    Slots left: 9 of 9. Hints left: 2. Your turn: show PICTURE
    > show train

    ann shows train: the night train to somewhere. A cheer! It moves ann and gran on.

    gran shows school: the first day at school. A cheer! It moves ann and gran on.
      ann (you)        [train]  [school]  baby  job  dance  dog
      gran (computer)  [train]  [school]  ?     ?    ?      ?
    Slots left: 7 of 9. Hints left: 2. Your turn: show PICTURE

Your code won't be `7kkz5yxy`. The stories and the number of slots differ with each deal, and so do gran's slide and whose stories each slide moves. `show train` is always accepted, but you'll do better with the first picture in your own row.

gran plays at once, and then it's your turn again. Type `hint` to let her see what you'll need, and `ask gran` to see what she will. Keep showing slides until the show ends.

## How to play
To play with other people, have each of them connect and join the same party before anyone types `start`. Anyone who knows a party's name may join it between shows. The server keeps everything in memory, and a party ends when its last person leaves.

| Type | To |
|-|-|
| `join smith ann` | Join the party "smith" as ann, or begin it. |
| `join smith ann CODE` | Get your seat back, with the code that you were told on joining. |
| `invite gran`, `dismiss gran` | Add a computer guest, or send one home, between shows. |
| `start`, `start easy`, `start hard` | Deal a story to everyone in the party, and tell them the level. |
| `show dog` | Fill the next slot, on your turn. The pictures are school, seaside, job, dog, house, baby, dance and train. |
| `hint`, `hint dog` | Reveal three of your memories in a row, from your first secret one or from that picture. |
| `ask gran` | Spend a hint on a computer guest's memories, as its own `hint` would. |
| `skip` | Pass the turn on from another guest who has had it for two minutes. |
| `release bob` | Give up on a guest who has gone away or stopped playing. |
| `look`, `help`, `quit` | See the board again, read the rules, or leave. |

### Slides and hints
Each story has six different pictures, drawn at random. A show has as many slots as the shortest that would work, and some spare. At `normal` there's one spare, or two for four or five guests. `easy` has one more, and `hard` has one fewer.

Turns go in the order that guests arrived or were invited, beginning with the earliest person. They pass by a guest who is away, or whose story is complete. You may show any picture, but it uses a slot even if nobody needed it. After each move, everyone gets their own view of the board:

      ann (you)  [house]  [job]   train  school  baby  seaside
      bob        [train]  SCHOOL  HOUSE  ?       ?     ?
      cy         [dance]  ?       ?      ?       ?     ?
    Slots left: 9 of 13. Hints left: 2. It's bob's turn.

`[house]` has been told, `SCHOOL` is known to all, `train` is ann's secret and `?` is someone else's. If ann hints now, bob will see that she needs school just after train. If he saves his school until then, one slide serves them both.

The party shares one hint for each guest, and anyone may spend one at any time. Near the end of a story, a hint reveals the memories that remain. One that would tell nothing new, or that names a picture you don't still need, is refused and costs nothing.

### When a show can't be won
Everyone's board gets one more line, which stays until the show ends:

    This show can't be won now, but you can play it out.

This warning is never wrong, and play goes on as before. It comes in any of three cases:
- A story has more memories untold than there are slots left.
- The stories can't fit into those slots together, going by the memories that are face up and what each `?`, taken by itself, could still be.
- More slides have been wasted than this show has spare. A slide is wasted if what's been told didn't need it.

Every story counts, including a computer's and that of a guest who is away or released. But the warning never goes by anyone's secrets, since it would give them away. Nor does it work out everything that a player could. So a board without it may be lost already, and a hint or a release can bring it. Once no secrets are left, it's there exactly when the show is lost.

### Leaving and coming back
If you leave during a show, your story stays in it with its secrets, and slides still move it. Your code gets your seat back. If your old connection still looks open, the code takes the seat over from it, and the others notice nothing. A code lasts while you're in the party or have a seat in its show.

The others may `release` you once you've been away for two minutes in a row. They may also release you while you're here, if you were skipped in this show, have shown no slide since, and have had the turn for two minutes again. That closes your connection. Either way your story is turned face up, and you can't come back to that show.

The server also closes a connection that has been silent for 30 minutes, or that has fallen over 32 KB behind in reading.

### Computer guests
A party may have up to four computers. They stay from show to show, until someone dismisses them, and each plays as soon as the turn reaches it.

A computer goes only by its own story and what everyone's board shows. It looks at each story's untold memories, up to the first that it can't see. Then it shows someone's next memory, picking the one after which the rest of those fit into the fewest slides. On a tie, it prefers one that isn't its own next memory, and then the earliest in `help`'s list.

Since computers choose their own slides, stories that fit the slots may still be impossible to win. So before a party with a computer gets a deal, the server looks for slides, hints and asks that win it, and draws again if it finds none. That also passes over a few deals that could be won. Some need a `hint PICTURE`, or a person's slide that moves nobody. For others the search gives up after 500 positions, which keeps `start` quick. In all, it passes over about 2 deals in 100 for one person and two computers at `hard`, and fewer than 1 in 100 for other parties and levels. It passes over none for a party with no computer.

## How many can connect
With 1,024 file descriptors, the server holds 704 connections, whether or not they've joined a party. Any more get "The server is full. Try again later.", even with a guest's code. The code isn't used up, and works once there's room, if the seat is still theirs.

The limit is set when the server starts, and is the lower of two numbers:
- The first is three quarters of the hard limit on file descriptors, less 64. To raise it, run `ulimit -n 8192` in the shell that starts the server, which gives 6,080 connections. Going above `ulimit -Hn` takes root, or `LimitNOFILE=8192` in a systemd unit.
- The second allows one connection for each 192 KB of memory, which is 5,461 for 1 GB. That's the machine's or container's memory, unless you set `STET_MEMORY`, as in `STET_MEMORY=2G`.

Once three quarters of the places are taken, an address on the Internet that holds half of them is refused too. And on a full server, a connection that has sent nothing yet may be closed to make room.

## What's proved
`stet prove --thorough` proves these for every deal and every order of moves, and `stet prove --list-claims` prints their exact words.

**Stories are told in order, and the comparison is right.** A slide advances a story by one memory if it's that story's next, and otherwise not at all. You win exactly when your show contains every story. The comparison show contains them all too, and no show that does is shorter.

**Every show that begins can be won,** though never without sharing pictures. People who are alone can play the shortest show, which always fits. With computers, the rule is checked on every call: a deal is given only after some slides, hints and asks have won a copy of the real game, with nobody leaving or being skipped.

**The rules of play are kept.** Each move is accepted exactly when its rule allows, and a refused one changes nothing. The turn goes to the right guest, nobody is skipped or released early, and a show never uses more slots or hints than it has. A board has the game's own stories, turn, slots and hints. While a guest is in a party, it drops none of their news, unless their seat is taken over or they fall too far behind.

**Secrets are kept.** Only a guest's own hint or their release turns their memories face up, and `ask` counts as a computer's hint. Until the show ends, no board, announcement or refusal that a party has for you depends on another guest's secrets. But some things count as public, and do give clues. Those are the number of slots and the level, which together give the shortest show's length, that the deal wasn't passed over, the pictures that people and computers choose, and whose stories each slide moves.

**Your seat is yours.** During a show, it opens only to your code. Each code is drawn fresh from the system, out of 36^8, and a party tells it only to someone who has just given it, or for whom it was just drawn.

**The warning is never wrong.** It comes in just the three cases above, everyone's board has it or nobody's does, and it stays until the show ends.

**Computers play fair.** Each chooses by the rule above, and its choice is the same whatever the other guests' secrets are. Whenever you get a board, it's a person's turn.

### Where the proofs stop
- They end at the text that's waiting to be sent to each guest, and they say nothing of timing. They say what goes into a board, an announcement or the finale, but not that screen.stet writes it out correctly.
- A connection is proved to act only under its own name and in its own party, and to change nothing once it has lost its seat. But the check that tells it from the seat's new connection is only tested.
- A guest counts as being there until the server notices that their connection has closed, or closes it.
- The proof of secrecy, in src/privacy/, covers joining, taking over a seat, leaving and every move. A new move doesn't compile until the proof has a case for it, and any other public method of `Party` that does more than empty an outbox fails a claim. Only a function in party.stet or its parts that isn't a method, or code that replaces a whole party, could go around that.
- They cover calls that return. They don't show that dealing, the searches and the computers' turns finish, or that nothing panics. Indexes and sums that the compiler can't prove safe are checked at run time.

## What's only tested
Everything else is only tested. The tests check that each guest's text is worded correctly and sent in order, with nothing secret besides, and that a goodbye arrives before its connection closes. Each deal is proved to get a fresh seed of 64 bits, but it's only tested that the draw uses it well and is fair, and that the search for a win seldom passes a deal over. The same goes for parsing commands, which names are refused, the limit on silence, that a party ends with its last person, and how fast visitors can fill a guest's screen.

`stet test --thorough --scripts` runs all of the tests:
- The files in src/scenes/ run the server on a simulated network, with guests acting at once. One of them plays whole shows for two to five guests, with and without computers, and compares every word that each is sent before the finale with a plain model, src/model.tests.
- src/party.tests plays shows with computers, releases and the warning, on deals that are chosen by hand. It also has the plain model find its own way to win 2,000 `hard` deals for each seating of three guests with a computer, and some deals for other parties and levels.
- test/play.py plays some 300 shows over real sockets. It checks each finale, each computer's slide and the warnings in shows between people against a separate solver, and that deals don't repeat, even after a restart.
- test/crowd.py checks that a crowd who all ask for one seat, with its code, can't get another guest cut off.
- test/full.py fills the server, and checks its limit, and that a guest's code is refused just until there's room.
- test/startup.py checks that the server says why it can't start, and exits with 2 for a bad option or 1 for an address that's in use.
