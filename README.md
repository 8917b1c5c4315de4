# One Wedding Slideshow

A cooperative game for two to five guests, people or computers, on a TCP server. Each guest holds a private story of six memories, and the slideshow has too few slots to show them separately. But one picture moves on everyone whose next memory it is. Take turns choosing slides, spend your few hints well, and then see your show lined up against the shortest that would have worked.

## Running it

    stet build
    tmp/main --listen 127.0.0.1:9000

Each player connects with a line-by-line client, such as `nc 127.0.0.1 9000`. Games are kept in memory only.

| Type | To |
|-|-|
| `join smith ann` | Join the party "smith" as ann, or begin it. |
| `join smith ann CODE` | Get your seat back, with the code that you were told on joining. It works even if your old connection still looks open, but not while the server is full. |
| `invite gran`, `dismiss gran` | Add a computer guest, or send one home, between shows. |
| `start`, `start easy`, `start hard` | Deal a story to everyone in the party, and tell them the level. |
| `show dog` | Fill the next slot, on your turn. The pictures are school, seaside, job, dog, house, baby, dance and train. |
| `hint`, `hint dog` | Reveal three of your memories in a row, from your first secret one or from that picture. The party shares one hint for each guest, to spend at any time. |
| `ask gran` | Spend a hint on a computer guest's memories, as its own `hint` would. |
| `skip` | Pass the turn on from another guest who has had it for two minutes. |
| `release bob` | Give up on a guest who has been away for two minutes. It also works on one who was skipped in this show, has shown no slide since, and has had the turn for two minutes again, and it closes their connection. Their story is turned face up, and they can't come back to that show. |
| `look`, `help`, `quit` | See the board again, read the rules, or leave. |

After each move, everyone gets their own view of the board:

      ann (you)  [house]  [job]   train  school  baby  seaside
      bob        [train]  SCHOOL  HOUSE  ?       ?     ?
      cy         [dance]  ?       ?      ?       ?     ?
    Slots left: 9 of 13. Hints left: 2. It's bob's turn.

`[house]` has been told, `SCHOOL` is known to all, `train` is ann's secret and `?` is someone else's. If ann hints now, bob will see that she needs school just after train. If he saves his school until then, one slide serves them both.

## How many can connect
With 1,024 file descriptors, the server holds 704 connections, whether or not they've joined a party. Any more get "The server is full. Try again later.", even with a guest's code. The code isn't used up, and works once there's room, if the seat is still theirs.

The limit is the lower of these two, and is set when the server starts:
- Three quarters of the hard limit on file descriptors, less 64. To raise it, run `ulimit -n 8192` in the shell that starts the server, which gives 6,080 connections. Going above `ulimit -Hn` takes root, or `LimitNOFILE=8192` in a systemd unit.
- One connection for each 192 KB of memory, which is 5,461 for 1 GB. That's the machine's or container's memory, unless you set `STET_MEMORY`, as in `STET_MEMORY=2G`.

Once three quarters of the places are taken, an address on the Internet that holds half of them is refused too. And on a full server, a connection that has sent nothing yet may be closed to make room.

## When a show can't be won
Everyone's board gets one more line, which stays until the show ends:

    This show can't be won now, but you can play it out.

It's never wrong, and play goes on as before. It comes in any of three cases:
- A story has more memories untold than there are slots left.
- The stories can't fit into those slots together, going by the memories that are face up and what each `?`, taken by itself, could still be.
- More slides have been wasted than this show has spare. At `normal` that's one, or two for four or five guests. `easy` has one more, and `hard` one fewer. A slide is wasted if what's been told didn't need it.

Every story counts, including a computer's and that of a guest who is away or released. But the warning never goes by anyone's secrets, since it would give them away. Nor does it work out everything that a player could. So a board without it may be lost already, and a hint or a release can bring it. Once no secrets are left, it's there exactly when the show is lost.

## Playing alone
Connect, and invite a computer relative, or up to four of them:

    join smith ann
    invite gran
    start

You go first. Type `show` and a picture, such as the first in your own row. gran plays at once, and then it's your turn again. She plays fair, going only by her own story and what everyone's board shows. So type `hint` to let her see what you'll need, and `ask gran` to see what she will. She stays for the next show, until you `dismiss gran` or the last person leaves.

Computers choose their own slides, so stories that fit the slots aren't enough. Before a party with a computer gets a deal, the server looks for slides, hints and asks that win it, and draws again if it finds none. So it also passes over a deal that could be won:
- only if someone types `hint PICTURE`, or a person shows a slide that moves nobody
- or in a way that the search hasn't found after 500 positions, which keeps `start` quick

In all, it passes over about 2 deals in 100 for one person and two computers at `hard`, and fewer than 1 in 100 for other parties and levels. It passes over none for a party with no computer.

## What's proved
**Stories and deals**
- A slide advances a story by one memory if it's that story's next, and otherwise not at all.
- Every show that begins can be won. People who are alone can play the shortest show, which always fits. With computers, the rule is checked on every call: the deal is given only after some slides, hints and asks have won a copy of the real game, with nobody leaving or being skipped. That the search finds those, and seldom passes a deal over, is only tested.
- There are always too few slots to show the stories separately. Each story has six different pictures, and the level sets the spare slots.
- Each deal is given a seed of 64 bits, fresh from the system. That the draw makes good use of it, and is fair, is only tested.
- The comparison show contains every story, and no show that does is shorter.

**Playing**
- A show is won exactly when it contains every story, and ends only then or when its slots run out. Each guest who is there, and hasn't been cut off, then gets its last slide and its finale.
- A slide is accepted exactly when it's that guest's turn and the show isn't over. It's announced with just the guests whose stories it moved.
- The first turn goes to the earliest person. After that it goes to the next guest who is here and has a story to finish, or else to the next person who is here. While any person is there, it's never with a guest who has left, or a computer whose story is complete.
- A skip is accepted exactly when it's another guest's turn and has been for two minutes. It passes the turn to someone else by the same rule, and changes nothing more, though a computer may then play. Each slide, skip, departure or release that begins a turn restarts that time, and nothing else does.
- A guest who is away is released exactly when someone asks after two minutes away in a row, and only once.
- A guest who is here is released exactly when someone else asks, they've been skipped in this show since their last slide, and they've now had the turn for two minutes. Only a slide of their own makes up for a skip. They alone are put out of the party, and the turn passes as if they had left.
- A release turns up that guest's whole story, and nobody else's. The others get just the release, any computers' slides, and one board or the finale.
- A hint is accepted exactly when the show is on, one is left, and it would tell a secret. It turns up three of that guest's real memories from where they asked, or as many as remain.
- A show never uses more slides than it has slots, or more hints than it has guests. A refused move changes nothing.
- None of a guest's news is dropped, unless they take over their seat or fall over 32 KB behind, which disconnects them. For a guest who is released while here, the party hands over their unsent news and then the goodbye. That this reaches their connection, which then closes and can change nothing, is only tested.
- A guest's board has the game's own stories, names, turn, slots and hints. A card is marked as their secret exactly when it's hidden from the others.

**The warning**
- If a board has the warning, no choice of slides can still win.
- It's there whenever a story has more memories untold than there are slots left. With no secrets left, it's there exactly when the show can't be won. With secrets, it's there in just the three cases under "When a show can't be won".
- Every guest's board has it or none does, and once it has come, it stays for the rest of that show.
- It makes no difference to the rules for turns, slots, hints, computers and the ending.

**Computers**
- Whenever anyone gets a board, it's a person's turn. Computers play only on their own turns, and everyone gets their slides before the one board or the finale.
- A computer never peeks. Each of its slides is chosen from its own view of the board, and is the same whatever the other guests' secrets are.
- A computer looks at each story's untold memories, up to the first that it can't see. It shows someone's next memory, picking the one after which the rest of those fit into the fewest slides. On a tie, it prefers one that isn't its own next memory, and then the earliest in `help`'s list.
- `ask` is accepted exactly when it names a computer whose own plain hint would be, and it gives that hint.
- An invitation is accepted exactly when no show is on, the name is free and there's room. A dismissal is accepted exactly when no show is on and that computer was invited at least a second ago. No other move but a release changes who is in a party.
- If `invite`, `dismiss` or `ask` comes at the wrong time and also names the wrong guest, the refusal is about the time.
- A computer has no code, so its seat can't be taken over, and it's never away.

**Seats**
- Between shows, a free name gets in exactly when there's room. During a show, an empty seat is given back exactly when it's asked for with its code and hasn't been released.
- An occupied seat is taken over exactly when it's asked for with its code. That changes nothing in the game, and sends the others nothing. The connection that had it can then change nothing, but the check that tells it from the new one is only tested.
- A new code is drawn fresh from the system, out of 36^8. It lasts, unchanged, just while its guest is in the party or has a seat in its show.

**Secrets**
- A show begins with no memory face up, and only a guest's own hint or their release turns theirs. Leaving, coming back, skipping and taking over a seat tell no secret, apart from any slides that computers then show.
- A party tells a code only to someone who has just given it, or for whom it was just drawn. No board, announcement or refusal depends on a code, beyond whether the one that was given is right.
- Until the show ends, no board, announcement or refusal that a party has for a guest depends on another guest's secrets. That includes the warning, and a computer's secrets. But some things count as public, and do give clues: the number of slots and the level, which together give the shortest show's length; that the deal wasn't passed over; the pictures that people and computers choose; and whose stories each slide moves.

## Where the proofs stop
- They end at the text that's waiting to be sent to each guest. It's proved that a connection acts only under its own name, and in its own party. It's only tested that the text is sent, in order and with nothing secret besides, and that a party lasts just until its last person leaves.
- A guest counts as being there until the server notices that their connection has closed, or closes it, as it does after 30 minutes of silence.
- The proof of secrecy, in src/privacy/, covers joining, taking over a seat, leaving and every move. A new move doesn't compile until the proof has a case for it, and any other public method of `Party` that does more than empty an outbox fails a claim. Only a function in party.stet that isn't a method, or code that replaces a whole party, could go around that. The proof says nothing of timing.
- The proofs say what goes into a board or an announcement, and what the game hands over at its end. That screen.stet writes all of it out correctly is only tested. This includes the level, the warning's line, the computers' slides, and the finale's verdict and tables.
- They cover calls that return. That dealing, the searches for a shortest show and a way to win, and the computers' turns finish, and that nothing panics, is only tested. Indexes and sums that the compiler can't prove safe are checked at run time.

## What's only tested
Besides those, the parsing of commands, which names are refused, the limit on silence, closing a connection, and how fast visitors can fill a guest's screen.
- src/scenes/ runs the server on a simulated network, with guests acting at once. It also plays whole shows for two to five guests, with and without computers, and compares every word that each is sent before the finale with a plain model, src/model.tests.
- src/party.tests plays shows with computers, releases and the warning, on deals that are chosen by hand. It also has the plain model find its own way to win 2,000 `hard` deals for each seating of three guests with a computer, and some deals for other parties and levels.
- test/play.py plays some 300 shows over real sockets. It checks each finale, each computer's slide and the warnings in shows between people against a separate solver, and that deals don't repeat, even after a restart.
- test/crowd.py checks that a crowd who all ask for one seat, with its code, can't get another guest cut off.
- test/full.py fills the server, and checks its limit, and that a guest's code is refused just until there's room.
