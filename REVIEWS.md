# Reviews

## 2027-01-09, at 97356cd
One bug, and four gaps for the owner to decide.

### Bug: with computers, some `hard` deals can't be won
**Input.** `join smith ann`, `invite gran`, `invite pop`, `start hard`. The built server dealt this, with 11 slots:

    ann   school  train  dog      dance   seaside  baby
    gran  house   job    baby     school  dog      dance
    pop   job     dance  seaside  train   baby     dog

To get it again in src/party.tests, give those stories to `deal_out` with 0 spare.

**Right answer.** Some way of playing wins, since NOTES.md's rule 2 says "Every deal can be won in the slots that we're given". The stories do fit, so SPEC.md's weaker rule holds: house, job, baby, school, train, dog, dance, seaside, train, baby, dog.

**What it did.** Every way of playing ends in OUT OF SLOTS, even if ann knows all three stories. I tried each `show`, `hint`, `hint PICTURE` and `ask` at each of her turns, through the program's own `Party`, and none of the 27,418 endings was a win. The first board has no warning. With one spare slot, the same search finds wins.

**How often.** By a separate solver, 38 of the server's 4,500 `hard` deals for one person and two computers are like this. It found none at `normal` or `easy`, and none with one, three or four computers (11,000, 1,700 and 360 `hard` deals). I didn't search parties with several people.

### For the owner to decide
Each is deliberate, or follows from NOTES.md.
1. **The warning can be late even when no secret is needed,** though the ticket wants it "as early as it can". The server sent this board without it:

         ann        [house]  [dog]    [school]   [job]   ?       ?
         dog (you)  [dog]    [train]  [seaside]  [baby]  school  job
       Slots left: 2 of 9. Hints left: 0. It's ann's turn.

   Both stories need the same two slides. But no story has a picture twice, and dance is the only one that neither has told, so anyone can see that it's lost. NOTES.md lets two `?`s stand for one picture. There were 36 such boards, with four slots or fewer left, in 2,000 random shows.
2. **At `hard`, a show that's plainly lost has no warning** (NOTES.md's questions 1 and 2). Two guests have no spare slot, so a first slide that nobody needed loses the show, and whoever typed `start hard` knows it. The next board had 7 of 8 slots left, and no warning.
3. **A stranger can't be sent away.** Between shows, anyone who guesses the party's name can join, `dismiss` its computers and `start`. The others can then only `skip` them, after two minutes each turn, or move to a new party.
4. **A guest who is away when a show ends loses their name.** bob dropped, ann finished the show, and a stranger joined as bob. bob's own code then got "Someone in that party already has that name." He also never sees that finale.

### Tried, with no bug found
- Over 4,000 random shows on the built server, 60 or more at once, for two to five guests at each level. They mixed computers, hints, drops, returns, wrong codes and takeovers, and 150 of them could skip and release after real two-minute waits. Boards, slides, refusals and verdicts matched a separate model, and the warning was never wrong. Memory peaked at 16 MB.
- Lines of 255 to 258 bytes, odd bytes and names, half a line, 20,000 lines at once, and the server's output fed back to it.
- A half-closed socket, a reset, taking over from a guest who had stopped reading, a shutdown, a restart, and a real 30 minutes of silence.
- Under load, the answer to a mistyped command can very rarely overtake news of another guest (4 times in 144,000). The news still comes.

### What's called proved
README.md now says less in two places:
- "Every deal can be won" is proved only for a free choice of every slide, as the bug shows.
- That a connection can change nothing once its seat is taken over rests on `Hall.is_holder`, which the claims share with the code. In a scratch copy where it accepted the old connection too, the claims of `join`, `leave`, `Member.act` and `Member.take_outbox` still proved. Three tests failed.

## 2027-01-09, at 2abafa8
The code hasn't changed since the review above, so its bug is still there. This review looked where that one didn't. It found the same rule broken in parties of two people, no other bug, and two more gaps for the owner.

### Bug: two people and a computer also get `hard` deals that no slides or hints can win
**Input.** `join smith ann`, `invite gran`, then bob's `join smith bob`, and `start hard`. The built server dealt this, with 11 slots:

    ann   baby    job  dog      train  seaside  dance
    gran  school  dog  seaside  dance  baby     job
    bob   dance   dog  baby     job    school   train

To get it again in src/party.tests, seat them in that order, and give those stories to `deal_out` with 0 spare.

**Right answer.** Some choice of slides and hints wins, since NOTES.md's rule 2 says "Every deal can be won in the slots that we're given".

**What it did.** Every choice ends in OUT OF SLOTS, even if ann and bob know all three stories. I tried each `show`, `hint`, `hint PICTURE` and `ask` by both of them, from each of the 70,047 boards that can be reached, through the program's own `Party`. None wins, and the first board has no warning. It can be won only if someone gives up a turn, as by sitting still for two minutes to be skipped. With one spare slot, the same search finds wins with no skip.

**How often.** By a separate solver, 7 of the server's 10,000 `hard` deals are like this when the computer sits between the two people, and 1 of 10,000 when it sits last. `Party` confirmed all eight, and that skips can win each. So a cure for just one person and two computers isn't enough. The solver found none in 30,000 `normal` deals for three guests, or in 32,000 `hard` deals for four or five, with each possible number of computers.

### For the owner to decide
1. **A guest who has walked off, with their connection still open, holds up every round.** README.md counts them as there for 30 minutes. After bob had been silent for two minutes, `release bob` got "Nobody by that name is waiting to come back." ann skipped him and showed a slide, and her next `skip` got "Give bob 120 more seconds." The new two minutes were asked for, but there's also no way to release him, or to end the show.
2. **A full server refuses a guest's code,** though rule 11 says that it always gets their seat. With 1,024 file descriptors there's room for 704 connections, and one that has sent a line keeps its place without joining a party. Once such connections had filled it, bob's code for taking over his seat got "The server is full. Try again later." This is the listener's way of holding off callers, but README.md and NOTES.md mention no limit.

### Tried, with no bug found
- **Long sittings.** Three parties played 164,000, 16,000 and 13,000 shows in a row on the same connections. Nobody was cut off, memory stayed under 9 MB, and the slowest move took 52 ms.
- **Many parties.** With 7,000 shows on at once, half of the 14,000 people dropped together. The others had the turn in about a second, and every code got its seat back. A sample of the parties had all ended once everyone had left. Memory peaked at 270 MB.
- **A busy server.** While 500 connections kept its core full with deals and computers' turns, another party's `look`, departure and return each took under half a second.
- **Little memory.** Over 50,000 shows with `STET_MEMORY` from 16M to 128M, many with drops that passed the turn to computers. Nobody was cut off. My checker tripped on the answer to `help` overtaking news of an arrival, as a typo's does above, with nothing lost.
- **Silence, for a real 30 minutes.** News from others doesn't put off the goodbye, even with half a line typed. Blank lines and typos do. A guest who held the turn and had stopped reading was dropped after a minute, and could come back.
- **Fair deals.** None of 82,000 repeated, and pairs of memories from the first three seats were spread evenly.
- **Odd clients and options.** A key at a time while news arrives, telnet's opening bytes, first lines that look like HTTP or TLS, names such as `slide` and `1` in the finale, `quit` straight after a slide, IPv6, and a port that's bad or in use.
