# Notes

## Rules that must always hold
1. My story advances only in its own order, by at most one memory per slide, and it always advances when the slide is my next memory.
2. We can win every deal that we're given, with our computers playing as they really do and nobody leaving or being skipped. There are always too few slots to show our stories separately.
3. Every show has a new deal, which nobody can foresee.
4. We win exactly when our show contains every story. The comparison show contains them all too, and no shorter show does.
5. Only the guest whose turn it is chooses a slide, and we never get more slides or hints than the deal allows. While the show is on and a hint is left, I can spend it on any secret of mine.
6. Until the show ends, nobody else sees a memory that hasn't been shown, unless a hint reveals it or its guest is released. Nothing that they're sent depends on it, not even a refusal or the warning, apart from the number of slots and the level, that the deal can be won, and whether a slide moved its story on. A computer's story also decides which slides it shows, and any person may ask for its hint.
7. A computer never peeks. What it does depends only on its own story and what everyone's board shows.
8. We never wait for a computer: whenever I get a board, it's a person's turn. We never wait more than a second for a guest who has left, and never have to wait more than two minutes for one who holds the turn. But nobody is skipped or released before their two minutes are up. While I'm here, I'm released only if I've been skipped since my last slide in this show, and have then had the turn for two more minutes.
9. What I'm shown is true: whose turn it is, the slots and hints left, who a slide moved, and which of my memories the others can see. A refusal comes after the news that led to it.
10. During a show only my code gets my seat, and it does until I'm released, whenever the server has room for my new connection. Nobody can foresee it, and nobody else is ever sent it.
11. The warning that a show can't be won is never wrong: if I see it, no choice of slides can still win. Everyone's board has it or nobody's does, and once it has come, it stays until the show ends. It has no effect on the turns, slots, hints or finale.

## Other rules
These are the ones that neither SPEC.md nor README.md gives.

**Names and seats**
- Names of guests and parties are 1 to 12 letters (a to z) or digits. Case is ignored everywhere. No guest, person or computer, can be called `nobody`, `you`, `everyone`, `all`, `both` or `none`.
- A code is eight letters or digits, and is the first thing that a guest is told on arriving or coming back. Between shows a free name gets a new code, and any word given as one is ignored.
- When a seat is taken over, the old connection is told so and closed, and any news that it hadn't been sent is dropped. The new one gets just the board or the lobby.
- A seat stays taken for at least a second, however soon its guest goes, and a computer can't be dismissed sooner. So others who come and go can't send a guest more than 8 KB a second, or get one who reads that fast disconnected.

**Turns, skips and releases**
- If the only unfinished stories belong to guests who have left, the turns go round the people who are here.
- A skip uses no slot. The turn goes to the next other guest here with a story to finish, or else to the next other person here.
- Each turn has its own two minutes, even if it's the same guest's, and they don't add up over several turns. Looking, hinting or taking over a seat doesn't restart them. After a computer's slides, they start when the next person gets the board.
- A skip counts toward a release until the guest shows a slide, even if they hint, leave and return, or take over their seat. An absence is counted from when it was announced.
- A `skip` or `release` that comes too soon is answered with the seconds left, rounded up. Any other `release` that's refused during a show gets "Nobody by that name is waiting to come back."
- Until the show ends, a released guest is refused like any newcomer. One who was here gets any news that they hadn't been sent, and then "Your seat was released. Goodbye." The others hear only of the release. The story is turned face up before the turn passes on, so computers go by it.

**The warning**
- It takes a secret to be any picture that everyone can't see elsewhere in its story, and if it's next, that hasn't been shown since that story last moved. Two secrets in one story may be taken for the same picture.
- It counts as wasted how many fewer slides could have told all that has been told.

**Computers**
- A computer counts as a guest for the deal, the spare slots and the hints. It hints only when it's asked. It has no code and is never away, and nobody can join under its name.
- Boards and lists of who is here mark it "(computer)". Announcements and the finale give just its name.
- `invite`, `dismiss` and `ask` check whether a show is on before whose name it is. But as with `join`, a malformed or confusing name for `invite` is refused first, even during a show.

**Lines**
- A mistyped command is answered, and keeps the connection. A line of over 256 bytes ends it.
- There's no chat, since it would make hints free.
