# Notes

## Open questions about the spec
1. **Should a guest's two minutes add up over several turns?** The ticket says that leaving and returning doesn't prevent a release. I took that to mean that the skip still counts. But leaving passes the turn on, and each new turn has its own two minutes, as it does for `skip`. So a guest who leaves just before the end of every turn, and then comes back, can be neither skipped nor released.

## Rules that must always hold
1. My story advances only in its own order, by at most one memory per slide, and it always advances when the slide is my next memory.
2. We can win every deal that we're given, with our computers playing as they really do and nobody leaving or being skipped. There are always too few slots to show our stories separately.
3. The comparison show contains every story, and no shorter show does.
4. Until the show ends, nobody else sees a memory of mine that hasn't been shown, unless I hint at it or my seat is released. Nothing that they're sent, even a refusal, depends on it, apart from the number of slots and the level, that the deal can be won, and whether a slide moved me on.
5. Only the guest whose turn it is chooses a slide. We never wait more than a second for a guest who has left, and never have to wait more than two minutes for one who holds the turn.
6. We never get more slides or hints than the deal allows.
7. We win exactly when our show contains every story.
8. What I'm shown is true: whose turn it is, the slots and hints left, who a slide moved, and which of my memories the others can see. A refusal comes after the news that led to it.
9. While the show is on and a hint is left, I can spend it on any secret of mine.
10. Every show has a new deal, which nobody can foresee.
11. During a show only my code gets my seat, and it does until I'm released, whenever the server has room for my new connection. Nobody can foresee it, and nobody else is ever sent it.
12. Nobody is skipped or released before their two minutes are up. While I'm here, I'm released only if I've been skipped since my last slide in this show, and have then had the turn for two more minutes.
13. A computer never peeks. What it does depends only on its own story and what everyone's board shows.
14. Until the show ends, all that I learn of a computer's secrets comes from the slides and hints, the number of slots and the level, and that the deal can be won. This stands in for rule 4, since a computer chooses its slides by its own story, and any person may ask for its hint.
15. Nobody ever waits for a computer: whenever I get a board, it's a person's turn.
16. The warning that a show can't be won is never wrong. If I see it, no choice of slides can still win. It may go by the level, but never by anyone's secrets.
17. The warning changes nothing else: we get the same turns, slots, hints and finale as we would without it.
18. Either everyone's board has the warning or nobody's does, and once it has come, it stays until the show ends.

## Other rules
- A story has six different pictures, drawn at random.
- A show has the shortest show's slots plus some spare, and everyone is told the total and the level. There's one spare for two or three guests, and two for four or five. `easy` adds one, and `hard` takes one away.
- Turns go in the order that guests arrived or were invited, beginning with the earliest person. They pass by a guest whose story is complete. But if the only unfinished stories belong to guests who have left, they go round the people who are here.
- Once a guest has had the turn for two minutes, any other guest may `skip` them. No slot is used. The turn goes to the next other guest here with a story to finish, or else to the next other person here. Each new turn has its own two minutes, even if it's the same guest's, and looking, hinting or taking over a seat doesn't restart them.
- Any picture may be shown, and one that nobody needs still uses a slot. Play goes on even when the show can no longer be won.
- The warning comes once the untold memories of all the stories can't fit into the slots left, whatever each secret is. A secret is taken to be any picture that everyone can't see elsewhere in its story, and if it's next, that hasn't been shown since that story last moved. Each secret is taken by itself, so two in one story may be taken for the same picture. A hint or a release can bring the warning, as a slide can.
- It also comes once more slides have been wasted than this show has spare. The waste is how many fewer slides could have told all that has been told.
- A hint near the end of a story reveals fewer than three memories. One that names a picture the guest doesn't still need, or tells nothing new, is refused and costs nothing.
- There's no chat, since it would make hints free.
- Names of guests and parties are 1 to 12 letters (a to z) or digits. Case is ignored everywhere. No guest, person or computer, can be called `nobody`, `you`, `everyone`, `all`, `both` or `none`.
- Anyone who knows a party's name may join it between shows. During a show, only a guest who left it may join, with their code.
- A code is eight letters or digits. It's the first thing that a guest is told on arriving or coming back, and lasts while they're in the party or have a seat in its show. Between shows a free name gets a new code, and any word given as one is ignored.
- The right code also takes over an occupied seat, during or between shows. The old connection is told so and closed, and any news that it hadn't been sent is dropped. The new one gets just the board or the lobby. The others are told nothing, and the turn and order stay.
- A full server refuses a new connection before reading from it, so even a guest's code is refused. That changes nothing in their party, and the code works once there's room.
- Leaving, in any way, turns nothing face up. Slides still move that story, and turns pass it by.
- Once a guest has been away for two minutes in a row, counted from when their leaving was announced, anyone here may `release` them. Their story is turned face up, and until that show ends they're refused like any newcomer, even with their code.
- Once a guest who is here has been skipped in this show, and has shown no slide since, any other person may `release` them when they've had the turn for two minutes again. The skip still counts if they hint, leave and return, or take over their seat. Earlier in that turn it's too soon, and any other `release` of a guest who is here gets "Nobody by that name is waiting to come back."
- A guest who is released while here gets any news that they hadn't been sent, and then "Your seat was released. Goodbye." Their connection is closed, and they're out of the party, like any released guest. The others get the release as the only news of it. The story is turned face up before the turn passes on, so computers go by it.
- A `skip` or `release` that comes too soon is answered with the seconds left, rounded up.
- A party ends, with any show, its computers and all its codes, when its last person leaves.
- A mistyped command is answered, and keeps the connection. A player is disconnected for a line over 256 bytes, 30 minutes of silence, or falling too far behind in reading.
- A seat stays taken for at least a second, however soon its guest goes, and a computer can't be dismissed sooner. So others who come and go can't send a guest more than 8 KB a second, or get one who reads that fast disconnected.
- Between shows, any person may `invite` or `dismiss` a computer. It counts as a guest for the limits of two and five, the deal, the spare slots and the hints. It stays from show to show, has no code and is never away, and nobody can join under its name.
- Boards and lists of who is here mark a computer "(computer)". Announcements and the finale give just its name.
- A computer plays as soon as the turn reaches it. Everyone gets the news that passed the turn, each computer's slide, and then one board or the finale. The next person's two minutes start then, even if they've just been skipped.
- A story's *known run* is its untold memories, up to the first that the computer can't see. Of the pictures that begin a known run, it shows the one after which the rest of those runs fit into the shortest show. On a tie, it prefers one that isn't its own next memory, and then the earliest in `help`'s list.
- A computer hints only when a person types `ask`, which works and is refused as its own plain `hint` would be.
- `invite`, `dismiss` and `ask` check whether a show is on before whose name it is. But as with `join`, a malformed or confusing name for `invite` is refused first, even during a show.
