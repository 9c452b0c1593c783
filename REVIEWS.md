# Reviews

## 2027-01-08, of 1dc0eaa

Link A is `?pasture=1&herd=g7.g11.r2.r5.r1&bells=2.4`. Each case starts with nothing saved, and was seen in the built site, in Chromium.

### Bugs

1. **A double click on "Back to my game" destroys the game that it offers.**
   - Input: open A, and play middle to 1. Open A with `&moves=g1.g2`, and play great to 3. Open A with `&moves=g3`. The panel says "A link took the place of your game of 3 transfers." Double-click "Back to my game".
   - Right: the game of 3 transfers is on show, or can at least be had back. It's the one that was asked for, and README.md keeps a game that's set aside "until you take it back or forget it". Two links on one herd are just what trading a game with a friend brings.
   - Seen: the older game of 1 transfer is on show, with no offer. The game of 3 is gone from the save, and Undo can't bring it back. There's no warning.
   - A double click on "Forget it" likewise forgets both games, though only one was named. A double tap at 360 px does the same on each button. A held Enter doesn't.

2. **A capital in the name of a link's part loses its transfers, or the whole link, without a word.**
   - Input: A with `&Moves=g1.g2` or `&MOVES=g1`. Or A all in capitals, or `?Pasture=1&Herd=g7.g11.r2.r5.r1&Bells=2.4`.
   - Right: each opens as it does in small letters, since README.md says that capitals make no difference to a link, and to a game's link. (The ticket promises that only of initials.) Failing that, it's refused with a reason.
   - Seen: the first two open the herd without the transfers, at its start or at whatever game you had there. The last two open pasture 1's own herd. None gives a message. With only `Herd` so written, the link is refused as having no "herd" part.

### For the owner to decide

- **Should one click on "Back to my game" drop the game on show for good?** README.md says that it does, but the page doesn't. Open A, play middle to 1, open A with `&moves=g1.g2`, and play great to 5 and middle to 3. After "Back to my game", that game is gone, with your own two transfers, and only its best score stays. A game that Restart had erased goes too. The offer stays just under Undo until it's answered, and an earlier ticket was "Lose no game to one key".
- **Is it all right to refuse a herd that needs a long way home?** `?pasture=12&herd=l29.r17.r28.l9.l19.g15.r21.g26.g27.l11.g20.r16&bells=7.12.5` is refused with "No way was found", as README.md's limits allow. By the program's own rules, these 26 transfers bring it home: `g4.g7.g2.g8.m6.g9.m10.g12.l8.m1.l5.g11.g4.g3.g10.g6.g11.l2.m3.g9.g4.g6.m1.g5.m11.g1`. Only a link that's written by hand can meet this.

### Tried, and found right

- 108 random game links, on all twelve pastures, against a model written from README.md's rules. Every cow and bell matched, and "Copy my game" gave each link back. The "Fewest possible" matched too, for herds on pastures 1, 2, 3 and 7, where the model's search could finish.
- Hints in about 2,000 random positions, 634 of them with a cow stuck on a bridge. One said that no way was found, and the model found none there either, nor in the ticket's case 5. The slowest that was timed took about half a second.
- Twenty odd spellings of `moves`, a link with 20,004 transfers through a reload, Restart and Undo, sending a dealt herd's game, and beating a "Best known" from a link.
- Back and Forward across a link, two tabs on one herd, two links opened at once (ten times), a save cut short, a clipboard that refuses, and shortcuts while a dialog is open.
- A tab that's still running the page from before "Copy my game". It says that it can't save, and drops no game that was set aside.

No other browser was tried, nor a real phone or a screen reader.
