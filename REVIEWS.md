# Reviews

## 2027-01-08, of 1dc0eaa

Link A is `?pasture=1&herd=g7.g11.r2.r5.r1&bells=2.4`. Each case starts with nothing saved, and was seen in the built site, in Chromium.

### Bugs

1. **A double click on "Back to my game" destroys the game that it offers.**
   - Input: open A, and play middle to 1. Open A with `&moves=g1.g2`, and play great to 3. Open A with `&moves=g3`. The panel says "A link took the place of your game of 3 transfers." Double-click "Back to my game".
   - Right: the game of 3 transfers is on show, or can at least be had back. It's the one that was asked for, and README.md keeps a game that's set aside "until you take it back or forget it". Two links on one herd are just what trading a game with a friend brings.
   - Seen: the older game of 1 transfer is on show, with no offer. The game of 3 is gone from the save, and Undo can't bring it back. There's no warning.
   - A double click on "Forget it" likewise forgets both games, though only one was named. A double tap at 360 px does the same on each button. A held Enter doesn't.

2. **A capital in the name of a link's part loses its transfers, or the whole link, without a word.**
   - Input: A with `&Moves=g1.g2` or `&MOVES=g1`. Or A all in capitals, or `?Pasture=1&Herd=g7.g11.r2.r5.r1&Bells=2.4`.
   - Right: each opens as it does in small letters, since README.md says that capitals make no difference to a link, and to a game's link. (The ticket promises that only of initials.) Failing that, it's refused with a reason.
   - Seen: the first two open the herd without the transfers, at its start or at whatever game you had there. The last two open pasture 1's own herd. None gives a message. With only `Herd` so written, the link is refused as having no "herd" part.

### For the owner to decide

- **Should one click on "Back to my game" drop the game on show for good?** README.md says that it does, but the page doesn't. Open A, play middle to 1, open A with `&moves=g1.g2`, and play great to 5 and middle to 3. After "Back to my game", that game is gone, with your own two transfers, and only its best score stays. A game that Restart had erased goes too. The offer stays just under Undo until it's answered, and an earlier ticket was "Lose no game to one key".
- **Is it all right to refuse a herd that needs a long way home?** `?pasture=12&herd=l29.r17.r28.l9.l19.g15.r21.g26.g27.l11.g20.r16&bells=7.12.5` is refused with "No way was found", as README.md's limits allow. By the program's own rules, these 26 transfers bring it home: `g4.g7.g2.g8.m6.g9.m10.g12.l8.m1.l5.g11.g4.g3.g10.g6.g11.l2.m3.g9.g4.g6.m1.g5.m11.g1`. Only a link that's written by hand can meet this.

### Tried, and found right

- 108 random game links, on all twelve pastures, against a model written from README.md's rules. Every cow and bell matched, and "Copy my game" gave each link back. The "Fewest possible" matched too, for herds on pastures 1, 2, 3 and 7, where the model's search could finish.
- Hints in about 2,000 random positions, 634 of them with a cow stuck on a bridge. One said that no way was found, and the model found none there either, nor in the ticket's case 5. The slowest that was timed took about half a second.
- Twenty odd spellings of `moves`, a link with 20,004 transfers through a reload, Restart and Undo, sending a dealt herd's game, and beating a "Best known" from a link.
- Back and Forward across a link, two tabs on one herd, two links opened at once (ten times), a save cut short, a clipboard that refuses, and shortcuts while a dialog is open.
- A tab that's still running the page from before "Copy my game". It says that it can't save, and drops no game that was set aside.

No other browser was tried, nor a real phone or a screen reader.

## 2027-01-08, a second look, of 552d7ff

No new bug was found. The code hasn't changed since the review above, so its two bugs are still open. Each case starts with nothing saved, and was seen in the built site, in Chromium.

### For the owner to decide

- **Should holding Z be able to wipe a game?** On pasture 12, play little to 1, middle to 6 and great to 9, and hold Z. Each repeat of the key is an Undo, and there's no redo, so the game ends up with 0 transfers, Undo disabled and nothing in the save. If you hold Z to take back a Restart, the game comes back and is then wiped in the same way. Undo often does repeat, but an earlier ticket was "Lose no game to one key".
- **Should Hint be able to lose a way that it has just promised?** Open `?pasture=12&herd=l25.l18.r27.g26.g21.g31.r28.r19.g14.l20.r24.l9&bells=11.3.12`, and play little to 2. Hint says middle to 7, and "All can be home in 14 more transfers". Play that, and the next hint promises 13. But if you first reload, or visit another pasture, or play great to 1 and Undo, it says "No way home was found from here. Try undoing a move." README.md allows a hint to miss a way, but doesn't say that a reload or an Undo drops the way that it had.
- **Is it all right that Hint often gives up wrongly in a crowd?** In 505 positions from hand-written herds round the bridges, it found no way in 22, all on pasture 12. A separate search found a way home from 18 of those. For one, open `?pasture=12&herd=r18.r20.l27.l28.r19.g31.l21.g26.l25.g30.r14.g29&bells=2.9.12`, and play little to 5. Hint finds no way, yet `m11.g12.g10.g7.g3.l6.g4.g8.g9.g2.l10.g1` finishes it on the page. This is within README.md's limits, and neither review has seen it on a dealt herd or a pasture's own.
- **Should a link stay in the address when only the network has failed?** Open A with `&moves=g1` while the solver's .wasm file can't be fetched. The page says "try again when you're online", but takes the link out of the address. A reload once you're online then shows pasture 1's own herd, with no message, so you have to find the link again. README.md does say that a refused link is taken out.

### Tried, and found right

- The number to aim at, against a separate model with an exhaustive search, on all twelve pastures: their own herds, 72 deals and 288 hand-written links. Every "Fewest possible" matched. Thirteen links had a "Best known", all on pasture 12, and at least five of those can be beaten, one by two transfers.
- About 30 odd addresses, with bad percent escapes, huge numbers, 400 leading zeros, other scripts' digits, a fragment, `index.html` and a doubled slash.
- Storage that's blocked or full, four kinds of damage to each of the two saves, a browser that's closed and opened again, a frozen tab, and Back to a page that was left during a walk or a deal.
- A deal whose solver fails to load and is tried again, a solver that takes 25 seconds to arrive, 30 deals canceled in a row, and a page that's served without HTTPS.
- 1,500 herds in "Your herds". Play stays quick, though the list takes about 20 seconds to reach its last tile.
- About 1,600 random clicks, taps, keys, reloads and links in two tabs. Nothing panicked, and at each check the count on show was the saved one, and no best had got worse.
- A double click or tap on every pasture's tile, shortcuts with Ctrl, Alt or Caps Lock, and that no cow is covered on the four pastures with bridges, in 14 sizes of window from 568 by 260 up.

No other browser was tried, nor a real phone or a screen reader.
