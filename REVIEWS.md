# Reviews

## 2027-01-08, at 5fb75d5

**No bug found.** Six things are left for the owner to decide, below.

### What I tried

I read the rules, the state and the views, and drove the built page in Chromium.

- About 3,200 random presses, from saves at all stages of twelve games. None panicked, and each of the 86 presents turned out as its offer said. At about 900 points I compared the page with a fresh load of its save, and it showed the same.
- Double clicks and double taps on eleven controls, at widths from 360 to 1920. None made a second move, even where another button had come under the pointer.
- Two tabs, the Back button, storage that's full and then freed, storage that's blocked, damaged saves, the largest seed, and a killed browser.
- The longest history, the fullest cupboard and the earliest ending in 3,000 automatic games, and a phone held both ways. The last move of a 112-move game took 36 ms.
- README.md's 700 and 644 wins on seeds 0 to 999, which are right.

### For the owner to decide

To open a save, put it in the browser's local storage under "diary", and reload.

1. **Should Magpie's window fill up again after you buy?** On seed 1, sell the three vases in March 1784, go on to June, and buy the Silver Clock and the Silver Saber. The window goes from five treasures to three, and has three in each of the remaining twenty months. It can shrink to one, as in the next item. The festive player ends with fewer than five in 558 of 1,000 games. How to play recommends buying, and nothing says that it costs you choice for good.
2. **Should Sail home sign a treaty that's ready before it charges for an unanswered present?** Take `players.erratic_game(272)` without its last move. Zaffara's plate says "91/90 Ready to sign!". Sail home warns only that not answering "will cost 23 credit". The ending then has no treaty, and says "Recalled in disgrace". Signing by hand first would have kept it. A player who has read that any treaty they can afford is signed as they sail wouldn't expect that. It happened in one of the 3,000 games.
3. **Should Next month bring the new letters into view on a desktop?** On seed 1, give the Porcelain Vase to Hochstolz, the Copper to Tulpen and the Lacquer to Serenza, and then only end months until March 1785. At 1366 by 768, open Older gossip, scroll the desk down, and end the month. The desk still shows December 1784's gossip. April's letters, one of them a loss of 28 credit, are about 1,000 pixels above. If you end another month without scrolling up, you never see them.
4. **Is a month with nothing to give or buy acceptable?** README.md names this gap, since being stuck is judged before Magpie's trade. Open the save below without its last move. It's August 1785, you have 28 crowns and nothing else, and her one treasure costs 38. September's income makes it 38, so no present comes. But she sells that treasure in the same turn, and its replacement costs 50. A present comes in October. It's rare: three of 1,000 games that were played to provoke it, and none of 3,000 others. README.md called this "never left stuck", and I've reworded that.

       {"edition":4,"seed":7,"moves":[{"give":[1,"dunmarrow"]},{"give":[2,"serenza"]},{"give":[0,"hochstolz"]},"end_month","end_month",{"inquire":21},{"give":[21,"zaffara"]},"end_month",{"inquire":48},{"give":[48,"hochstolz"]},"end_month",{"sell":14},{"buy":3},{"inquire":3},{"repair":3},{"engrave":[3,"tulpen"]},{"give":[3,"tulpen"]},"end_month",{"inquire":8},{"repair":8},{"give":[8,"kinsai"]},"end_month",{"inquire":16},{"give":[16,"dunmarrow"]},"end_month",{"inquire":42},{"give":[42,"borovia"]},"end_month",{"give":[37,"aurelle"]},"end_month",{"inquire":25},{"give":[25,"dunmarrow"]},{"give":[50,"tulpen"]},{"sign":"tulpen"},"end_month",{"buy":0},{"give":[0,"hochstolz"]},{"give":[36,"borovia"]},"end_month",{"give":[18,"dunmarrow"]},{"give":[30,"aurelle"]},"end_month",{"buy":15},{"give":[15,"borovia"]},"end_month",{"buy":21},{"give":[21,"dunmarrow"]},"end_month",{"give":[53,"aurelle"]},"end_month",{"buy":17},{"give":[17,"tulpen"]},"end_month",{"give":[54,"dunmarrow"]},"end_month",{"give":[15,"borovia"]},"end_month"]}

5. **Should another edition's save be kept?** With `{"edition":5,"seed":1,"moves":["x"]}` saved, the first move replaces it and leaves no copy, though a damaged save is set aside. README.md allows that. It would matter if a newer edition were ever rolled back.
6. **A killed browser does lose moves,** as README.md says. Killed half a second after reaching June 1784, it opened again in April, with no notice. You accepted this in an earlier ticket, so it's here only as a gap that was tried.

## 2027-01-08, at a4e1529

**No bug found.** Four faults of display are left for the owner to decide. None loses a game or changes a result. The six points above still stand, since the code is the same.

### What I tried

I looked where the review above didn't, all in Chromium but for the last item.

- 45 whole games through the controls of the released site: 3,263 moves, with 1,016 presents and 258 offenses. I kept my own accounts from what the page said, and the purse, the fortune and each court's credit agreed with them after every move. All 609 answers came in the month that was promised, and each offense agreed with the history that the register showed at the end. Sixteen random engravings that the page doesn't offer were put straight into the save.
- The 2,076 lines that were quoted in those games, against each month's post and the finished histories. Each was heard in its month, and fitted its entry. No parcel was missing. I didn't check for missing dinners.
- The ticket's seven cases, which all come out as written.
- 180 saves, opened both in this build and in one from before the ticket (9e6f0c2). Apart from the quoted lines, the square, the desk, the cupboard's histories and the ending read the same.
- Giving, selling, engraving and tracing by keyboard alone, and Enter held down on Next month, Sell and Start over. None made an extra move.
- Dark mode, high contrast, reduced motion, an Arabic locale, a touch screen, widths down to 320, and sorting the register.
- README.md's other figures for seeds 0 to 999, which are right: 3.3 celebrations, 1.1 toasts, and a first treaty in month 16 against 17.

### For the owner to decide

1. **Should the ending open at its top after an eighth treaty?** On a phone of 390 by 750, take `players.whole_game(22, :festive)` without its last move. Scroll to Aurelle, sign, and press Write to the Minister. The page stays scrolled down, so "Cast in bronze" and the Minister's letter are about 400 pixels above the screen. What you see is the figures and Accept another posting, which replaces the game without asking. So a player can win the best ending and never read it. The verdict was out of sight in all five such games that I tried, by up to 1,500 pixels, and the festive player ends early in 161 of 1,000. Start over and Accept another posting don't go to the top either, so the new game opens with the vases out of sight.
2. **Should a touch screen show what an engraving would do before you pay?** On seed 1, sell the Lacquer Vase, pick the Porcelain Vase and call on Hochstolz. With a mouse, Engrave their arms says "They would value it at 45". By touch that never appears, even on a long press, and a tap pays at once. The figure matters when you have a debt or a toast to beat. You can work it out from the 40% in How to play.
3. **Should the rooms fit a phone that's 320 wide?** On seed 1, open the game as in the ticket's cases, and go on to June 1784. Pick the Amethyst Songbird and call on Zaffara. Repair and Engrave stay on one line, and "Engrave their arms for 15" is cut off just before its price, until you scroll the room sideways. A celebration's room does the same. The price showed at 344 and wider.
4. **Should high contrast be supported?** With forced colors and a dark theme, the picked treasure's label is white on yellow, and the dates and peak of the ending's chart are almost black on black. The rest that I saw was readable.
