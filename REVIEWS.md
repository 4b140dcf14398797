# Reviews

## 2027-01-08, at f3502ca

I tried the built page in Chromium, with real clicks and keys:

- The halving ticket's eight cases, which all pass.
- 120 generated recipes with discards, each halved or doubled three times. All 11,520 figures that the panel showed agreed with a separate model, and so did every new amount.
- Some 50 odd pasted lines, a recipe of 300 lines, and the edges of a discard and of the 2% rule.
- Editing foods that are in use, Undo with a field half typed, two tabs, full storage, unreadable saved text, a backup that was cut short, and restoring one twice.
- A phone's width, the copied text, the picture, and printing, in dark mode and over nine pages.

### Bug: changing how a food is counted rewrites the unit in recipes that already have it

**Input.**

1. In a new recipe named "Hash", paste `4 large potatoes, diced` and `1 tbsp olive oil`. The dish has 775 kcal.
2. In another new recipe, paste `6 slices potato`. It waits, since the table can't weigh a slice of potato.
3. In the ingredient table, open Potato. Set "A piece weighs" to 20 and "Counted as" to slices, and save.
4. Open Hash.

**The right answer.** Hash still has four whole potatoes and 775 kcal, or else the change is refused. The cook said what a slice weighs, and not that Hash has less potato. README.md says that a change to a food reaches its ingredients "and nothing else that the cook entered", and is refused if a measure couldn't be weighed. Clearing a piece's weight is refused for that reason.

**What it did.** Hash now prints "4 slices large potatoes, diced", with 181 kcal in the dish and 45 a serving, where it had 194. That's saved, and Undo is gone after a reload. The form says only "A change applies to “Hash”", as it does for any edit, and Hash shows no warning.

It happens the other way too. Set Bacon to 450 g and "whole", and the sample carbonara's 6 slices become 6 whole, at 8,189 kcal in place of 2,154. That dish was weighed, so it gets warnings, but they blame its finished weight.

### For the owner to decide

I saw each of these. They follow the rules as written, or are gaps that README.md names, but could hurt a cook.

- **A pasted "whole" is dropped even when it's a part of the food's name.** With a food "Whole wheat tortilla" that has a piece weight, `2 whole wheat tortillas` is counted rightly, and prints as "2 wheat tortillas". Likewise `2 carrots, cut into sticks` waits, and its dialog starts as "2 sticks carrots, cut into".
- **Some pasted lines are counted as what the cook didn't mean, and the total shows as complete.** `5# potatoes` is five potatoes, and not 5 lb. `3. Onion`, from a numbered list, is three onions. `3 L eggs` is 3,081 g. `1 large can tomatoes` is the usual 400 g can, and prints as "1 can large tomatoes".
- **A heading that starts with a digit waits.** `1st layer:` and `9-inch crust:` make every total incomplete, and can't be settled as headings.
- **In the one-line field, Enter takes the first match.** `1 lemon` adds 1 g of Lemon juice, `2 cups chicken` adds Chicken stock, and `2 cups corn` adds Cornstarch. The list shows that beforehand.
- **Halving departs from its ticket in two ways,** both among README.md's decisions. A finished weight that was already out of date stays flagged, so the cook is still asked to weigh the dish. And halving `1⅔ cups sugar` with 333.33 g of it discarded is refused, since rounding leaves too little.
- **Halved amounts can be unfit to post.** Half of `⅔ kg potatoes` prints as "0.333333 kg", and is cut off in the editor's field.
- **Two tabs that save at the same instant lose one change.** That happened in 10 of 10 timed tries, with no message. A person could hardly do it by hand.
- **An older version of the page drops waiting lines.** The build at 4908f4b restored a backup that had `1 tbsp hoisin` waiting, saved it without that line, and showed its calories as complete. This matters only after a rollback.

The gaps that the owner has already settled are as README.md says: an edited backup's impossible figure, drained coconut milk, and swapping a food for the same weight of another.

## 2027-01-08, at 94af58d

The code hasn't changed since the review above, so its bug is still open. I tried the released page in Chromium, where that review didn't look:

- 25 runs of random edits through the page's fields and dialogs, about 1,000 changes in all. Each run ended showing just what a fresh tab showed, and Undo and Redo went back and forth through every saved state.
- Settling waiting lines, adding a food from inside that dialog, copying a packet's figures, dragging lines, and methods that aren't one step to a line.
- Back after another tab's change, restarting the browser with two tabs open, blocked storage, and deleting a recipe that another tab is editing.
- Double clicks, taps, Ctrl+Z inside fields and dialogs, Japanese input, and markup and control characters in a title.
- 1,000 recipes, where a key takes about 0.1 s. Also 300 kg of salt in a dish of 1 g, a ranking of 30 foods on a phone, and the print and the picture with 60 waiting lines.

I found one small bug, and no slip in the arithmetic.

### Bug: the card and the copied text drop a number that starts a line of the method

**Input.** Put this in Method, broken as text copied from a PDF or an email may be, and open "Print and share":

    Heat the oven to
    350. Bake for 20 minutes.

**The right answer.** The 350 is printed, however the lines are numbered. It's the oven's temperature, and not a step's number. The empty field does ask for one step on each line, but nothing says that any of the text may be left out.

**What it did.** The card and the copied text have "1. Heat the oven to" and "2. Bake for 20 minutes." There's no warning, and the editor still shows the 350.

### For the owner to decide

I saw each of these. They follow the rules as written, or the rules are silent. The likeliest to give a wrong figure come first.

- **A settled line can print one amount and count another.** Paste `2 dozen eggs`, open it, choose the egg and save. It prints as "2 dozen eggs", and counts as two, with complete totals. Likewise `1 lb 4 oz pork belly` counts as 1 lb, `1 (28 oz) can tomatoes` as 400 g, and `1⁄2 onion`, with the fraction slash that some sites use, as a whole onion. The dialog and the card show the grams, but the copied text doesn't.
- **Removing one of a discard's ingredients moves its grams to the others.** Drain 80 g of fat from `1 lb ground beef` and `6 slices bacon`, and remove the bacon. The beef now loses 80 g where it lost 46.1 g, and the dish has 432 kcal, with no message.
- **"Fresh" counts for nothing even when the food is dry.** `500 g fresh pasta` is counted as "Pasta, dry", and `1 lb kidney beans` as canned. Only the editor and the rankings name the food, so a reader of the card can't tell.
- **Two more ways of writing a number are misread without waiting.** `1.000 g flour`, as much of Europe writes a kilo, is 1 g. `11/2 cups sugar`, which is 1½ with its space lost, is 5½ cups.
- **A weight among the cook's words isn't scaled,** which is a gap that README.md names. `1 cup (200 g) sugar`, settled and doubled, prints as "2 cups (200 g) sugar". A reader who weighs gets half the sugar.
- **Undo can't bring back a method that was typed over.** Write a method, look at "Print and share", come back, and type over it by mistake. Both count as one step, so Undo gives an empty method and Redo gives the mistake.
- **The steps are renumbered, and references to them aren't.** Under a line "Dough:", the cook's steps 1 to 3 print as 2 to 4, so "Repeat step 2" names another step.
- **Changing a row's unit and changing it back alters the amount.** 1,125 g of flour becomes 1.13 kg, and then 1,130 g. Passing over kg with the arrow keys is enough.
- **A number isn't saved until its field is left.** Type a finished weight of 900 and load the page again, and it's still 720. The title and the method are saved at each key.
