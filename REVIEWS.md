# Reviews

The bugs in the two reviews of 2027-01-08 are fixed, and so is punctuation in a search. The owner has settled their other questions, which README.md gives as known limits.

## 2027-01-08, at 831c0d0

### Bugs
Both were seen on the built server, by joining through the form in Chromium. Both take a name that's made on purpose. Neither changes what's saved as owed.

**1. An invisible character gets a stranger a member's name, or "Admin".**
- **Input:** "bo" is a member. Strangers join as "bo" followed by U+FFFC, by U+FFF9 or by U+2800, and as "Admin" followed by U+FFFC. Bo and each of them add a tip to one chain, and Ann marks its end.
- **Right answer:** "That name is taken", as "bo" followed by U+200B gets. NOTES.md refuses another account's name and "Admin", and says that "case, spaces and invisible characters make no difference". README.md's known limit is about look-alike letters, and these have none.
- **What it did:** all four joined. The winning trail, "What you owe" and the news show four people called "bo", and an "Admin" who isn't one. U+FFFC and U+FFF9 take up no room, so only the avatar's color may differ, and Ann can't tell which share is Bo's. Inviting accepts such names too. So does joining as U+00AD alone, which gives a tipster and a payee with no name to be seen.

**2. A name can turn the app's own words and amounts backwards, and pass as someone else's.**
- **Input:** someone joins as U+202E followed by "ob", and puts up a $10 poster. Ann adds a tip, and they raise the reward to $10.05.
- **Right answer:** Ann's news says that the reward was raised to $10.05, and doesn't seem to come from Bo. The name may be refused or shown harmlessly, but it mustn't change the words around it.
- **What it did:** her news reads "50.01$ ot drawer eht desiar bo". In a list of shares the name is drawn as plain "bo", and U+202E followed by "nimdA" as "Admin". The staff's list of people shows such an account's email address backwards.

### For the owner to decide
Each of these was tried. README.md or NOTES.md allows it, but it could hurt someone.
- **One kind of slip can't be undone.** On a poster with a tip, Ann pastes "asdf" over her description and raises $10 to $11 in the same save. "Undo last edit" is offered and always refused. The server still has her words, but she can't get them. NOTES.md lists no open question about this. Should an undo put back the words and keep the raise, or show her the words?
- **A seeker can take back part of the reward.** Ann joins again as ann+1@, tips on her own poster, and credits that tip when she marks Bo's. Bo gets $5 of the $10.
- **A credited tip can be a copy of the winner.** Bo rewords his early tip to match Cy's later one, and Ann credits it. Cy gets $50 of the $100.
- **Staff who compete have an edge.** One read a tip that the admin had hidden, and posted its words as their own. With that tip on the poster, they could still disable another member, who then couldn't tip there. No note mentions that second part.
- **A seeker can read the tips and pay nothing,** by calling off the search. It only shows in their record.
- **A poster can be reworded under its tips.** Ann replaced the title after Bo's tip, and he had no news. The poster only says "edited".

### What else was tried, with no bug found
On the built server and in Chromium, unless it says otherwise.
- **Undo:** a double click, an unchanged save of odd text before it, an edit form that was open meanwhile, a restart, and 30 races with a first tip, a second undo and a stranger's. In a scene: a lost reply, a late request and being offline.
- **The map:** where it opens by a link, an address, Back and a reload, at widths of 320, 390 and 1,280. Crossings, by eye, in the ticket's case 8 and on a denser map with three credits.
- **Shares:** the lit trail and the shares for 84 pins on random joined trails, against a separate model. A raise while the mark's dialog was open.
- **The largest poster tried:** 2,000 joined tips of full length, from 100 members. It opened in 9 s on a busy machine, the undo took 19 ms and the mark 50 ms, and the 100 shares added up to $500.
- **Odd input:** NUL, a byte order mark, emoji, HTML, huge prices, links that disguise their host, rewards such as "1,50", bad addresses, and searches with accents and curly quotes.
- **Other things:** two tip forms open at once, a poster hidden while it's being edited, a photo replaced 90 times, and staff inviting or withdrawing someone who has joined or who outranks them.

Not tried: guessing payment details from the lengths of compressed answers, which README.md lists as a limit.

## 2027-01-08, again, at 7b786d2
This looked where the review above didn't. The code is the same, so its two bugs stand. All of it was tried on the built server and in Chromium.

### Bugs
Neither changes what's saved as owed.

**1. One member can use up another's saves for the day, while the other only looks at the News screen.**
- **Input:** Ann has made two saves today: a poster of her own, and a tip on Mal's. She leaves the News screen showing, and presses nothing. Mal's script calls off and reopens his poster about 2,000 times, four times a second, which takes nine minutes and fits in his own limit.
- **Right answer:** Ann can still post, tip, mark and pay. NOTES.md's limit is 2,000 changes for each account, and she has made two. No owner would want one member to be able to lock another out.
- **What it did:** her page spent one of her saves on marking each item as read. After that, putting up a poster, marking the tip that worked and saying how to pay her were all refused, also after a restart. The page says "There have been too many tries. Please wait a while", though the limit is for 24 hours. The same run reached an admin who had a tip there and News showing. They had one save left, and could then neither hide a poster nor disable anyone.

**2. On a phone, a share's amount is broken in the middle of the number.** This one is only how it looks.
- **Input:** a $50 poster, where Cy's tip builds on Bo's. On a screen 360 pixels wide, Ann presses "This one worked", and then confirms.
- **Right answer:** each share reads "$25.00", on one line. Showing what's owed is what SPEC.md asks of this screen.
- **What it did:** the dialog and "What you owe" both show "$25.0" with "0" under it. Shares of $250.00 break at a width of 390 too. At 320 they read "$25" over "0.00", and even $5.00 breaks. It depends on the font: this was DejaVu Serif, which the page asks for, and in the narrower Liberation Serif $250.00 fits at 390.

### For the owner to decide
Each of these was tried. README.md or NOTES.md allows it, or doesn't say, but it could hurt someone.
- **Payment details can be guessed from compressed lengths,** as README.md warns. Ann owes Bo and Mal, and Bo's details are "Zelle" and a phone number. Mal changed his own details 800 times, and the length of Ann's ledger after each gave 8 of Bo's 10 digits. The script asked for her ledger itself, where Mal would have to watch her network.
- **A found poster's photo can never be taken down by its seeker.** Once Ann has marked a tip, her request to remove it is refused, and any member can still fetch it. If it shows her home, all that she can do is ask staff to hide the poster, which also takes the find off her finders' records.
- **Punctuation in a search hides posters.** With "Green lamp shade" on the board, `lamp green` finds it, but `shade, green` and `"lamp shade"` find nothing.
- **A share can be $0.00, and is treated as a debt.** With 101 people on a $1 trail, the last tipster gets the whole dollar, as SPEC.md says. The others are told "owes you $0.00", the seeker is shown their payment details, and each counts as an unpaid share in her record until its payee confirms it.
- **Look-alike letters work on "Admin" too.** Strangers joined as "Admin" with a Cyrillic "А", as "bo" with a Cyrillic "о", and as "Admin 2".

### What else was tried, with no bug found
- **Payments:** a double click on "I've sent it" as the rows move, "I got it" while a new share moves its row or pushes it off the page, a ledger of 102 shares, and payment details of nearly full length.
- **Accounts:** an invitation from its mail to signing in, its link used twice, joining again with a member's, a disabled or an invited address, and ADMIN_EMAIL set to a member's. Staff demoted with a hidden tip and the list of people on screen, someone disabled while typing and another signing in there, and signing out in a second tab.
- **Tips:** prices such as "1,299" and "12,50" in American and German browsers, clearing a price and a link, a reload while typing, and a tip hidden while it's being edited.
- **Photos:** a rotated one, pure noise, 48 megapixels, 9,000 by 2, one pixel, WebP, SVG, and files that are cut short, empty or text. Fetching one as a visitor, and once its poster is hidden.
- **The board:** fast typing and Back in a search, Japanese, and bad values in the address. With 20,000 posters of full length, a search for 100 words took 0.6 s.
- **Long text** at widths of 360 and 1,280. Only a seeker's name of 100 letters with no space ran off the page, on their found poster.
- **Saved data:** a kill while eight members were tipping lost none of the 617 tips that had been answered. The data opens through a link, and a file that's cut short stops the start with a clear message.
