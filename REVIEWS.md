# Reviews

## 2027-01-08, at 831c0d0

### Bugs
Both were seen on the built server, by joining through the form in Chromium. Both take a name that's made on purpose. Neither changes what's saved as owed.

**1. An invisible character gets a stranger a member's name, or "Admin".**
- **Input:** "bo" is a member. Strangers join as "bo" followed by U+FFFC, by U+FFF9 or by U+2800, and as "Admin" followed by U+FFFC. Bo and each of them add a tip to one chain, and Ann marks its end.
- **Right answer:** "That name is taken", as "bo" followed by U+200B gets. NOTES.md refuses another account's name and "Admin", and says that "case, spaces and invisible characters make no difference". README.md's known limit is about look-alike letters, and these have none.
- **What it did:** all four joined. The winning trail, "What you owe" and the news show four people called "bo", and an "Admin" who isn't one. U+FFFC and U+FFF9 take up no room, so only the avatar's color may differ, and Ann can't tell which share is Bo's. Inviting accepts such names too. So does joining as U+00AD alone, which gives a tipster and a payee with no name to be seen.

**2. A name can turn the app's own words and amounts backwards, and pass as someone else's.**
- **Input:** someone joins as U+202E followed by "ob", and puts up a $10 poster. Ann adds a tip, and they raise the reward to $10.05.
- **Right answer:** Ann's news says that the reward was raised to $10.05, and doesn't seem to come from Bo. The name may be refused or shown harmlessly, but it mustn't change the words around it.
- **What it did:** her news reads "50.01$ ot drawer eht desiar bo". In a list of shares the name is drawn as plain "bo", and U+202E followed by "nimdA" as "Admin". The staff's list of people shows such an account's email address backwards.

### For the owner to decide
Each of these was tried. README.md or NOTES.md allows it, but it could hurt someone.
- **One kind of slip can't be undone.** On a poster with a tip, Ann pastes "asdf" over her description and raises $10 to $11 in the same save. "Undo last edit" is offered and always refused. The server still has her words, but she can't get them. NOTES.md lists no open question about this. Should an undo put back the words and keep the raise, or show her the words?
- **A seeker can take back part of the reward.** Ann joins again as ann+1@, tips on her own poster, and credits that tip when she marks Bo's. Bo gets $5 of the $10.
- **A credited tip can be a copy of the winner.** Bo rewords his early tip to match Cy's later one, and Ann credits it. Cy gets $50 of the $100.
- **Staff who compete have an edge.** One read a tip that the admin had hidden, and posted its words as their own. With that tip on the poster, they could still disable another member, who then couldn't tip there. No note mentions that second part.
- **A seeker can read the tips and pay nothing,** by calling off the search. It only shows in their record.
- **A poster can be reworded under its tips.** Ann replaced the title after Bo's tip, and he had no news. The poster only says "edited".

### What else was tried, with no bug found
On the built server and in Chromium, unless it says otherwise.
- **Undo:** a double click, an unchanged save of odd text before it, an edit form that was open meanwhile, a restart, and 30 races with a first tip, a second undo and a stranger's. In a scene: a lost reply, a late request and being offline.
- **The map:** where it opens by a link, an address, Back and a reload, at widths of 320, 390 and 1,280. Crossings, by eye, in the ticket's case 8 and on a denser map with three credits.
- **Shares:** the lit trail and the shares for 84 pins on random joined trails, against a separate model. A raise while the mark's dialog was open.
- **The largest poster tried:** 2,000 joined tips of full length, from 100 members. It opened in 9 s on a busy machine, the undo took 19 ms and the mark 50 ms, and the 100 shares added up to $500.
- **Odd input:** NUL, a byte order mark, emoji, HTML, huge prices, links that disguise their host, rewards such as "1,50", bad addresses, and searches with accents and curly quotes.
- **Other things:** two tip forms open at once, a poster hidden while it's being edited, a photo replaced 90 times, and staff inviting or withdrawing someone who has joined or who outranks them.

Not tried: guessing payment details from the lengths of compressed answers, which README.md lists as a limit.
