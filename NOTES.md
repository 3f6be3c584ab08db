# Notes

## Open questions
None.

## Rules that always hold

### Who may see and do what
- A visitor can join or sign in, and sees nothing of the board.
- No new account gets a name that another has, even when two people join at once. No invisible character gets anyone a name that's taken.
- A member can read the board, put up posters, and add tips to other people's. On their own they reply instead, which earns nothing.
- Only its seeker can edit a poster, call it off, reply to its tips, or mark the tip that worked.
- Only its seeker can undo a poster's edit, or be sent the words that it replaced.
- Only its author can edit or retract a tip. Nobody can post from someone else's account.
- Staff can hide other people's posters and tips, and show them again. They can't reword them, or change what's owed.
- Nobody both hides a tip and adds a tip on the same poster, in either order.
- How you'd like to be paid is seen only by you, and by a seeker who owes you a share that you haven't yet received. Staff can't see it.
- Your news is seen only by you, and your email address only by staff.
- Nothing that other people do uses up your saves.
- What a member types never changes how the app's own words and amounts read.

### Posters
- An undo puts back exactly what the last edit changed, or else changes nothing.

### Tips
- A tip is fresh, or builds on up to three different earlier tips on the same poster. Who wrote it, when, and what it builds on never change. Once it's edited, it always says so.
- A tip can't be edited or retracted once any tip builds on it, alone or among others, even one by its own author.
- Tips are added and edited only while the poster is open.
- A reply is never shown beside a tip that has changed since, without the mark "Replied before this tip was edited".
- No poster or tip is ever deleted, so a trail always leads back to its start.

### Rewards
- The reward can't shrink once the poster has a tip, even one that has been retracted or hidden. That goes for an undo too.
- The winning trail is the tip that worked, the tips that the seeker credited, and all that they build on, however far back.
- No tip on a winning trail was posted after the winner got its final words.
- The reward is split equally among the different people on the winning trail. Several tips on it, or several ways to one, still earn one share.
- Leftover cents go to the author of the tip that worked, even if a credited tip has a higher number.
- The shares add up to exactly the reward, and nobody off the trail gets any. They're the ones that the seeker saw when confirming.
- Once a tip is marked, the reward, the credits, the winning trail and the shares never change.
- A payment is only recorded for someone who has a share. Only the seeker can say that it was sent, and only the person it's owed to can say that it arrived.

## Other rules
- A reward is from $1 to $500. The app shows what's owed, in US dollars, and people pay each other however they like.
- Every amount that the app shows is whole, on one line and not cut off, at any width from 320 pixels. A tip's price that's too long for its line is drawn smaller.
- Each account counts as a different person.
- Joining or inviting is refused if another account has the name, even an invited or disabled one, or if it's "Admin". Withdrawing an invitation frees its name.
- Only visible letters, digits and their accents or vowel signs tell names apart, in any script. Case, spaces, punctuation, symbols and everything else make no difference. That includes signs such as ² and ½, and an accent that isn't on a letter or a digit.
- A name with no visible letter or digit is refused, for joining and inviting alike, and before any code is mailed. The form says why.
- Characters that only set the direction of text have no effect in a name, wherever it's shown, even in one that's already saved. In anything else that's typed they can reorder that text, and nothing around it. Hebrew and Arabic read from right to left.
- Someone who is joining only gets their name, or learns that it's taken, when they bring their code. The same code then works for another name.
- An admin added by ADMIN_EMAIL gets the first of "Admin", "Admin 2" and so on that nobody has.
- Names can't be changed, except by inviting someone again before they've accepted. An account keeps its name even if that now clashes or would be refused, and can be invited again under it.
- A seeker sees the trail and the shares before they confirm which tip worked.
- A seeker can call off a search even once it has tips, and then owes nothing. The poster stays readable.
- A seeker can edit an open poster, which then says so unless only its photo changed, and can reopen one that they called off.
- Whenever a poster can be edited, its seeker is offered an undo of its last edit, once, with no redo and no time limit. That puts back the title, description, category, area and reward, and leaves the photo. A save that changes nothing isn't an edit, and nor is a change of photo. An edit from before there were undos can't be undone.
- After an undo, the poster says that it was edited at the time of the undo. If that raised the reward, the tipsters get the usual news.
- If the last edit raised the reward and the poster now has a tip, the undo is still offered, but is refused whole and says why. The words aren't put back without the reward.
- An undo is refused if the poster has been edited since what the screen shows, even back to the same words. Once the screen shows the newer edit, one press undoes that.
- The words that an edit replaced stay on the server until the next edit or the undo, and its data files and backups may have them for longer. No screen shows them, and no search finds them.
- When marking the winner, a seeker may credit up to three different tips that aren't on its own trail. One may lie behind another. Nothing is credited unless they pick it, and every member then sees "Credited by the seeker" on it.
- A credited tip has a lower number than the winner, or was posted before the winner was last edited. Saving a tip unchanged isn't an edit. For an edit from before there were credits, the dates decide, and the same millisecond is too late.
- A mark is refused once if a credited tip was edited after it was picked, even if the edit was undone.
- One of the tips that a tip builds on may lie behind another. Each of their authors, apart from the writer, gets one item of news.
- A tip's form shows who would get what if it worked.
- A tip is refused once if the reward was lowered while it was being written, or a tip that it builds on was edited after it was chosen, even if the edit was undone. Its writer keeps their words and choices.
- A tip that's retracted or hidden after it was chosen, to build on or to credit, stays chosen. The new tip or the mark is refused until it's taken off, or staff show it again.
- The list shows each tip once, under the highest-numbered tip that it builds on, and names all that it builds on.
- The map has a string from each tip to each that it builds on, and a dashed one for each credit. No string runs through another tip's pin. Where two strings cross, one is seen to pass under the other. Picking a pin lights its whole trail, and nothing else.
- The map opens scrolled to the pin whose shares are under it, or to the winner's once it's found. That doesn't move the rest of the page. A map that's already open moves to the winner when one is marked, but not for a new tip.
- A winning trail is listed in order of number, with the winner last. It never suggests that a tip built on one that it didn't.
- Once a tip is retracted, the app never shows its words again, though the server's data files and backups may still have them. Nobody can then build on it, credit it or mark it.
- A member can put up at most 50 posters in a day, which ends at midnight UTC, and add at most 20 tips to one poster.
- An account can save at most 2,000 changes of any kind in 24 hours. It can still read and sign in after that.
- The seeker can mark a tip in the middle of a thread. The trail ends there, and the tips that build on it earn nothing.
- Every member can see a found poster's shares, and whether each is owed, sent or received. Either side can put a sent share back to owed. Received is final.
- A seeker's reply says that a tip is getting warm, is a dead end, or that they aren't sure. It doesn't lock the tip, or stop it from winning. Whoever can't read a hidden or retracted tip can't read its reply either.
- Changing any part of a tip marks its reply, which is then not highlighted as warm, and the seeker gets news when the mark appears. Only a new reply clears it, even one in the same words, though the tipster only gets news of one that differs. A reply from before there were marks has one if its tip was ever edited.
- A reply is refused once if its tip was edited while it was being written, even if the edit was undone.
- The board's search looks for every word in a poster's title, description and area, and ignores what's typed after 400 bytes. A poster that's called off is listed only for its seeker and its tipsters.
- At either end of a typed word, that search ignores commas, full stops, colons, semicolons, question and exclamation marks, brackets, and straight or curly quotes. A word with nothing left is ignored. Inside a word they count, and so does every other character, including < and >. Quotes don't make a phrase.
- News is shown in the app, and isn't mailed. Opening the News screen marks it all as read, which is one save if any was unread. An item that arrives while it's showing is marked "New", and stays unread until News is opened again or an item is pressed. Each member keeps 100 items. To make room, the oldest read one goes, or else the oldest from whoever has sent the most.
- While its seeker is disabled, an open poster leaves the board's open section, takes no new tips, and says that its seeker is away. It can still be read, and its tipsters still find it under My tips, and can edit or retract theirs. It doesn't count as called off, and enabling the seeker brings it back.
- A hidden poster is seen only by its seeker and by staff, and takes no tips or edits. Shares that were already owed on it still are.
- A hidden poster is left out of track records, so that staff can undo a sham find. Until it's shown again, its honest finders lose their credit too, and its seeker's unpaid shares leave their record.
- A hidden tip is read only by staff, and not by them on their own posters. It can't be edited, retracted, replied to, built on, credited or marked. If it's on a winning trail all the same, its author gets their share.
- Staff may compete for a reward. They can't hide or show anything on their own posters, or any tip on a poster where they have one, even a retracted or hidden one.
- Whoever hides a tip can never add one to that poster, even after showing it again or ceasing to be staff, and even if other staff had just hidden it too. The page warns them first. Showing a tip or hiding a whole poster bars nobody, and nor does a tip that was hidden before there was this rule.
- A poster has at most one photo, which the page redraws as a JPEG of up to 1,200 pixels a side, without its location. The server refuses any other format or size. A member can have 1,000 photos, of 100 MB in all.
- A poster shows its seeker's record: how many things they've found, how many shares their payees have confirmed, and how many searches with tips they've called off.
- The top 25 finders are ranked by winning trails, and then by what they've earned, whether or not it has been paid.
