# Wanted, With a Reward

This is a wanted board for hard-to-find things. A seeker puts up a poster with a reward of $1 to $500, and other members add tips. A tip is either fresh or builds on up to three earlier ones, so a vague lead can grow into a shop and a price. When the seeker marks the tip that worked, they can credit up to three leads that it left out. The app draws the trail back through all of those, splits the reward among the people on it, and keeps track of who has been paid. It moves no money itself.

[SPEC.md](SPEC.md) is the owner's brief, and [NOTES.md](NOTES.md) has the rest of the rules.

## Trying it

You need Stet, and Node 22.15 or later. Run this in the project's folder, wait for the line `Open http://127.0.0.1:8081`, and open that address.

    stet run --watch

It needs no settings, and saves what you do in data/. In this example you play four members. Tabs of one browser share a sign-in, so to change member, choose **Sign out** from the menu at the top right. To have two on screen at once, use a private window or another browser for the second.

1. **Join as Ann.** Press **Create an account**. Enter `ann@example.com`, the name `Ann` and the password `a-password`, and press **Join**. No mail is sent, and her code is printed in the terminal instead. Type it into **Code**, and press **Join** again. Yours will differ from this one:

       mail: not sent, to "ann@example.com": "Your code to join"
       mail:   xpmi-2r42-33ki

2. **Put up a poster.** Press **Put up a poster**. Ask for a `Green lamp shade`, enter a reward of `10`, and press **Put it up**.
3. **Add three tips.** For each row below, sign out, join as that member in the same way, and open the poster from the board. Press the button, write the tip, and press **Send tip**. The form shows who would get what if that tip worked.

   | Name | Email | Button | Tip |
   |-|-|-|-|
   | `Bo` | `bo@example.com` | **Add a fresh tip** | `Try the Sunday market` |
   | `Cy` | `cy@example.com` | **Build on this**, on tip 1 | `Ask near the gate` |
   | `Di` | `di@example.com` | **Build on this**, on tip 2 | `Stall 4 has one for $24` |

4. **Mark the tip that worked.** Sign out, sign in as Ann, and open the poster. Press **This one worked** on tip 3. She sees the trail and the shares before she confirms. Press **Yes, I found it**.

The poster now shows the winning trail of tips 1, 2 and 3. Ann owes **Bo $3.33, Cy $3.33 and Di $3.34**, since the leftover cent goes to the last tipster. **Settle up** leads to her Rewards screen, where she ticks off each share as she sends it. Each finder confirms on their own Rewards screen that it arrived.

To have someone in charge, set ADMIN_EMAIL and ADMIN_PASSWORD before you start it. Admins give roles, and can demote or disable each other. Staff hide spam, and invite and disable members.

## What's proved and what's tested

These two commands run the proofs and the tests. Some of the tests need Chromium.

    stet prove --thorough
    stet test --thorough --scripts

The proofs say what can't go wrong when a request is accepted. They're about calls that return, and they take Stet's store and sign-in on trust. They cover every change that this server can make, but not the rows that another release saved. It's only tested that an allowed request is accepted, who counts as staff, and that the page shows what it's sent and sends what it showed.

### The brief's three rules are proved

1. **The reward is split equally among the different people on the winning trail.** The trail has the marked tip, the credited tips and all that they build on, and nothing else. Each member on it gets one share, and nobody else gets any. The leftover cents go to the marked tip's author, and the shares add up to exactly the reward. Those are the shares that are saved and sent to the poster's screen, and they never change. That each has the right name beside it is only tested.
2. **A tip can't be edited after someone builds on it.** It can't be retracted then either.
3. **The reward can't shrink once there are tips,** even by undoing an edit.

### These are proved too

- **Requests.** A tip is saved as building on just the tips that its request names, and a find with just the winner, credits and reward that its request names. A request to build on, credit or reply to a tip is refused unless it gives that tip's current words and the date of its last edit. That the winner's words are the ones that the seeker read is only tested.
- **Trails.** No poster or tip is deleted, and a tip keeps its author and what it builds on. It builds on at most three different earlier tips, and a find credits at most three from off the winner's own trail. No tip on a winning trail was added after the winner got its final words, though a credited one may have been reworded later. If an earlier release saved the winner's last edit, all that's proved is that each credited tip has a lower number, or a date before that edit.
- **Who may act.** No account posts as another, or tips on its own poster. Only its author edits a tip, and only its seeker changes a poster or replies to its tips. The exception is hiding or showing either, which only staff can do, and never to their own tips or on their own posters. Nobody both hides a tip and adds one on the same poster.
- **What's closed.** A poster that's found, called off or hidden takes no tips, replies or edits, and can't be marked found. A retracted or hidden tip can't be edited, replied to, built on, credited or marked. A poster takes no new tips while its seeker is on the saved list of disabled accounts. Keeping that list in step with the accounts is only tested.
- **Edits.** Rewording a poster or a tip, or changing a reward, marks it as edited for good. Editing a tip also labels its reply until the seeker clears that. Only the seeker can undo a poster's last edit, just once, and that puts back exactly what the edit replaced. That an out-of-date screen can't undo a newer edit is only tested.
- **Payments.** One is only recorded for someone who has a share. Only the seeker says that it was sent, and only its payee that it arrived, which is final. Only you can change how you're paid.
- **Names and news.** No account is given another's name, but which names count as the same is only tested. News names the member who acted, and only you can mark yours as read.

src/rules.stet has a few smaller ones, such as that tips are numbered with no gaps. Two proofs rest on a check that's made on every call: that a tip builds only on earlier ones, and that whoever hides something is the user that the change is made for. That only staff can set someone else's name is checked at every change, and isn't proved.

### Privacy is proved for queries

A query is a request that only reads. These proofs cover those listed in src/privacy.stet, which today is all but the staff's list of people and the two that tell you your role. They don't cover timing, the length of a compressed answer, or what the answer to a request that saves gives away.

- How you're paid makes no difference to any query, except for you and a seeker who owes you a share that you haven't yet received.
- A hidden tip's words and its reply make no difference to any query but the board's, unless the reader is staff and it isn't their own poster. The board and its search are only tested.
- What a poster's last edit replaced makes no difference to any query, except for its seeker. That it's never copied anywhere else is only tested.
- A hidden poster's screen and photo go only to its seeker and staff. Nobody else gets its card on the board, or its title in their news or ledger. That it affects no other part of an answer, such as a track record, is only tested.
- Your news has only your own notices, and your ledger only the saved shares that you owe or are owed. It's only tested that none is left out, and that the name and payment details beside a share are the right person's.

### The rest is only tested

- Generated lives of a poster are compared with a plain model of the rules, which shows that what's allowed is accepted.
- A scene is played twice with a different secret, and what outsiders are sent is compared. The secrets are an email address, payment details, hidden or replaced words, how a hidden search ended, and how much news you've read.
- Scenes have people act at once, and try lost replies, restarts and disk faults. Others cover the example above, visitors, limits, search, news, track records and what each screen shows.
- Generated maps are checked for strings that run through a pin or seem to join.
- The scripts in test/ run the built server. They open the data of four earlier releases. In Chromium they check photos, crossings on the map, a trail of 200 tips, a flood of news, text that runs from right to left, and amounts on narrow screens.

## Known limits

- One person can have several accounts, since anyone can join, and bo+1@ and bo+2@ count as different addresses. So they can take several shares, tip on their own poster, or multiply the daily limits. Thousands of tips make a poster slow to open, and tens of thousands of long posters make a search take seconds. Staff can disable such accounts, and share/joining.stet can make the board invitation only.
- Look-alike letters can still fool people. "Bo" with a Cyrillic "о", or "AI" beside "Al", counts as a different name, and so does one with an accent that's hard to see. Only "Admin" itself is reserved, so a member can be "Admin 2" if no admin is.
- Staff who compete can still read a tip that other staff hid. So one could hide a tip, and another post its words. Staff who have a tip on a poster can also still disable a rival.
- A seeker can reword a poster with no news to its tipsters, or read the tips and call it off.
- An undo is refused whole if it would shrink the reward of a poster with tips, so those words can't be got back.
- A found poster's photo can't be taken down by its seeker.
- A share can be $0.00, and is listed like any other.
- A seeker can credit any early tip, even an empty one or one that was reworded after the winner, and so shrink the others' shares. Every member can see whom they credited.
- Answers are compressed, so a payee who can watch a seeker's network can use their lengths to test guesses at another payee's payment details.

## Finding your way

The server is in src/, the page is in site/src/, and share/ has what both use. Start at src/state.stet, which says what's saved. Then read src/rules.stet for how that may change, and src/access.stet for who may do what. [AGENTS.md](AGENTS.md) says where new code and tests go.

The page uses Stet's look, data tables, tabs, dialogs, menus, toasts, tooltips, uploads, icons, zoomable pictures, and MultiSelect for choosing tips. It leaves out these parts:
- **tree_view,** for the tips. Its rows are labels to select, and a tip is a paragraph with links and a form.
- **zoomable,** for the map of trails. It starts by fitting the whole picture, which would make a long trail's pins too small to press, so the map scrolls.
- **combobox,** for the category. There are only seven, so a plain select does.

## Putting it online
Stet's pages are experimental, and `stet doc KNOWN.pages` lists their known bugs.

For a hosting service, run `stet release --verify --target x86_64-linux-gnu` and then `stet deploy docker`, which adds a Dockerfile and out/backup. Ship everything in out/, and give it these settings. `stet doc DEPLOY BACKUPS` has the rest.
- HOST=0.0.0.0 serves other machines, and PORT is 8080 by default. HOSTS lists the names that people call it by, separated by commas, such as notes.example.com or a router's nas.lan or nas.fritz.box. The server refuses any other, apart from an address or a local name such as localhost.
- STET_BEHIND_PROXY=https says that a proxy in front of it handles TLS. With no proxy, as on a local network, set it to `none`. Passwords and cookies then travel unencrypted.
- DATA is the folder that it saves in, which has to be on a disk that lasts. After the first start, set DATA_THERE=1, so that it won't start empty if that disk is missing. Back it up with `out/backup --from FOLDER --to NEW_FOLDER`, and never with cp. Do that before an upgrade too, since an earlier release may refuse what a later one has saved.
- ADMIN_EMAIL and ADMIN_PASSWORD add an admin. Use an address that's yours, since its mail can reset the password. If no admin can sign in, a new address adds another.
- SMTP is the mail relay's HOST:PORT, and SMTP_LOGIN is user:password@HOST if it needs a login. MAIL_FROM is the sender's address, and SITE_URL is where a mail's links lead. To print the mail instead, as `stet run` does, set SMTP=log.
