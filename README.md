# Wanted, With a Reward

A wanted board for hard-to-find things. A seeker puts up a poster with a small reward, and members add tips, either fresh or building on each other's. When the seeker marks the tip that worked, the app draws the trail back to its start, splits the reward among the people on it, and keeps track of who has been paid. It moves no money itself.

[NOTES.md](NOTES.md) has the rules, and what was decided where [the brief](SPEC.md) is silent.

## Starting it

    stet run --watch    # serves it at http://127.0.0.1:8081, and needs Node 22.15 or later
    stet prove --thorough
    stet test --thorough --scripts    # some of these need Chromium

It needs no settings and no data. Anyone can join, with a code that's mailed to them. `stet run` prints the mail, and so does a built server if you set SMTP=log.

To have someone in charge, set ADMIN_EMAIL and ADMIN_PASSWORD. Admins give roles, and can demote or disable each other. Staff hide spam, and invite and disable members.

## What's proved

For every trail and reward (share/trail.stet, share/split.stet, and `shares_along` in src/state.stet):
- A trail runs from a fresh tip to the one that's marked, and each tip on it builds on the one before.
- Each different member on it gets one share, and nobody else gets any. The shares are equal, apart from the leftover cents, which go to the last tipster. They add up to exactly the reward.

For every change that the server can make (src/rules.stet):
- The reward can't shrink once there are tips, and a tip can't be edited or retracted after someone builds on it.
- The shares that are saved are the ones above. After that they never change, and nor do the winning tip and the reward.
- No poster or tip is deleted, and a tip keeps its author and what it builds on.
- Nobody posts in another's name, or adds a tip to a poster that's their own, found or called off.
- Only its author edits a tip. Only its seeker changes a poster or replies to its tips. Hiding either is the exception, which only staff can do.
- Only the seeker says that a share was sent, and only its payee that it arrived, which is final. Only you can change how you're paid.

How you're paid can be read by just two functions, in src/access.stet. One tells only you, and the other only a seeker whose share you haven't yet received. That their answers go nowhere else is only tested.

## What's only tested

Everything else. That includes that an allowed request succeeds and saves what was asked, that a poster's tips are numbered from 1 with no gaps, who may read what, the refusal of out-of-date screens, search, news, photos, and all that the page shows. Tests also cover people acting at once, lost replies, restarts and disk faults.

## Finding your way

Start at src/state.stet (what's saved), src/rules.stet (how it may change) and src/access.stet (who may do what). The other files in src/ export what the screens in site/src/ call, and share/ has what both sides use.

The page uses Stet's look, data tables, tabs, dialogs, menus, toasts, tooltips, uploads, icons and zoomable pictures. It leaves out these parts:
- **tree_view,** for the tips. Its rows are labels to select, and a tip is a paragraph with links and a form.
- **zoomable,** for the map of trails. It starts by fitting the whole picture, which would make a long trail's pins too small to press, so the map scrolls.
- **combobox,** for the category. There are only seven, so a plain select does.

## Putting it online
Stet's pages are experimental, and `stet doc KNOWN.pages` lists their known bugs.

For a hosting service, run `stet release --verify --target x86_64-linux-gnu` and then `stet deploy docker`, which adds a Dockerfile and out/backup. Ship everything in out/, and give it these settings. `stet doc DEPLOY BACKUPS` has the rest.
- HOST=0.0.0.0 serves other machines, and PORT is 8080 by default. HOSTS lists the names that people call it by, separated by commas, such as notes.example.com or a router's nas.lan or nas.fritz.box. The server refuses any other, apart from an address or a local name such as localhost.
- STET_BEHIND_PROXY=https says that a proxy in front of it handles TLS. With no proxy, as on a local network, set it to `none`. Passwords and cookies then travel unencrypted.
- DATA is the folder that it saves in, which has to be on a disk that lasts. After the first start, set DATA_THERE=1, so that it won't start empty if that disk is missing. Back it up with `out/backup --from FOLDER --to NEW_FOLDER`, and never with cp.
- ADMIN_EMAIL and ADMIN_PASSWORD add an admin. Use an address that's yours, since its mail can reset the password. If no admin can sign in, a new address adds another.
- SMTP is the mail relay's HOST:PORT, and SMTP_LOGIN is user:password@HOST if it needs a login. MAIL_FROM is the sender's address, and SITE_URL is where a mail's links lead.
