// Compares a poster's life with a plain model of the rules. A server that refused everything would
// keep every proved rule, so this checks that whatever is allowed is accepted, saved and shown.
import calls { Edit, Seen }
import server/scenarios { TestClient }
import ../share/details { Title }
import ../share/money { Reward }
import ./account { joined, signed_in }
import ./board { Search, Section }
import ./finds { Choice }
import ./main { play }
import ./moderation
import ./people { id_of, invited }
import ./posters { page_of, posted }
import ./replies { replying }
import ./seen_tips { Quote }
import ./tips { revisions }

// Ann is the seeker.
type Person = ann | bo | cy | staff | admin

fn Person.is_staff(self) -> Bool { self is :staff | :admin }

// One of the tips so far, counting back from the newest.
type Pick = Int where 0 <= it <= 3

type Picks = List<Pick> where it.size <= 4

type Action =
  | tip
  | build_on(Pick)
  | join(Picks)
  | reword(Pick)
  | retract(Pick)
  | reply(Pick)
  | mark(Pick)
  | credit(winner: Pick, credits: Picks)
  | toggle_tip(Pick)
  | toggle_poster
  | toggle_seeker
  | set_reward(Reward)
  | retitle
  | undo
  | call_off
  | reopen

// Everyone tries the action in turn, beginning with `first`, until one of them may.
data Step { action: Action, first: Person }
type Steps = List<Step> where it.size <= 16

data ModelTip {
  author: Person,
  parents: List<Int>,
  lead: Lead?,
  is_edited: Bool = false,
  seen_at_edit: List<Int> = [],  // The tips that were there when it was last edited.
  replied_to: Lead? = none,      // What the tip said at the last reply. No two leads are the same.
  is_hidden: Bool = false,
}

data Model {
  title: Title = "Lamp shade",
  reward: Reward = 10.01,
  before_edit: (Title, Reward)? = none,  // What an undo would put back.
  tips: List<ModelTip> = [],
  winner: Int? = none,
  credits: List<Int> = [],
  tip_hiders: List<Person> = [],
  is_called_off: Bool = false,
  is_seeker_disabled: Bool = false,
  is_hidden: Bool = false,
}

fn Model.number_for(self, action: Action) -> Int {
  match action {
    :build_on(pick)
      | :reword(pick)
      | :retract(pick)
      | :reply(pick)
      | :mark(pick)
      | :credit(pick, _)
      | :toggle_tip(pick) => @tips.size - pick % @tips.size
    else => 0
  }
}

fn Model.numbers_for(self, picks: Picks) -> List<Int> {
  picks.map(pick => @number_for(:build_on(pick)))
}

fn are_up_to_three(numbers: [Int]) -> Bool {
  numbers.size <= 3 and Set.of(numbers).size == numbers.size
}

fn Model.may_credit(self, winner: Int, credit: Int) -> Bool {
  is_early = credit < winner or @tips[winner - 1].seen_at_edit.has(credit)
  is_early and not @trail(winner).has(credit)
}

fn Model.allows(self, who: Person, action: Action) -> Bool {
  if who == :ann and @is_seeker_disabled { return false }
  number = @number_for(action)
  is_open = @winner is none and not @is_called_off and not @is_hidden
  tip = @tips.get(number - 1)
  is_usable = is_open and tip?.lead is not none and tip?.is_hidden == false
  is_locked = @tips.any(other => other.parents.has(number))
  may_compete = who != :ann and not @tip_hiders.has(who) and not @is_seeker_disabled
  match action {
    :tip => is_open and may_compete
    :build_on(_) => is_usable and may_compete
    :join(picks) => @allows(who, :tip)
      and are_up_to_three(@numbers_for(picks))
      and picks.all(pick => @allows(who, :build_on(pick)))
    :reword(_) | :retract(_) => is_usable and tip?.author == who and not is_locked
    :reply(_) | :mark(_) => is_usable and who == :ann
    :credit(winner, picks) => @allows(who, :mark(winner))
      and are_up_to_three(@numbers_for(picks))
      and picks.all(pick => @allows(who, :mark(pick)))
      and @numbers_for(picks).all(credit => @may_credit(number, credit))
    :toggle_tip(_) => who.is_staff() and @tips.all(other => other.author != who)
    :toggle_poster | :toggle_seeker => who.is_staff()
    :set_reward(reward) => is_open and who == :ann and (reward >= @reward or @tips.is_empty())
    :undo => @before_edit is some((_, reward)) and @allows(who, :set_reward(reward))
    :retitle | :call_off => is_open and who == :ann
    :reopen => @is_called_off and not @is_hidden and who == :ann
  }
}

fn Model.apply(edit self, who: Person, action: Action, lead: Lead) {
  number = @number_for(action)
  match action {
    :tip => @tips.push(ModelTip { author: who, parents: [], lead })
    :build_on(_) => @tips.push(ModelTip { author: who, parents: [number], lead })
    :join(picks) => @tips.push(ModelTip { author: who, parents: @numbers_for(picks), lead })
    :reword(_) => {
      seen_at_edit = List.filled_by(@tips.size, i => Int(i + 1))
      @tips[number - 1] = ModelTip { ..@tips[number - 1], lead, is_edited: true, seen_at_edit }
    }
    :retract(_) => @tips[number - 1].lead = none
    :reply(_) => @tips[number - 1].replied_to = @tips[number - 1].lead
    :mark(_) => @winner = number
    :credit(_, picks) => {
      @winner = number
      @credits = @numbers_for(picks)
    }
    :toggle_tip(_) => {
      @tips[number - 1].is_hidden = not @tips[number - 1].is_hidden
      if @tips[number - 1].is_hidden { @tip_hiders.push(who) }
    }
    :toggle_poster => @is_hidden = not @is_hidden
    :toggle_seeker => @is_seeker_disabled = not @is_seeker_disabled
    :set_reward(reward) => @save(copy @title, reward)
    :retitle => @save(lead.text, @reward)
    :undo => {
      (title, reward) = @before_edit.take() else never
      @title = title
      @reward = reward
    }
    :call_off => @is_called_off = true
    :reopen => @is_called_off = false
  }
}

fn Model.save(edit self, take title: Title, reward: Reward) {
  if title != @title or reward != @reward { @before_edit = (@title, @reward) }
  @title = title
  @reward = reward
}

// A tip and all that it builds on, once for each way that leads there.
fn Model.trail(self, number: Int) -> List<Int> {
  @tips[number - 1].parents.flat_map(parent => @trail(parent)) + [number]
}

// Each payee's name and cents, in order of name.
fn Model.shares(self) -> List<Text> {
  winner = @winner else return []
  trail = @trail(winner) + @credits.flat_map(credit => @trail(credit))
  people = Set.of(trail.map(number => @tips[number - 1].author))
  shares = Person.all.filter(person => people.has(person)).map(person => {
    leftover = if person == @tips[winner - 1].author { @reward.units % people.size } else { 0 }
    Text("{person.name} {@reward.units / people.size + leftover}")
  })

  shares.sorted()
}

// Sends the action as a screen that's up to date would.
fn send(members: [TestClient], who: Person, id: Str, model: Model, action: Action, lead: Lead) {
  (member, staff) = (members[Int(who)], members[Int(Person.staff)])
  (number, reward) = (model.number_for(action), model.reward)
  tip = model.tips.get(number - 1)
  quote = Quote { number, lead: tip?.lead }
  seen = Details { title: model.title, reward }
  match action {
    :tip => _ = member.send(Server.tips.add(id, reward, [], lead))
    :build_on(_) =>
      _ = member.send(Server.tips.add(id, reward, revisions(staff, id, [number]), lead))
    :join(picks) => {
      building_on = revisions(staff, id, model.numbers_for(picks))
      _ = member.send(Server.tips.add(id, reward, building_on, lead))
    }
    :reword(_) =>
      _ = member.send(Server.tips.update(id, number, Edit.of(quote.lead else lead, lead)))
    :retract(_) => member.send(Server.tips.retract(id, Seen.of(quote)))
    :reply(_) => _ = member.send(replying(staff, id, number))
    :mark(_) => member.send(Server.finds.mark(id, Seen.of(Choice { tip: quote, reward }), [], ""))
    :credit(_, picks) => {
      credited = revisions(staff, id, model.numbers_for(picks))
      member.send(Server.finds.mark(id, Seen.of(Choice { tip: quote, reward }), credited, ""))
    }
    :toggle_tip(_) =>
      member.send(Server.moderation.set_tip_hidden(id, number, tip?.is_hidden == false))
    :toggle_poster => member.send(Server.moderation.set_poster_hidden(id, not model.is_hidden))
    :toggle_seeker => {
      ann_id = id_of(staff, "ann")
      member.send(Server.people.set_disabled(ann_id, not model.is_seeker_disabled))
    }
    :set_reward(wanted) =>
      _ = member.send(Server.posters.update(id, Edit.of(seen, Details { ..seen, reward: wanted })))
    :retitle => {
      change = Edit.of(seen, Details { ..seen, title: lead.text })
      _ = member.send(Server.posters.update(id, change))
    }
    :undo => {
      ann = members[Int(Person.ann)]
      offered = if model.is_seeker_disabled { none } else { page_of(ann, id).edit_to_undo }
      member.send(Server.posters.undo_edit(id, Seen.of(offered else "a guess")))
    }
    :call_off => member.send(Server.posters.call_off(id))
    :reopen => member.send(Server.posters.reopen(id))
  }
}

fn is_listed(member: TestClient, section: Section) -> Bool {
  not member.send(Server.board.list(Search { section })).cards.is_empty()
}

fn expect_page(member: TestClient, who: Person, id: Str, model: Model) {
  if model.is_seeker_disabled and who == :ann {
    expect page_of(member, id) fails e and e.kind is :signed_out
    return
  }

  if model.is_hidden and who is :bo | :cy {
    expect page_of(member, id) fails e and e.kind is :forbidden
    return
  }

  // Bo is never barred, so the poster is wanted just while he could add a tip.
  expect is_listed(member, :open) == model.allows(:bo, :tip)
  expect is_listed(member, :helping) == model.tips.any(tip => tip.author == who)

  page = page_of(member, id)
  expect page.details.reward == model.reward and page.find?.tip == model.winner
  expect page.details.title == model.title
  expect (page.edit_to_undo is not none)
    == (model.before_edit is not none and model.allows(who, :retitle))
  expect page.may_add_tip == model.allows(who, :tip)
  expect page.may_manage == model.allows(who, :call_off)
  expect page.may_reopen == model.allows(who, :reopen)
  expect page.tips.size == model.tips.size
  for i, shown in page.tips {
    tip = model.tips[i]
    expect shown.number == i + 1
      and shown.author.lower_ascii() == tip.author.name
      and shown.parents == tip.parents
    expect shown.lead == if tip.is_hidden and not who.is_staff() { none } else { tip.lead }
    expect (shown.edited_at is not none) == tip.is_edited
    expect (shown.reply is not none) == (tip.replied_to is not none and shown.lead is not none)
    expect shown.is_reply_outdated == (shown.reply is not none and tip.replied_to != tip.lead)
  }

  // The page offers just what would be accepted.
  for pick in 0..min(page.tips.size, 4) {
    offered = page.tips[page.tips.size - 1 - pick].actions
    expect offered.has(:build_on) == model.allows(who, :build_on(pick))
    expect offered.has(:change) == model.allows(who, :reword(pick))
    expect offered.has(:judge) == model.allows(who, :reply(pick))
    expect offered.has(:moderate) == model.allows(who, :toggle_tip(pick))
  }

  if page.find is some(find) {
    expect find.credits == model.credits
    expect find.shares.map(it => Text("{it.name.lower_ascii()} {it.amount.units}")).sorted()
      == model.shares()
  }
}

test "a poster does just what a plain model of the rules does" (
  reward: Reward,
  trail: [Person; 3],
  later: Steps,
) with scenarios {
  set_time_limit(2m)

  // It begins with an edit and a trail of three tips, since generated steps would seldom build one.
  opening = [Step { action: :set_reward(reward), first: :ann }] + List.filled_by(3, i => Step {
    action: if i == 0 { :tip } else { :build_on(0) },
    first: trail[i],
  })

  play(() => {
    var members = [
      joined("ann"),
      joined("bo"),
      joined("cy"),
      invited("staff", :staff).0,
      signed_in("admin"),
    ]
    var model = Model {}
    id = posted(members[0], reward: model.reward)
    for i, step in opening + later {
      lead = Lead { text: "Lead {i}" }
      for turn in 0..members.size {
        who = Person.all[(Int(step.first) + turn) % members.size]
        if model.allows(who, step.action) {
          send(members, who, id, model, step.action, lead)
          model.apply(who, step.action, lead)
          if step.action is :toggle_seeker and not model.is_seeker_disabled {
            members[0] = signed_in("ann")
          }

          break
        }

        is_signed_out = who == :ann and model.is_seeker_disabled
        expect send(members, who, id, model, step.action, lead) fails e
          and if is_signed_out { e.kind is :signed_out } else { e.kind is :forbidden | :invalid }
      }

      for who in Person.all { expect_page(members[Int(who)], who, id, model) }
    }
  })
}
