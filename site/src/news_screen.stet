// What others have done with a member's posters, tips and shares.
import avatar { Avatar }
import widgets/relative_time { RelativeTime }
import ../../src/news { Item }
import ./layout
import ./layout { Shell }
import ./typed_text { Typed }
import ./wording { dollars }

view NewsScreen() at "/news" in Shell {
  live items = await Server.news.list()
  live unread_ids = @items.filter(item => not item.is_read).map(item => item.id)

  // An item is highlighted until the person leaves, even once it's marked as read.
  var new_ids = List<Text>()

  task highlight {
    restart on @unread_ids

    @new_ids = @items.filter(it => not it.is_read or @new_ids.has(it.id)).map(it => it.id)
  }

  // This spends one of the reader's saves, so it follows only what they do, and never new items.
  fn mark_read() {
    if @unread_ids.first() is some(newest_id) { Server.news.mark_read(newest_id) }
  }

  task read_on_opening {
    restart on layout.news_presses

    mark_read()
  }

  <title>"News"</title>
  <main class="flow narrow">
    <h1>"News"</h1>
    if @items.is_empty() {
      <p class="empty">
        "You'll hear here when someone gives you a tip, builds on yours or pays you."
      </p>
    }
    <ul class="news">
      for item in @items {
        <li class.new={@new_ids.has(item.id)}>
          <Avatar name={item.actor}/>
          <div>
            <a href={address_of(item)} on.click={mark_read()}>
              <Typed text={item.actor}/>" {what_happened(item)}"
            </a>
            <span class="small-print">
              <Typed text={item.title}/>" · " <RelativeTime at={item.at} is_past/>
            </span>
          </div>
          if @new_ids.has(item.id) { <span class="badge primary">"New"</span> }
        </li>
      }
    </ul>
  </main>
}

fn what_happened(item: Item) -> Text {
  match item.event {
    :tipped(_) => "gave you a tip"
    :built_on(_) => "built on your tip"
    :replied(_) => "replied to your tip"
    :edited_after_reply(_) => "edited a tip after you replied to it"
    :raised(reward) => "raised the reward to {dollars(reward)}"
    :called_off => "called off the search"
    :reopened => "reopened the search"
    :won(share) => "found it, and owes you {dollars(share)}"
    :missed => "found it, but your tips weren't on the winning trail"
    :payment(:sent) => "has sent your share"
    :payment(:received) => "has received their share"
    :payment(:owed) => "says that a share is still owed"
  }
}

fn address_of(item: Item) -> Href {
  match item.event {
    :tipped(number) | :built_on(number) | :replied(number) | :edited_after_reply(number) =>
      "/posters/{item.poster_id}#tip-{number}"
    :payment(_) => "/rewards"
    else => "/posters/{item.poster_id}"
  }
}
