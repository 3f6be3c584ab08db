// What others have done with a member's posters, tips and shares.
import avatar { Avatar }
import widgets/relative_time { RelativeTime }
import ../../src/news { Item }
import ./layout { Shell }
import ./wording { dollars }

view NewsScreen() at "/news" in Shell {
  live items = await Server.news.list()
  live unread_ids = @items.filter(item => not item.is_read).map(item => item.id)

  // Showing an item marks it as read, but it's highlighted until the person leaves.
  var new_ids = List<Text>()

  task mark_read {
    restart on @unread_ids

    newest_id = @unread_ids.first() else return
    @new_ids += @unread_ids
    Server.news.mark_read(newest_id)
  }

  <title>"News"</title>
  <main class="flow narrow">
    <h1>"News"</h1>
    if @items.is_empty() {
      <p class="empty">
        "You'll hear here when someone gives you a tip, builds on yours or pays you."
      </p>
    }
    <ul class="news">
      for item in @items {
        <li class.new={@new_ids.has(item.id)}>
          <Avatar name={item.actor}/>
          <div>
            <a href={address_of(item)}>"{item.actor} {what_happened(item)}"</a>
            <span class="small-print">"{item.title} · " <RelativeTime at={item.at} is_past/></span>
          </div>
          if @new_ids.has(item.id) { <span class="badge primary">"New"</span> }
        </li>
      }
    </ul>
  </main>
}

fn what_happened(item: Item) -> Text {
  match item.event {
    :tipped(_) => "gave you a tip"
    :built_on(_) => "built on your tip"
    :replied(_) => "replied to your tip"
    :edited_after_reply(_) => "edited a tip after you replied to it"
    :raised(reward) => "raised the reward to {dollars(reward)}"
    :called_off => "called off the search"
    :reopened => "reopened the search"
    :won(share) => "found it, and owes you {dollars(share)}"
    :missed => "found it, but your tips weren't on the winning trail"
    :payment(:sent) => "has sent your share"
    :payment(:received) => "has received their share"
    :payment(:owed) => "says that a share is still owed"
  }
}

fn address_of(item: Item) -> Href {
  match item.event {
    :tipped(number) | :built_on(number) | :replied(number) | :edited_after_reply(number) =>
      "/posters/{item.poster_id}#tip-{number}"
    :payment(_) => "/rewards"
    else => "/posters/{item.poster_id}"
  }
}
