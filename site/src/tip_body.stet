// What a tip says, or why that can't be read.
import icons { Icon }
import ../../share/lead { Lead }
import ../../src/poster_page { ShownTip }
import ./wording { dollars }

pub view TipBody(tip: ShownTip) {
  match tip.standing {
    :retracted => <p class="muted">"Its author retracted this tip."</p>
    :hidden => <p class="muted">"Staff have hidden this tip."</p>
    :loose_end | :built_on => {}
  }
  if tip.lead is some(lead) { <LeadText lead={lead}/> }
}

view LeadText(lead: Lead) {
  <p class="keeps-lines">{lead.text}</p>
  <ul class="facts">
    if not lead.shop.is_blank() { <li><Icon name={icons.store}/>{lead.shop}</li> }
    if lead.price.map(dollars) is some(price) {
      <li>
        <Icon name={icons.tag}/><span class="price" style.--length={price.size}>{price}</span>
      </li>
    }
    if lead.link is some(link) and safe_href(link) is some(href) {
      <li>
        <Icon name={icons.external_link}/>
        <a href={href} target="_blank" rel="noopener noreferrer nofollow">{href.host_and_port()}</a>
      </li>
    }
  </ul>
}
