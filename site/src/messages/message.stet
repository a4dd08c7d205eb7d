// A message as its districts would read it, with links to those before and after it.
import ../looking
import ../parts { HeadlineBadge, Shifts, Sign }
import ../rules/headlines { headline_of }
import ../rules/messages { Message }
import ../rules/terms { Terms }
import ../rules/weather { Hazard }
import ../state/state
import ../words/bulletins
import ../words/phrases

// `buttons` draws what can be done with a message, at the foot of its card.
pub view MessageList(messages: [Message], buttons: view(Message) = NoButtons) {
  live heard = messages.filter(message => looking.is_listening_to(message))

  <ol class="messages bare">
    for message in @heard {
      <MessageCard message={message}>buttons(message)</MessageCard>
    }
  </ol>
  if @heard.is_empty() and looking.listener is some(district) {
    <p class="muted">"Nothing here is for {district.label}."</p>
  }
}

view NoButtons(_message: Message) {}

view MessageCard(message: Message, children: view()) {
  live hazard = message.content.hazard
  live revision = message.content.revision
  live level = @revision.after.max_by(terms => Int(terms.level))?.level else :clear

  <li
    class="message"
    class.followed={looking.followed == message.number}
    id="message-{message.number}"
    tabindex="-1"
  >
    <header>
      <Sign hazard={@hazard} level={@level}/>
      <div>
        <strong>{bulletins.subject(message.content)}</strong>
        <p class="audience">"To {phrases.districts(message.districts)}"</p>
      </div>
      <HeadlineBadge
        headline={headline_of(@revision)}
        weight={@revision.weight()}
        leaves_some={message.kind() != :cancel}
      />
    </header>
    <Shifts revision={@revision}/>
    <ul class="terms bare">
      for at, terms in @revision.ended() key at {
        <li class="ended" data-level={terms.level.name}>
          "Withdrawn: " <del>{bulletins.heading(terms, @hazard)}</del>
        </li>
      }
      for at, terms in @revision.begun() key at {
        <InForce label="In force" terms={terms} hazard={@hazard}/>
      }
      for at, terms in @revision.standing() key at {
        <InForce label="Still in force" terms={terms} hazard={@hazard}/>
      }
      if @revision.after.is_empty() { <li data-level="clear">{bulletins.all_clear(@hazard)}</li> }
    </ul>
    <footer>
      <Links message={message}/>
      children()
    </footer>
  </li>
}

view InForce(label: Str, terms: Terms, hazard: Hazard) {
  <li data-level={terms.level.name}>
    "{label}: " <b>"{bulletins.heading(terms, hazard)}. "</b> <span>{terms.wording}</span>
  </li>
}

view Links(message: Message) {
  live successors = state.sent.filter(later => later.content.replaces.has(message.number))

  <p class="links">
    <span>"{message.kind().label} no. {message.number}"</span>
    for number in message.content.replaces {
      <button class="link" on.click={looking.follow(number)}>"Replaces no. {number}"</button>
    }
    for later in @successors {
      <button class="link" on.click={looking.follow(later.number)}>
        "Replaced by no. {later.number} in {phrases.districts(later.districts)}"
      </button>
    }
  </p>
}
