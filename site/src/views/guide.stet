// How the page works, in a dialog.
import widgets/dialog
import widgets/shortcuts
import ../commands { commands }
import ../session
import ../words

pub view Guide(on.close) {
  <dialog.Dialog class="guide" aria-label="How it works" on.close={on.close()}>
    <h2 tabindex="-1" autofocus>"How it works"</h2>
    <p>
      "Most questions take a few exchanges. Answer Tokyo before bedtime and you hear back within "
      "hours. Answer a little later, and you hear back tomorrow. Your agents take tickets from the "
      "top of the queue, and you decide what puts one there. See if you can beat Awake first on "
      "both broken promises and days."
    </p>
    <dl class="rules">
      <dt>"The promise"</dt>
      <dd>
        "Each ticket may wait on us for 4, 8 or 16 of its customer’s working hours in all. The clock "
        "stops outside those hours, and while the customer owes a reply. A handover never resets it. "
        "No priority can save a promise that starts and runs out while the hub is closed."
      </dd>
      <dt>"The queue"</dt>
      <dd>
        "Tickets that are about to break their promise come first, whatever you do. Then come your "
        "pins, then promises that are already broken, and then the rest by your weights."
      </dd>
      <dt>"Putting off"</dt>
      <dd>
        "If a waiting ticket’s customer is asleep, you can open it and put it off until they wake. It "
        "goes to the back of the queue, unless it’s about to break, and an agent with nothing else to "
        "answer still takes it. You can bring it back, and pinning does that too."
      </dd>
      <dt>"The warning"</dt>
      <dd>
        "A ticket is about to break when the hub’s open time before its deadline, less the time to "
        "write the answer that’s owed and all later answers, is within the warning that you set. "
        "Later answers count at a fluent agent’s pace, whatever the language."
      </dd>
      <dt>"The team"</dt>
      <dd>
        "The hub is open {words.open_hours(session.rota)}, which is whenever somebody is on shift. "
        "Everyone speaks English. When nobody fluent is on shift, an answer is translated, and takes twice as long."
      </dd>
      <dt>"The shifts"</dt>
      <dd>
        "In Shifts, you can start anyone earlier or later, so long as a day’s shifts overlap or meet. "
        "A plan changes nothing until you use it, and then the week starts again."
      </dd>
      <dt>"The days"</dt>
      <dd>
        "They’re real ones, with nights and weekends, from the first message to the final thanks."
      </dd>
    </dl>
    <h3>"Keys"</h3>
    <shortcuts.Sheet commands={commands} class="keys"/>
    <footer><button class="primary" on.click={on.close()}>"Got it"</button></footer>
  </dialog.Dialog>
}
