// What the forecast assumes, and the keys, for someone who wants to know before trusting it.
import widgets/shortcuts { KeyCaps }

pub view Guide() {
  <footer class="guide">
    <section>
      <h2>"How a day is played"</h2>
      <p>
        "Each week's shoppers are spread evenly over its days. The demand curve says how many of "
        "them would pay that day's price, and each of those takes one unit while the stock lasts. "
        "Margin is revenue, plus clearance, less the cost of the whole shipment. The examples' "
        "numbers are made up, and yours are saved in this browser."
      </p>
    </section>
    <section>
      <h2>"How shoppers wait"</h2>
      <p>
        "They know your plan, and come back on the day of the deepest cut that they'll wait for. "
        "Those who couldn't afford it before are extra buyers. Those who could are the cost of "
        "waiting: the margin that you'd have made if they had bought at once, less the one that you make."
        " Those who came on a closed day keep to the plan that they saw, and aren't in that cost."
      </p>
    </section>
    <section class="with-mouse">
      <h2>"Keys"</h2>
      <p>
        "Tab to any dot and move it with the arrows, holding Shift to go further. Space shows where "
        "a step would earn more, Delete removes a cut, Escape drops a drag or a slide, and "
        <KeyCaps keys="mod+z"/>
        " undoes a change."
      </p>
    </section>
  </footer>
}
