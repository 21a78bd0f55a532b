// Explains the chart, the rules and the keys.
import widgets/dialog
import widgets/shortcuts
import ../commands

pub view Help() {
  <dialog.Dialog class="help" aria-label="How to read this page" on.close={commands.close_help()}>
    <header>
      <h2>"How to read this page"</h2>
      <button class="small" on.click={commands.close_help()}>"Close"</button>
    </header>
    <p>
      "An invented hospital network copies its systems to a recovery site. If the main site fails, any work since the last usable copy is lost, so the risk climbs until a newer one arrives."
    </p>
    <Diagram/>
    <ul>
      <li>
        <strong>"A copy protects nothing until it has fully arrived."</strong>
        " By then it's already old, so the line doesn't drop to zero."
      </li>
      <li>
        <strong>"A service is as stale as its stalest system."</strong>
        " It recovers only to the oldest of their newest copies."
      </li>
      <li>
        <strong>"A minute over target counts once for each service,"</strong>
        " and goes to the system that was stalest in it."
      </li>
      <li>
        <strong>"Putting a system out of view makes nothing safer."</strong>
        " Its minutes stay in every total, and are hatched in the bars."
      </li>
    </ul>
    <p>
      "Loss is measured at each whole minute, since the log's times are no finer. A failure between two minutes could lose up to a minute more."
    </p>
    <Plans/>
    <h3>"Keys"</h3>
    <shortcuts.Sheet commands={commands.all}/>
  </dialog.Dialog>
}

view Plans() {
  <h3>"Trying a plan"</h3>
  <p>
    "A plan has up to eight repairs. Each sends extra copies of one system, over any link, every 5 to 240 minutes. Start one in the Plan panel, or from the wrench in a row of the ranking."
  </p>
  <ul>
    <li>
      <strong>"The logged copies stay as they were."</strong>
      " A repair's turns begin last Sunday at 00:00. It skips one while its own last copy is on its way, or while an incident stops the system taking copies."
    </li>
    <li>
      <strong>"Extra copies meet the same trouble."</strong>
      " Each needs the system's usual crossing time, and its link's incidents and busy hours slow it. It fails if it's taken while an incident spoils the system's copies. It's assumed to slow no other copy."
    </li>
    <li>
      <strong class="planned">"A plan's figures are in green italics, and never happened."</strong>
      " They follow the same four rules, for the same span, hours and service. In a lane, one that's over target is red, with a warning sign. Everything else shows what did happen."
    </li>
    <li>
      <strong>"A repair's Worth"</strong>
      " is how many more minutes would be missed without it, so two that cover for each other can both be worth 0. Its Link time is the counted minutes in which one of its copies is on its way."
    </li>
    <li>
      <strong>"One week can flatter a plan."</strong>
      " The All weeks tab tries it in all 52, for the chosen hours and service."
    </li>
    <li>
      <strong>"A plan isn't a filter."</strong>
      " It stays when you clear the filters or change the week, and a copied link holds it."
    </li>
  </ul>
}

view Diagram() {
  <svg
    viewBox="0 0 560 150"
    role="img"
    aria-label="The loss keeps climbing after a copy is taken, and drops when it arrives"
  >
    <path class="calm" d="M0 120V100L110 62V108L380 14V66L460 38V108L560 73V120"/>
    <path class="over" d="M328 120V32L380 14V120Z"/>
    <path class="dashed" d="M0 32H560"/>
    <path class="dotted" d="M225 120L380 66"/>
    <circle cx="225" cy="120" r="3.5"/>
    <circle cx="380" cy="120" r="3.5"/>
    <text x="0" y="25">"Target"</text>
    <text x="388" y="22">"Minutes over target"</text>
    <text x="225" y="141" text-anchor="middle">"A copy is taken"</text>
    <text x="380" y="141" text-anchor="middle">"It arrives"</text>
  </svg>
}
