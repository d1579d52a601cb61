// The sums that always hold, and a chart of the charge.
import ./accounts
import ./cell { pool_size }
import ./molecules { Element }
import ./session { history_seconds }

pub view Ledger() {
  live carriers = session.life.cell.carriers()

  <div class="ledger">
    for element in [Element.carbon, :oxygen, :nitrogen] { <Balance element={element}/> }
    <p>
      <b class="carrier">"carriers "</b>
      <span>"{@carriers.0} charged + {@carriers.1} spent = {@carriers.0 + @carriers.1}"</span>
    </p>
    <ChargeChart history={session.history}/>
  </div>
}

view Balance(element: Element) {
  live account = accounts.of(session.life.cell, element)

  <p>
    <b class={element.name}>"{element.name} "</b>
    <span>
      "{@account.inside} inside + {@account.left.with_commas()} out = {@account.entered.with_commas()} in"
    </span>
  </p>
}

// The newest reading is at the right edge.
view ChargeChart(history: [Int]) {
  start = history_seconds + 1 - history.size
  points = List.filled_by(history.size, k => "{start + k},{pool_size - history[k]}").join(" ")

  <figure>
    <svg
      viewBox="0 0 {history_seconds} {pool_size}"
      preserveAspectRatio="none"
      role="img"
      aria-label="Chart of charged carriers"
    >
      <polygon points="{start},{pool_size} {points} {history_seconds},{pool_size}"/>
      <polyline points={points}/>
    </svg>
    <figcaption>
      "Charged carriers, from 0 to {pool_size}, over the last {history_seconds} seconds"
    </figcaption>
  </figure>
}
