// The sums that always hold, and a chart of the charge.
import ./accounts
import ./cell { pool_size }
import ./molecules { Element }
import ./session
import ./trial { Pair, history_seconds }

pub view Ledger() {
  live carriers = session.trial.yours.cell.carriers()

  <div class="ledger">
    for element in [Element.carbon, :oxygen, :nitrogen] { <Balance element={element}/> }
    <p>
      <b class="carrier">"carriers "</b>
      <span>
        "{@carriers.charged} charged + {@carriers.spent} spent = {@carriers.charged + @carriers.spent}"
      </span>
    </p>
    <ChargeChart history={session.trial.history()}/>
  </div>
}

view Balance(element: Element) {
  live account = accounts.of(session.trial.yours.cell, element)

  <p>
    <b class={element.name}>"{element.name} "</b>
    <span>
      "{@account.inside} inside + {@account.left.with_commas()} out = {@account.entered.with_commas()} in"
    </span>
  </p>
}

fn points_from(start: Int, charged: [Int]) -> Text {
  List.filled_by(charged.size, k => "{start + k},{pool_size - charged[k]}").join(" ")
}

// The newest reading is at the right edge.
view ChargeChart(history: [Pair]) {
  start = history_seconds + 1 - history.size
  points = points_from(start, history.map(charged => charged.yours))

  <figure>
    <svg
      viewBox="0 0 {history_seconds} {pool_size}"
      preserveAspectRatio="none"
      role="img"
      aria-label="Chart of charged carriers"
    >
      <polygon points="{start},{pool_size} {points} {history_seconds},{pool_size}"/>
      <polyline class="yours" points={points}/>
      <polyline
        class="control"
        points={points_from(start, history.map(charged => charged.control))}
      />
    </svg>
    <figcaption>
      <span class="legend">
        <span class="yours">"Yours"</span> " " <span class="control">"Control"</span>
      </span>
      "Charged carriers, from 0 to {pool_size}, over the last {history_seconds} seconds"
    </figcaption>
  </figure>
}
