// The list of what's held on an invoice, and why.
import ../rules/duplicates { twins_of }
import ../rules/ledger { Ledger }
import ../rules/verdict { Verdict }
import ../rules/wording { explain, explain_suspicion }
import ./figures { Amount, ReasonBadge }

pub view Holds(ledger: Ledger, verdict: Verdict) {
  <section class="card stack holds">
    <h2>"Holds"</h2>
    if verdict.held() == 0 {
      <p class="muted">"Nothing is held."</p>
    } else if verdict.suspicion is not none {
      <ul>
        <li>
          <div><ReasonBadge reason={:duplicate}/><Amount amount={verdict.held()}/></div>
          <p>"It’s held whole, and draws on no delivery, until it’s marked as not a duplicate."</p>
        </li>
      </ul>
    } else {
      <ul>
        for position, line in verdict.lines key position {
          for hold in line.holds key hold.reason.name {
            <li>
              <div>
                <span class="code">{line.line.item}</span>
                <ReasonBadge reason={hold.reason}/>
                <Amount amount={hold.amount}/>
              </div>
              <p>{explain(ledger, line, hold)}</p>
            </li>
          }
        }
      </ul>
    }
  </section>
}

pub view DuplicateAlert(ledger: Ledger, verdict: Verdict) {
  if verdict.suspicion is not none {
    <p class="alert danger" role="alert">
      <span>
        <strong>"Probably a duplicate. "</strong>
        for suspicion in twins_of(ledger.invoices, verdict.id) key suspicion.twin {
          <span class="twin">
            "{explain_suspicion(ledger, suspicion)} "
            <a href="/invoices/{suspicion.twin}">"Open that one"</a>
          </span>
        }
      </span>
    </p>
  }
}
