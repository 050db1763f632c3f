// The frame round every screen.
import icons { Icon }
import router
import widgets/toasts { ToastList }

pub view Layout(children: view()) {
  <div class="shell">
    <header>
      <a class="brand" href="/"><Icon name={icons.list_checks}/>"Matchbook"</a>
      <nav>
        <a href="/" aria-current={current("")}><Icon name={icons.keyboard}/>"Key"</a>
        <a href="/invoices" aria-current={current("invoices")}>
          <Icon name={icons.receipt_text}/>"Invoices"
        </a>
      </nav>
    </header>
    <main class="flow">children()</main>
    <ToastList/>
  </div>
}

fn current(section: Str) -> Literal? {
  if (router.segments().first() else "") == section { "page" } else { none }
}
