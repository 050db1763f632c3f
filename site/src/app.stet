// The page is made of these screens, each of which has its own address.
import calls { CallError }
import ./layout { Layout }
import ./screens/deliveries
import ./screens/invoice
import ./screens/invoices
import ./screens/key_invoice
import ./screens/order
import ./screens/orders
import ./screens/payments

view NotFound(error: CallError) at else in Layout {
  <title>"Not found · Matchbook"</title>
  <div class="empty"><h1>{error.message}</h1><a href="/">"Key an invoice"</a></div>
}
