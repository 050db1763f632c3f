{
  "orders": [
    {"number":"PO-7","supplier":"Acme","tolerance":{"percent":2.00,"cash":25.00},"items":[{"code":"GLUE","name":"Wood glue","box_size":12,"quantity":10,"unit":"box","price":10.0000}]}
  ],
  "events": [
    [1,{"delivery":{"note":"DN-5512","order":"PO-7","date":"2026-03-02","receipts":[{"item":"GLUE","received":60,"rejected":0}]}}],
    [2,{"delivery":{"note":"5512","order":"PO-7","date":"2026-03-03","receipts":[{"item":"GLUE","received":60,"rejected":0}]}}],
    [3,{"invoice":{"supplier":"Acme","number":"A-1","date":"2026-03-04","lines":[{"order":"PO-7","item":"GLUE","quantity":10,"unit":"box","price":10.0000}]}}]
  ],
  "payments": [],
  "next_id": 4,
  "is_sample": false
}
