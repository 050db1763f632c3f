{
  "orders": [
    {"number":"PO-7","supplier":"Acme","tolerance":{"percent":2.00,"cash":25.00},"items":[{"code":"GLUE","name":"Wood glue","box_size":12,"quantity":10,"unit":"box","price":10.0000}]}
  ],
  "events": [
    [1,{"delivery":{"note":"DN-1","order":"PO-7","date":"2026-03-02","receipts":[{"item":"GLUE","received":120,"rejected":0}]}}],
    [2,{"invoice":{"supplier":"Acme","number":"2026-007","date":"2026-03-03","lines":[{"order":"PO-7","item":"GLUE","quantity":4,"unit":"box","price":10.0000}]}}],
    [3,{"invoice":{"supplier":"Acme","number":"2026-7","date":"2026-03-04","lines":[{"order":"PO-7","item":"GLUE","quantity":3,"unit":"box","price":10.0000}]}}]
  ],
  "payments": [
    {"run":4,"date":"2026-03-05","invoice":2,"supplier":"Acme","number":"2026-007","amount":40.00},
    {"run":4,"date":"2026-03-05","invoice":3,"supplier":"Acme","number":"2026-7","amount":30.00}
  ],
  "next_id": 5,
  "is_sample": false
}
