{
  "orders": [
    {"number":"PO-7","supplier":"Acme","tolerance":{"percent":2.00,"cash":25.00},"items":[{"code":"GLUE","name":"Wood glue","box_size":12,"quantity":10,"unit":"box","price":10.0000}]}
  ],
  "events": [
    [1,{"delivery":{"note":"DN-1","order":"PO-7","date":"2026-03-02","receipts":[{"item":"GLUE","received":120,"rejected":0}]}}],
    [2,{"invoice":{"supplier":"Acme","number":"B-555","date":"2026-03-20","lines":[{"order":"PO-7","item":"GLUE","quantity":4,"unit":"box","price":10.0000}]}}]
  ],
  "payments": [
    {"run":3,"date":"2026-03-05","invoice":2,"supplier":"Acme","number":"A-100","amount":40.00}
  ],
  "next_id": 4,
  "is_sample": false
}
