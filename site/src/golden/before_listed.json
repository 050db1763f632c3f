{
  "orders": [
    {"number":"PO-7","supplier":"Acme","tolerance":{"percent":2.00,"cash":25.00},"items":[{"code":"GLUE","name":"Wood glue","box_size":12,"quantity":10,"unit":"box","price":10.0000}]}
  ],
  "events": [
    [1,{"delivery":{"note":"DN-1","order":"PO-7","date":"2027-01-02","receipts":[{"item":"GLUE","received":60,"rejected":0}]}}],
    [2,{"invoice":{"supplier":"Acme","number":"A-1","date":"2026-12-05","lines":[{"order":"PO-7","item":"GLUE","quantity":2,"unit":"box","price":10.0000}]}}],
    [3,{"invoice":{"supplier":"Acme","number":"A-2","date":"2027-01-05","lines":[{"order":"PO-7","item":"GLUE","quantity":2,"unit":"box","price":10.0000}]}}],
    [4,{"invoice":{"supplier":"Acme","number":"A-3","date":"2027-01-05","lines":[{"order":"PO-7","item":"GLUE","quantity":3,"unit":"box","price":10.0000}]}}],
    [5,{"release":{"invoice":3,"dismissed":{"twin":2,"likeness":"close_date"}}}]
  ],
  "payments": [
    {"run":6,"date":"2027-01-09","invoice":3,"supplier":"Acme","number":"A-2","amount":20.00}
  ],
  "next_id": 7,
  "is_sample": false,
  "parts_from": 1
}
