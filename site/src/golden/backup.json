{
  "orders": [
    {"number":"PO-1","supplier":"Acme","tolerance":{"percent":5.00,"cash":4.00},"items":[{"code":"G","name":"Gloves","box_size":10,"quantity":10,"unit":"box","price":20.0000}]}
  ],
  "events": [
    [1,{"delivery":{"note":"DN-1","order":"PO-1","date":"2026-03-02","receipts":[{"item":"G","received":70,"rejected":5}]}}],
    [3,{"invoice":{"supplier":"Acme","number":"001","date":"2026-03-03","lines":[{"order":"PO-1","item":"G","quantity":1,"unit":"box","price":21.0000}]}}],
    [4,{"invoice":{"supplier":"Acme","number":"010","date":"2026-04-03","lines":[{"order":"PO-1","item":"G","quantity":1,"unit":"box","price":21.0000}]}}],
    [5,{"invoice":{"supplier":"Acme","number":"010","date":"2026-04-04","lines":[{"order":"PO-1","item":"G","quantity":3,"unit":"box","price":21.0000}]}}],
    [6,{"release":{"invoice":5,"dismissed":{"twin":4,"likeness":"same_number"}}}],
    [2,{"invoice":{"supplier":"Acme","number":"007","date":"2026-03-02","lines":[{"order":"PO-1","item":"G","quantity":2,"unit":"box","price":20.0000}]}}]
  ],
  "payments": [
    {"run":7,"date":"2026-04-21","invoice":3,"supplier":"Acme","number":"001","amount":21.00},
    {"run":7,"date":"2026-04-21","invoice":4,"supplier":"Acme","number":"010","amount":21.00},
    {"run":7,"date":"2026-04-21","invoice":5,"supplier":"Acme","number":"010","amount":62.00}
  ],
  "next_id": 8,
  "is_sample": false
}
