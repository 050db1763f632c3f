{
  "orders": [
    {"number":"PO-7","supplier":"Acme","tolerance":{"percent":2.00,"cash":25.00},"items":[{"code":"GLUE","name":"Wood glue","box_size":12,"quantity":10,"unit":"box","price":10.0000}]}
  ],
  "events": [
    [1,{"delivery":{"note":"DN-1","order":"PO-7","date":"2027-03-01","receipts":[{"item":"GLUE","received":72,"rejected":12}]}}],
    [2,{"invoice":{"supplier":"Acme","number":"A-1","date":"2027-03-01","lines":[{"order":"PO-7","item":"GLUE","quantity":5,"unit":"box","price":10.0000}]}}],
    [4,{"invoice":{"supplier":"Acme","number":"A-2","date":"2027-03-01","lines":[{"order":"PO-7","item":"GLUE","quantity":4,"unit":"box","price":11.0000}]}}],
    [5,{"credit":{"invoice":2,"number":"CN-1","date":"2027-03-01","lines":[{"position":0,"amount":20.00,"portion":{"quantity":2,"unit":"box"}}]}}],
    [6,{"credit":{"invoice":2,"number":"CN-2","date":"2027-03-01","lines":[{"position":0,"amount":4.17,"portion":{"quantity":5,"unit":"piece"}}]}}],
    [7,{"credit":{"invoice":4,"number":"CN-3","date":"2027-03-01","lines":[{"position":0,"amount":2.00}]}}]
  ],
  "payments": [
    {"run":3,"date":"2027-03-01","invoice":2,"supplier":"Acme","number":"A-1","amount":50.00}
  ],
  "next_id": 8,
  "is_sample": false,
  "parts_from": 1
}
