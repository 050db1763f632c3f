{
  "orders": [
    {"number":"PO-1041","supplier":"Harbor Packaging","tolerance":{"percent":2.00,"cash":25.00},"items":[{"code":"CTN-40","name":"Shipping carton, 40 cm","box_size":25,"quantity":80,"unit":"box","price":31.2500},{"code":"LBL-A6","name":"Shipping label, A6","box_size":500,"quantity":40,"unit":"box","price":23.7500},{"code":"WRAP-50","name":"Stretch wrap, 50 cm","box_size":6,"quantity":120,"unit":"piece","price":12.4000},{"code":"TAPE-48","name":"Packing tape, 48 mm","box_size":36,"quantity":20,"unit":"box","price":64.8000}]},
    {"number":"PO-1042","supplier":"Keystone Fasteners","tolerance":{"percent":2.00,"cash":20.00},"items":[{"code":"BOLT-M8","name":"Hex bolt, M8 × 40","box_size":100,"quantity":60,"unit":"box","price":42.0000},{"code":"NUT-M8","name":"Lock nut, M8","box_size":200,"quantity":30,"unit":"box","price":11.0000}]},
    {"number":"PO-1043","supplier":"Brightwell Safety","tolerance":{"percent":3.00,"cash":15.00},"items":[{"code":"GLV-NIT","name":"Nitrile work gloves","box_size":12,"quantity":40,"unit":"box","price":30.0000},{"code":"GOG-CLR","name":"Clear goggles","box_size":10,"quantity":150,"unit":"piece","price":6.4000}]},
    {"number":"PO-1044","supplier":"Harbor Packaging","tolerance":{"percent":1.00,"cash":10.00},"items":[{"code":"STRAP-12","name":"Pallet strap, 12 mm","box_size":4,"quantity":15,"unit":"box","price":88.0000}]}
  ],
  "events": [
    [1,{"delivery":{"note":"KD-310","order":"PO-1042","date":"2027-01-30","receipts":[{"item":"BOLT-M8","received":2500,"rejected":0},{"item":"NUT-M8","received":6000,"rejected":0}]}}],
    [2,{"invoice":{"supplier":"Keystone Fasteners","number":"KF-7702","date":"2027-02-01","lines":[{"order":"PO-1042","item":"BOLT-M8","quantity":10,"unit":"box","price":42.7000}]}}],
    [3,{"delivery":{"note":"DN-5512","order":"PO-1041","date":"2027-02-05","receipts":[{"item":"CTN-40","received":750,"rejected":0},{"item":"LBL-A6","received":10000,"rejected":0},{"item":"TAPE-48","received":360,"rejected":0}]}}],
    [4,{"invoice":{"supplier":"Harbor Packaging","number":"HP-20871","date":"2027-02-07","lines":[{"order":"PO-1041","item":"CTN-40","quantity":24,"unit":"box","price":31.2500},{"order":"PO-1041","item":"TAPE-48","quantity":10,"unit":"box","price":64.8000}]}}],
    [6,{"delivery":{"note":"DN-5547","order":"PO-1041","date":"2027-02-16","receipts":[{"item":"CTN-40","received":500,"rejected":0},{"item":"LBL-A6","received":5000,"rejected":0},{"item":"WRAP-50","received":72,"rejected":12}]}}],
    [7,{"delivery":{"note":"BW-881","order":"PO-1043","date":"2027-02-17","receipts":[{"item":"GLV-NIT","received":300,"rejected":24},{"item":"GOG-CLR","received":150,"rejected":0}]}}],
    [8,{"invoice":{"supplier":"Keystone Fasteners","number":"KF-7745","date":"2027-02-18","lines":[{"order":"PO-1042","item":"BOLT-M8","quantity":12,"unit":"box","price":42.7000},{"order":"PO-1042","item":"NUT-M8","quantity":6000,"unit":"piece","price":0.0550}]}}],
    [9,{"invoice":{"supplier":"Brightwell Safety","number":"00418","date":"2027-02-19","lines":[{"order":"PO-1043","item":"GLV-NIT","quantity":40,"unit":"box","price":30.0000},{"order":"PO-1043","item":"GOG-CLR","quantity":150,"unit":"piece","price":6.9500}]}}],
    [10,{"delivery":{"note":"KD-342","order":"PO-1042","date":"2027-02-23","receipts":[{"item":"BOLT-M8","received":2000,"rejected":0}]}}],
    [11,{"delivery":{"note":"DN-5580","order":"PO-1041","date":"2027-02-25","receipts":[{"item":"CTN-40","received":250,"rejected":0}]}}],
    [12,{"invoice":{"supplier":"Brightwell Safety","number":"418-R","date":"2027-02-27","lines":[{"order":"PO-1043","item":"GLV-NIT","quantity":40,"unit":"box","price":30.0000},{"order":"PO-1043","item":"GOG-CLR","quantity":150,"unit":"piece","price":6.9500}]}}],
    [13,{"invoice":{"supplier":"Harbor Packaging","number":"HP-20934","date":"2027-02-28","lines":[{"order":"PO-1041","item":"CTN-40","quantity":36,"unit":"box","price":31.2500},{"order":"PO-1041","item":"LBL-A6","quantity":15000,"unit":"piece","price":0.0480},{"order":"PO-1041","item":"WRAP-50","quantity":12,"unit":"box","price":74.4000},{"order":"PO-1041","item":"TAPE-48","quantity":5,"unit":"box","price":64.8000}]}}],
    [14,{"invoice":{"supplier":"Keystone Fasteners","number":"KF-7790","date":"2027-02-28","lines":[{"order":"PO-1042","item":"BOLT-M8","quantity":14,"unit":"box","price":42.7000}]}}]
  ],
  "payments": [
    {"run":5,"date":"2027-02-14","invoice":2,"supplier":"Keystone Fasteners","number":"KF-7702","amount":427.00},
    {"run":5,"date":"2027-02-14","invoice":4,"supplier":"Harbor Packaging","number":"HP-20871","amount":1398.00}
  ],
  "next_id": 15,
  "is_sample": true,
  "parts_from": 1
}
