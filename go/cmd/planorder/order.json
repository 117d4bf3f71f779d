{
  "Order": {
    "ShipsOn": "2027-03-01",
    "PromisedBy": "2027-03-04",
    "Lines": [
      {"SKU": "jacket", "Quantity": 1, "Set": "suit"},
      {"SKU": "trousers", "Quantity": 1, "Set": "suit"},
      {"SKU": "shirt", "Quantity": 3},
      {"SKU": "tie", "Quantity": 2}
    ]
  },
  "Stock": [
    {"Location": "depot", "SKU": "jacket", "OnHand": 40},
    {"Location": "depot", "SKU": "trousers", "OnHand": 25},
    {"Location": "leeds", "SKU": "jacket", "OnHand": 3, "Protected": 1},
    {"Location": "leeds", "SKU": "shirt", "OnHand": 5, "Protected": 2},
    {"Location": "perth", "SKU": "tie", "OnHand": 3, "Protected": 2}
  ],
  "Rates": [
    {"Location": "depot", "Service": "ground", "Cost": 450, "TransitDays": 5},
    {"Location": "depot", "Service": "express", "Cost": 1200, "TransitDays": 2},
    {"Location": "leeds", "Service": "ground", "Cost": 600, "TransitDays": 3},
    {"Location": "perth", "Service": "ground", "Cost": 700, "TransitDays": 5}
  ]
}
